import random
import ./bench { Bench }
import ./testing/fixtures { bottle, needs, numbers, tube, usual_bench }
import ./testing/generators { random_bench }
import ./layout { Sourcing }

fn neat_ul(bench: Bench) -> Int { best_layout(Job(bench), numbers(bench)).neat_ul }

// Tries every choice of source for the stages from `stage` on.
fn least_neat_ul(job: Job, edit design: Design, stage: Size) -> Int {
  layout = job.lay_out(numbers(job.bench), design)
  next = layout.to_make.first_where(to_make => to_make >= stage) else {
    return if layout.unmakeable_ul == 0 { layout.neat_ul } else { Int.max_value() }
  }

  var least = Int.max_value()
  for choice in 0..job.chart.stages[next].sources.size {
    design.choices[next] = choice
    least = min(least, least_neat_ul(job, edit design, next + 1))
  }

  design.choices[next] = 0
  least
}

// The search isn't promised to find the least. This keeps it from getting worse unnoticed.
test "on usual samples, the search is within 5% of trying every choice" {
  var rng = random.new(1)
  for _ in 0..150 {
    bench = random_bench(edit rng, most_tests: 5)
    job = Job(bench)
    var least = Int.max_value()
    for sourcing in Sourcing.all {
      var design = Design { choices: List.filled(job.chart.stages.size, 0), sourcing }
      least = min(least, least_neat_ul(job, edit design, 0))
    }

    expect least <= neat_ul(bench) <= least * 105 / 100
  }
}

test "weak tests share their draw from the bottle" {
  tests = [100, 250, 997, 1_000, 1_000_000].map(factor => needs(100, factor))
  expect neat_ul(usual_bench(0, [bottle(5_000)], tests)) == 10

  // Trying every choice finds 11 for this one.
  expect neat_ul(usual_bench(0, [bottle(5_000)], tests + [needs(100, 101)])) == 12
}

test "a dilution that's in stock spares the bottle, even from far above" {
  expect neat_ul(usual_bench(0, [bottle(5_000), tube(60, 7)], [needs(1_000, 700_000)])) == 0
}

// A shortfall is only enough if the new bottle doesn't change the dilutions.
test "the dilutions don't depend on what's in the bottles" {
  var rng = random.new(1)
  for _ in 0..8 {
    tests = List.filled_by(100, _ => needs(1 + rng.below(5_000), 2 + rng.below(9_999)))
    made = [0, 1_000_000].map(volume_ul => {
      bench = usual_bench(0, [bottle(volume_ul)], tests)
      best_layout(Job(bench), numbers(bench)).batches
    })

    expect made[0] == made[1]
  }
}
