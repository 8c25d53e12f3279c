// Chooses each strength's source, to use as little of the neat product as it can find a way to.
// It starts from a few plain designs, and changes one source at a time while that helps.
import ./layout { Design, Job, Layout, is_in_stock }

// How much work one start may be given, counted in the stages and needs of the layouts that it
// tries. It isn't a time, so the same sample always gets the same plan.
const max_work = 60_000

// The tests have to be pending. The choice doesn't depend on how much neat product there is, so a
// new bottle leads to the same dilutions that its size was worked out for.
pub fn best_layout(job: Job, tests: [Int]) -> Layout {
  claim if is_in_stock(tests, job.bench) { result.is_complete() }

  var best = improve(job, tests, serial(job, tests))
  other = improve(job, tests, separate(job))
  if cost(other) < cost(best) { best = other }

  // Sharing can be a trap that no one change gets out of, so it has to beat the plainest design.
  plain = job.lay_out(tests, direct(job))
  if cost(plain) < cost(best) { best = plain }

  // One stock may not be enough for a strength, where several are.
  if (best.unmakeable_ul > 0 or best.neat_ul > 0) and has_stock_for(job, best.to_make) {
    from_stock = improve(job, tests, Design { ..serial(job, tests), sourcing: :stock_first })
    if cost(from_stock) < cost(best) { best = from_stock }
  }

  job.draw_neat(best)
}

// Whether any of these stages can be made from a dilution that's in stock.
fn has_stock_for(job: Job, stages: [Size]) -> Bool {
  stages.any(stage => {
    job.chart.stages[stage].sources.any(source => not job.supplies[source.stage].is_empty())
  })
}

fn cost(layout: Layout) -> (Int, Int, Int, Int) {
  diluent_ul = layout.batches.sum(batch => batch.diluent_ul)
  (layout.unmakeable_ul, layout.neat_ul, layout.batches.size, diluent_ul)
}

// Each strength is made straight from the bottle, if one tube can do that.
fn direct(job: Job) -> Design {
  choices: List<Size> = job.chart.stages.map(stage => {
    stage.sources.find_where(source => source.stage == job.chart.neat_stage())
      else stage.to_neat
      else 0
  })

  Design { choices }
}

// Each strength takes its own cheapest way from the bottle, or else the nearest source.
fn separate(job: Job) -> Design {
  Design { choices: job.chart.stages.map(stage => stage.to_neat else 0) }
}

// Each strength is made from the nearest one that's in stock, or that a test needs anyway.
fn serial(job: Job, tests: [Int]) -> Design {
  var is_at_hand = job.supplies.map(supplies => not supplies.is_empty())
  for test in tests { is_at_hand[job.stage_of(test)] = true }

  choices: List<Size> = job.chart.stages.map(stage => {
    stage.sources.find_where(source => is_at_hand[source.stage]) else stage.to_neat else 0
  })

  Design { choices }
}

// The strongest stages are tried first, since they're the ones that draw the most product.
fn improve(job: Job, tests: [Int], take start: Design) -> Layout {
  claim if is_in_stock(tests, job.bench) { job.can_finish(result) }

  var design = start, best = job.lay_out(tests, design), work = 0
  loop {
    before = cost(best)
    for stage in best.to_make.reversed() {
      for choice in 0..job.chart.stages[stage].sources.size {
        if work > max_work { return best }
        if choice == design.choices[stage] { continue }

        previous = replace(edit design.choices[stage], choice)
        tried = job.lay_out(tests, design)
        work += design.choices.size + tried.pours.size + tried.lacking.size
        if design.sourcing == :stock_first {
          work += tried.to_make.sum(made => job.chart.stages[made].sources.size)
        }

        if cost(tried) < cost(best) { best = tried } else { design.choices[stage] = previous }
      }
    }

    if cost(best) == before { return best }
  }
}
