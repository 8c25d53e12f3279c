import random
import ./testing/fixtures { bottle, dilution, draws, needs, pooled_portion, portion, run, tube }
import ./testing/generators { random_bench }
import ./plan

fn spill(from: Int, volume_ul: Volume) -> Event { :spill(draws([(from, volume_ul)])) }

// Entry 1 is a bottle, and entry 2 makes 1,000 uL of 1/10. The only test needs 100 uL of that.
fn after(later: List<Event>) -> Books {
  first: List<Event> = [:bottle(3_000), :step(dilution(1, 100, 900))]
  events = first + later
  entries = List.filled_by(events.size, at => Entry { number: at + 1, event: events[at] })
  work_out(1_000, [needs(100, 10)], entries)
}

test "no limit, residue or reserve is judged again" {
  books = after([:step(dilution(2, 1, 19_999)), :step(portion(1, 2_900)), spill(2, 999)])
  expect books.tubes == [bottle(0), tube(0, 10), tube(20_000, 200_000), tube(2_900, 1)]
}

test "a void entry's tube keeps its number" {
  books = after([:void(:bottle), :void(none), :step(portion(2, 100)), spill(4, 1)])
  expect books.tubes == [bottle(2_900), tube(900, 10), void_tube(:bottle), tube(99, 10)]
}

test "a spoiled run takes its liquid and ends no test, so it may come before or after a good one" {
  spoiled = Event.step(each(run(1, [(2, 99)]), run(1, [(1, 100)]), run(1, [(2, 100), (1, 1)])))
  expect after([spoiled]).tests[0].status == :pending
  expect after([spoiled]).tubes.sum(left => left.volume_ul) <= 3_900 - 99
  expect after([spoiled, :step(run(1, [(2, 60), (2, 40)])), spoiled]).tests[0].status == :done
  expect after([spoiled, :cancel(1), spoiled]).tests[0].status == :canceled
}

test "the first entry that can't have happened is named" {
  good = Event.step(run(1, [(2, 100)]))
  histories: List<(Event, Event, Fault)> = [
    (spill(2, 500), :step(pooled_portion([(2, 250), (2, 251)])), :overdrawn),
    (:void(:tube), spill(3, 1), :no_such_tube),
    (good, :step(portion(3, 10)), :no_such_tube),
    (good, spill(Int.min_value(), 1), :no_such_tube),
    (good, :step(run(2, [(2, 1)])), :no_such_test),
    (good, :step(run(Int.min_value(), [(2, 1)])), :no_such_test),
    (good, :step(pooled_portion([(1, 10), (2, 10)])), :mixed_strengths),
    (:step(dilution(2, 1, 999_999_999)), :step(dilution(3, 1, 100_000_000)), :too_fine),
    (:release(1_000), :release(1), :over_reserve),
    (good, good, :ended_twice),
    (good, :cancel(1), :ended_twice),
    (:cancel(1), good, :ended_twice),
  ]

  for (third, fourth, fault) in histories {
    _ = after([third, fourth, spill(99, 1)]) catch broken {
      expect broken == Broken { entry: 4, fault }
      continue
    }

    expect false
  }
}

test "work that the Bench allows comes out as the Bench has it" (seed: u32) {
  var rng = random.new(seed)
  tests = random_bench(edit rng, most_tests: 8).tests
  var bench = fixtures.usual_bench(500, [bottle(9_000)], tests)
  var entries: List<Entry> = [Entry { number: 1, event: :bottle(9_000) }]
  for step in plan.for_bench(bench).steps {
    bench.perform(step)
    entries.push(Entry { number: entries.size + 1, event: :step(step) })
    expect work_out(500, bench.tests, entries)
      == Books { reserve_ul: 500, tubes: bench.tubes, tests: bench.tests }
  }
}
