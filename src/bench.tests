import ./testing/fixtures { bottle, dilution, needs, portion, run, tube, usual_bench }
import ./steps { Dilution }

test "the reserve and the residue aren't free" {
  bench = usual_bench(1_000, [bottle(5_000), tube(500, 1), tube(500, 10), tube(59, 10)])
  expect bench.held() == [1_000, 0, 0, 0]
  expect bench.free() == [3_800, 450, 450, 0]
  expect bench.reserve_missing() == 0
}

test "what's left above the reserve isn't free if a pipette can't measure it" {
  expect usual_bench(1_000, [bottle(1_209)]).free() == [0]
  expect usual_bench(1_000, [bottle(1_210)]).free() == [10]
}

test "after a spill, undiluted portions and new bottles make up the reserve" {
  var bench = usual_bench(1_000, [bottle(5_000), tube(500, 10), tube(350, 1)])
  bench.spill(1, 4_500)
  expect bench.held() == [300, 0, 300] and bench.free() == [0, 450, 0]
  expect bench.reserve_missing() == 400
  bench.receive(2_000)
  expect bench.held() == [300, 0, 300, 400] and bench.reserve_missing() == 0
}

test "no part of the reserve is too small to pipette" {
  expect usual_bench(100, [bottle(209), bottle(297), bottle(900)]).held() == [0, 97, 10]
}

test "a spill can empty a tube, and no more" {
  var bench = usual_bench(1_000, [bottle(5_000)])
  expect bench.spill(1, 5_001) fails error.Error { code: "not_enough", .. }
  expect bench.spill(each(0, 2, Int.min_value()), 1) fails error.Error { code: "no_such_tube", .. }
  bench.spill(1, 5_000)
  expect bench.tubes[0].volume_ul == 0 and bench.reserve_missing() == 1_000
}

test "a release frees that much of the reserve" {
  var bench = usual_bench(1_000, [bottle(1_200)])
  expect bench.release(1_001) fails error.Error { code: "over_reserve", .. }
  bench.release(400)
  expect bench.held() == [600] and bench.free() == [400]
}

// Returns the code that the step is refused with, or "" if it's allowed.
fn Bench.refusal(self, step: Step) -> Text {
  var after = copy self
  after.perform(step) catch e {
    expect after == self
    return "{e.code}"
  }

  ""
}

test "a serial dilution has the exact product of its factors" {
  var bench = usual_bench(0, [bottle(5_000)], [needs(100, 21)])
  bench.perform(portion(1, 500))
  bench.perform(dilution(2, 100, 200))
  bench.perform(dilution(3, 30, 180))
  bench.perform(run(1, [(4, 100)]))
  expect bench.tubes == [bottle(4_500), tube(400, 1), tube(270, 3), tube(110, 21)]
  expect bench.refusal(run(1, [(4, 10)])) == "not_pending"
}

test "each limit allows its last microliter, and refuses the next" {
  bench = usual_bench(1_000, [bottle(5_000), tube(500, 10), bottle(20_000)])
  expect bench.refusal(portion(1, 10)) == "" and bench.refusal(portion(1, 9)) == "too_small"
  expect bench.refusal(dilution(1, 10, 10)) == ""
    and bench.refusal(dilution(1, 10, 9)) == "too_small"
  expect bench.refusal(portion(1, 3_800)) == "" and bench.refusal(portion(1, 3_801)) == "reserved"
  expect bench.refusal(portion(2, 450)) == "" and bench.refusal(portion(2, 451)) == "not_enough"
  expect bench.refusal(portion(3, 10_000)) == "" and bench.refusal(portion(3, 10_001)) == "overfull"
  expect bench.refusal(dilution(1, 10, 9_990)) == ""
  expect bench.refusal(dilution(1, 10, 9_991)) == "overfull"
}

test "a test gets its whole volume at its own strength, from one tube or several" {
  var bench = usual_bench(0, [bottle(5_000), tube(500, 10), tube(500, 10)], [needs(600, 10)])
  expect bench.refusal(run(1, [(2, 450), (3, 150)])) == ""
  expect bench.refusal(run(1, [(2, 450), (3, 149)])) == "too_little"
  expect bench.refusal(run(1, [(2, 300), (2, 300)])) == "not_enough"
  expect bench.refusal(run(1, [(2, 450), (1, 150)])) == "mixed_strengths"
  expect bench.refusal(run(1, [(1, 600)])) == "wrong_strength"
  expect bench.refusal(run(2, [(1, 600)])) == "no_such_test"
  bench.cancel(1)
  expect bench.refusal(run(1, [(2, 450), (3, 150)])) == "not_pending"
}

test "a step is refused if it wouldn't make what it says" {
  bench = usual_bench(0, [bottle(5_000), tube(500, 1_000_000_000_000_000_000)])
  tenth = Dilution { draws: [Draw { tube: 1, volume_ul: 10 }], diluent_ul: 90 }
  expect bench.refusal(:dilution(Dilution { ..tenth, new_tube: 3, strength: Strength(1, 10) }))
    == ""
  expect bench.refusal(:dilution(Dilution { ..tenth, new_tube: 2 })) == "wrong_tube"
  expect bench.refusal(:dilution(Dilution { ..tenth, strength: Strength(1, 9) }))
    == "wrong_strength"
  expect bench.refusal(dilution(2, 10, 10)) == "too_fine"
}

test "a sample with its full quota of tubes can still be tested" {
  bench = usual_bench(0, List.filled(max_tubes, tube(500, 1)), [needs(100, 1)])
  expect bench.refusal(portion(1, 10)) == "too_many_tubes"
    and bench.refusal(run(1, [(1, 100)])) == ""
}

test "a void tube can't be taken from, but keeps its number and counts toward the quota" {
  var bench = usual_bench(0, [bottle(5_000), void_tube(:tube)])
  expect bench.refusal(portion(2, 10)) == "no_such_tube"
  expect bench.spill(2, 1) fails error.Error { code: "no_such_tube", .. }
  bench.perform(portion(1, 100))
  expect bench.tubes[2] == tube(100, 1) and bench.room_for_tubes() == max_tubes - 2
}
