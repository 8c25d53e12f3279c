import ./measures
import ./fixtures { bottle, describe, needs, tube, usual_bench }

fn Plan.outlooks(self) -> List<Outlook> { @tests.map(test => test.outlook) }

test "with enough in the bottle, every pending test is planned" {
  var bench = usual_bench(1_000, [bottle(1_565)], [needs(300, 1), needs(9_000, 1), needs(600, 10)])
  bench.cancel(2)
  plan = for_bench(bench)
  expect plan.tests.map(test => test.test) == [1, 3] and plan.outlooks() == [:planned, :planned]
  expect plan.shortfall_ul == 0
  expect plan.steps.map(step => describe(step))
    == ["65 of #1 + 585 -> #2 at 1/10", "300 of #1 -> test 1", "600 of #2 -> test 3"]
}

test "earlier tests come first, and a later one that fits isn't held up" {
  tests = [needs(300, 1), needs(300, 1), needs(501, 1), needs(100, 10_007), needs(200, 1)]
  plan = for_bench(usual_bench(1_000, [bottle(1_700)], tests))
  expect plan.outlooks() == [:planned, :crowded_out, :short, :beyond_limits, :planned]

  // The tests need 1,301 uL. Of the 500 that are free, 9 are stranded by a split that has to leave
  // a measurable part. The new bottle keeps its own residue.
  expect plan.shortfall_ul == 1_301 - (500 - 9) + 200
}

test "nothing is asked for a test that more material wouldn't help" {
  too_many_tubes = needs(1_000_000, 2)
  limits = measures.Limits { ..fixtures.usual_limits, tube_capacity_ul: 1_000 }
  plan = for_bench(Bench(limits, 1_000, [bottle(1_200)], [needs(100, 1_009), too_many_tubes]))
  expect plan.outlooks() == [:beyond_limits, :beyond_limits] and plan.shortfall_ul == 0
}

test "a spilled reserve is a shortfall, while dilutions in stock can still be tested" {
  plan = for_bench(usual_bench(1_000, [bottle(900), tube(500, 10)], [needs(400, 20)]))
  expect plan.outlooks() == [:planned] and plan.shortfall_ul == 300 + 200
  expect for_bench(usual_bench(1_000, [bottle(1_199)])).shortfall_ul == 10 + 200
  expect for_bench(usual_bench(1_000, [bottle(1_200)])).shortfall_ul == 0
}
