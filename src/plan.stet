// Plans how to cover a sample's pending tests, and says how much more material that would take.
//
// The search only proposes. Each answer is rehearsed under the Bench's rules before it's returned.
import json { Json }
import ./bench { Bench, runs }
import ./course { choose }
import ./layout { Job, is_in_stock }
import ./search
import ./shortfall { bottle_for, has_whole_reserve, with_bottle }
import ./steps { Step }
import ./under_way { outset_for, rest_of }

pub type Outlook =
  | planned        // The plan's steps run it.
  | crowded_out    // There's enough for it, but not after the earlier tests.
  | short          // There isn't enough for it, even by itself.
  | beyond_limits  // No exact way to make it was found, so more material wouldn't help.

pub data TestOutlook { test: Int, outlook: Outlook }

pub data Plan is Json {
  tests: List<TestOutlook>,
  // The size of a further bottle that would cover the tests and the reserve. 0 if none is needed.
  shortfall_ul: Int,
  steps: List<Step>,
}

// ## Terms for the claims

pub spec fn falls_short(bench: Bench, plan: Plan) -> Bool {
  not has_whole_reserve(bench) or any shown in plan.tests { shown.outlook is :crowded_out | :short }
}

// ## Plans

// `under_way` has the steps that were last kept. src/under_way.stet says when they stand.
pub fn for_bench(bench: Bench, under_way: [Step] = []) -> Plan {
  claim result.tests.map(shown => shown.test) == bench.pending_tests()
  claim bench.after(result.steps) is not none
  claim every shown in result.tests {
    if shown.outlook == :planned { runs(result.steps, shown.test) }
  }

  // There's a shortfall just when the reserve isn't whole, or a test waits for material.
  claim result.shortfall_ul >= 0 and (result.shortfall_ul > 0) == falls_short(bench, result)

  // With a bottle of that size the reserve is whole, and the rules allow some steps that run every
  // test that isn't beyond the limits.
  claim if result.shortfall_ul > 0 {
    with_bottle(bench, result.shortfall_ul) is some(supplied)
      and has_whole_reserve(supplied)
      and any steps: [Step] {
        supplied.after(steps) is not none and every shown in result.tests {
          shown.outlook == :beyond_limits or runs(steps, shown.test)
        }
      }
  }

  // No test is called short while a tube can spare what it needs. And if that's so of all the
  // tests together, then they're all planned.
  claim every shown in result.tests {
    if is_in_stock([shown.test], bench) { shown.outlook != :short }
  }

  claim if is_in_stock(bench.pending_tests(), bench) {
    every shown in result.tests { shown.outlook == :planned }
  }

  // While the rest of the plan under way works, each test that it runs stays planned.
  claim if rest_of(under_way, bench) is some(rest) {
    every shown in result.tests {
      if rest.tests.has(shown.test) { shown.outlook == :planned }
    }
  }

  job = Job(bench)
  outset = outset_for(job, under_way)
  ending = choose(bench, outset)
  tests = bench.pending_tests().map(test => {
    outlook: Outlook = if ending.course.tests.has(test) {
      :planned
    } else if not ending.waiting.tests.has(test) {
      :beyond_limits
    } else if search.best_layout(job, [test]).is_complete() {
      :crowded_out
    } else {
      :short
    }

    TestOutlook { test, outlook }
  })

  // A test waits for material just when it could still be made after the plan's steps.
  prove every shown in tests {
    (shown.outlook is :crowded_out | :short) == ending.waiting.tests.has(shown.test)
  }

  prove every test in ending.waiting.tests {
    any shown in tests { shown.test == test }
  }

  prove if not ending.waiting.tests.is_empty() {
    any shown in tests { shown.test == ending.waiting.tests[0] }
  }

  prove if not ending.waiting.tests.is_empty() {
    any shown in tests { shown.outlook is :crowded_out | :short }
  }

  Plan { tests, shortfall_ul: bottle_for(bench, outset, ending), steps: ending.course.steps }
}

// Returns just the plan's shortfall, without the work of finding each test's outlook.
pub fn shortfall_ul(bench: Bench, under_way: [Step] = []) -> Int {
  claim if for_bench(bench, under_way) returns plan { result == plan.shortfall_ul }

  outset = outset_for(Job(bench), under_way)
  bottle_for(bench, outset, choose(bench, outset))
}
