// Reads the parts of a plan that tests compare.
import ../bench { Bench }
import ../plan { Outlook, Plan }

pub fn outlooks(plan: Plan) -> List<Outlook> { plan.tests.map(test => test.outlook) }

pub fn planned(plan: Plan) -> List<Int> {
  plan.tests.filter(test => test.outlook == :planned).map(test => test.test)
}

pub fn done_with(bench: Bench, plan: Plan) -> Bench {
  bench.after(plan.steps) else panic("the rules refuse the plan")
}
