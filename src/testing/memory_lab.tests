// A sample and its plan under way, kept by the server's own rules, but in memory.
import error
import ../bench { Bench }
import ../measures { BenchVolume, Volume }
import ../plan { Plan, for_bench }
import ../steps { Step }
import ../strength { Strength }
import ../under_way { Change, kept_after }

pub data Lab { bench: Bench, kept: List<Step> = [] }

pub fn Lab.plan(self) -> Plan { for_bench(@bench, @kept) }

fn Lab.make(edit self, change: Change, action: fn(edit Bench) fails error.Error) {
  before = copy @bench
  action(edit @bench)
  if kept_after(change, before, @bench, @kept) is some(steps) { @kept = steps }
}

pub fn Lab.record(edit self, step: Step) { @make(:step(step), bench => bench.perform(step)) }

pub fn Lab.receive(edit self, volume_ul: Volume) {
  @make(:bottle(volume_ul), bench => bench.receive(volume_ul))
}

pub fn Lab.add_test(edit self, volume_ul: BenchVolume, strength: Strength) {
  @make(:new_test, bench => bench.add_test(volume_ul, strength))
}

pub fn Lab.cancel(edit self, test: Int) { @make(:cancel, bench => bench.cancel(test)) }

// Records the plan's first step, or returns false if it has none.
pub fn Lab.take_a_step(edit self) -> Bool {
  step = copy (@plan().steps.first() else return false)
  @record(step)
  true
}
