// A sample's history is a list of entries that only grows. These are their kinds and figures.
import json { Json }
import sql { Row }
import ./bench { Bench, drawn, drawn_from, is_pending, residue_of, retestable }
import ./replay { Event }
import ./steps { Dilution, Draw, Portion, Run, Step }

pub type Kind =
  | bottle
  | portion
  | dilution
  | spill
  | run
  | cancel
  | release
  | void
  | correction
  | move

pub Kind is Json
pub Kind is Row

// What an entry says was done, whether it's new or was saved long ago. Its kind says which it has.
pub data Figures {
  draws: List<Draw> = [],
  diluent_ul: Int? = none,
  filled_ul: Int? = none,  // Only a correction saves this. Another entry's is with its new tube.
  released_ul: Int? = none,
  test: Int? = none,
}

// An entry that's about to be saved.
pub data NewEntry {
  kind: Kind,
  figures: Figures = Figures {},
  from_client_id: Int? = none,
  to_client_id: Int? = none,
  note: Str? = none,
}

pub fn NewEntry.for_step(step: Step) -> NewEntry {
  match step {
    :portion(portion) => NewEntry { kind: :portion, figures: Figures { draws: portion.draws } }
    :dilution(dilution) => NewEntry {
      kind: :dilution,
      figures: Figures { draws: dilution.draws, diluent_ul: dilution.diluent_ul },
    }
    :run(run) => NewEntry { kind: :run, figures: Figures { draws: run.draws, test: run.test } }
  }
}

// The entry says just what changed. Only a spill is too small to measure, or takes from a residue
// or from the reserve that's left.
pub spec fn NewEntry.leads(self, before: Bench, after: Bench) -> Bool {
  Figures { draws, diluent_ul, released_ul, test: ending_test, .. } = @figures
  count = before.tubes.size
  after.reserve_ul == before.reserve_ul - (released_ul else 0)
    and after.tubes.size == count + if @kind is :bottle | :portion | :dilution { 1 } else { 0 }
    and every at in 0..count {
      after.tubes[at].volume_ul == before.tubes[at].volume_ul - drawn_from(at + 1, draws)
    }
    and if @kind is :portion | :dilution {
      after.tubes[count].volume_ul == drawn(draws) + (diluent_ul else 0)
    }
    and every test: Int {
      is_pending(test, after.tests) == (is_pending(test, before.tests) and ending_test != test)
    }
    and if ending_test is some(test) {
      after.tests.get(test - 1) is some(ended) and (ended.status == :done) == (@kind == :run)
    }
    and if diluent_ul is some(added_ul) { added_ul >= before.limits.min_draw_ul }
    and if @kind != :spill {
      retestable(after.tubes, before.limits)
          >= min(after.reserve_ul, retestable(before.tubes, before.limits))
        and every draw in draws { draw.volume_ul >= before.limits.min_draw_ul }
        and every at in 0..count {
          after.tubes[at].volume_ul
            >= min(before.tubes[at].volume_ul, residue_of(before.tubes[at], before.limits))
        }
    }
}

// ## Replaying and putting right

// An entry that a void or a correction puts right. `source` is the one that has its figures until
// then.
pub data Target is Row { number: Int, kind: Kind, source: Int, is_void: Bool }

// What happened at the target, according to this void or correction.
pub fn NewEntry.event_at(self, target: Target) -> Event {
  if @kind == :void { void_event(target.kind) } else { @figures.event(target.kind) }
}

// What happened at an entry of this kind, if these are its latest figures.
pub fn Figures.event(self, kind: Kind) -> Event {
  match kind {
    :bottle => :bottle(stated(@filled_ul))
    :portion => :step(:portion(Portion { draws: @draws }))
    :dilution => :step(:dilution(Dilution { draws: @draws, diluent_ul: stated(@diluent_ul) }))
    :run => :step(:run(Run { draws: @draws, test: stated(@test) }))
    :spill => :spill(@draws)
    :cancel => :cancel(stated(@test))
    :release => :release(stated(@released_ul))
    :void | :correction | :move => panic("a void, a correction or a move has no place of its own")
  }
}

// What stands in the place of an entry of this kind, once it's void.
pub fn void_event(kind: Kind) -> Event {
  :void(if kind == :bottle { :bottle } else if kind is :portion | :dilution { :tube } else { none })
}

fn stated(figure: Int?) -> Int { figure else panic("an entry has the figures of its kind") }
