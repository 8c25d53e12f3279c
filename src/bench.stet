// One sample as it stands: its tubes, its tests and its retest reserve, and the rules for changing
// them. Tubes and tests are numbered from 1, in the order that they were added.
import error
import json { Json }
import sql { Row }
import ./measures { BenchVolume, Container, Limits, Volume, max_volume }
import ./strength { Strength, neat }

pub type Level = Int where 0 <= it <= max_volume

pub data Tube is Row { container: Container, strength: Strength, volume_ul: Level }

pub type TestStatus = pending | done | canceled
pub TestStatus is Json
pub TestStatus is Row

pub data Test is Row { volume_ul: BenchVolume, strength: Strength, status: TestStatus = :pending }

pub type Bench {
  pub readonly limits: Limits,
  pub readonly reserve_ul: Level,  // What's to be kept for a retest, and hasn't been released.
  pub readonly tubes: List<Tube>,
  pub readonly tests: List<Test>,
}
  claim every method except [release] { @reserve_ul == old @reserve_ul }

pub fn Bench.new(
  limits: Limits,
  reserve_ul: Level,
  take tubes: List<Tube>,
  take tests: List<Test>,
) -> Bench {
  Bench { limits, reserve_ul, tubes, tests }
}

pub spec fn total(tubes: [Tube]) -> Int { tubes.sum(tube => tube.volume_ul) }

// ## The reserve

// What a pipette can get out of the tube.
fn Tube.reachable(self, limits: Limits) -> Level {
  above_residue = @volume_ul - limits.residue(@container)
  if above_residue >= limits.min_draw_ul { above_residue } else { 0 }
}

// Returns how much of the reserve each tube holds. It's kept in the oldest undiluted tubes, so it
// starts in the first bottle, and moves on only if that's spilled. Each part can be pipetted.
pub fn Bench.held(self) -> List<Level> {
  var held = List<Level>(), left: Int = @reserve_ul
  for tube in @tubes {
    part: Level = if left > 0 and tube.strength.is_neat() {
      min(max(left, @limits.min_draw_ul), tube.reachable(@limits))
    } else {
      0
    }

    held.push(part)
    left -= part
  }

  held
}

// How much of the reserve no tube holds, because of a spill or a bottle that was too small.
pub fn Bench.reserve_missing(self) -> Int { max(@reserve_ul - @held().sum(), 0) }

// Returns how much may be drawn from each tube.
pub fn Bench.free(self) -> List<Level> {
  held = @held()
  List.filled_by(@tubes.size, at => @tubes[at].reachable(@limits) - held[at])
}

pub fn Bench.release(edit self, volume_ul: Volume) {
  claim fails == (volume_ul > old @reserve_ul)
  claim @reserve_ul == old @reserve_ul - if succeeds { volume_ul } else { 0 }
  claim @tubes == old @tubes

  if volume_ul > @reserve_ul {
    fail error.conflict("The reserve is only {@reserve_ul} uL.", code: "over_reserve")
  }

  @reserve_ul -= volume_ul
}

// ## Bottles and spills

pub fn Bench.receive(edit self, volume_ul: Volume) {
  claim total(@tubes) == total(old @tubes) + volume_ul

  @tubes.push(Tube { container: :bottle, strength: neat, volume_ul })
}

// A spill has already happened, so it may take the residue and the reserve.
pub fn Bench.spill(edit self, tube: Int, volume_ul: Volume) {
  claim succeeds == (1 <= tube <= @tubes.size and volume_ul <= (old @tubes)[tube - 1].volume_ul)
  claim total(@tubes) == total(old @tubes) - if succeeds { volume_ul } else { 0 }

  edit spilled = @tubes[position_of(tube, @tubes)]
  if volume_ul > spilled.volume_ul {
    fail error.conflict("Tube {tube} only holds {spilled.volume_ul} uL.", code: "not_enough")
  }

  spilled.volume_ul -= volume_ul
}

fn position_of(tube: Int, tubes: [Tube]) -> Size {
  if not (1 <= tube <= tubes.size) {
    fail error.conflict("This sample has no tube {tube}.", code: "no_such_tube")
  }

  tube - 1
}
