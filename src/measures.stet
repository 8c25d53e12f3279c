// Volumes, and what the lab's equipment can measure. Every volume is in whole microliters.
import json { Json }
import sql { Row }

const liter = 1_000_000

// Any amount of liquid that's received, drawn or lost.
pub const max_volume = 1_000 * liter
pub type Volume = Int where 1 <= it <= max_volume

// What a test, a pipette or a tube can ask for or hold.
pub type BenchVolume = Int where 1 <= it <= liter
pub type Residue = Int where 0 <= it <= liter

// A client's material arrives in a bottle. Portions and dilutions go in the lab's own tubes.
pub type Container = bottle | tube
pub Container is Json
pub Container is Row

pub data Limits is Json, Row {
  min_draw_ul: BenchVolume,  // The least that a pipette measures, of sample or of diluent.
  tube_capacity_ul: BenchVolume,
  tube_residue_ul: Residue,
  bottle_residue_ul: Residue,
}
  where tube_residue_ul + 2 * min_draw_ul <= tube_capacity_ul,
    "a tube has to hold its residue and two of the smallest draws"

pub fn Limits.residue(self, container: Container) -> Residue {
  match container {
    :bottle => @bottle_residue_ul
    :tube => @tube_residue_ul
  }
}
