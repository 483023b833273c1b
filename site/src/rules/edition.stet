// Which rules a photograph is played by. A new one is taken under `todays_edition`, and its print
// keeps that edition for good. A replay only has the print's holds, and runs the rules on them
// again under the print's own edition, so that it ends on the print's own register.
//
// So any change to how people move, see or are marked, or to a class, would spoil older replays,
// unless it's made like this:
//  1. Give `Edition` a field for it, or `Marking` a case, and have the rules go by
//     `sitting.edition`. The code for the old way stays.
//  2. Put the new way in `todays_edition`. A new field's default is the old way, since no print
//     that's already in an album has that field.
//  3. Run `stet accept`, and add a print from before the change to views/replay_view.tests.
import json { Json }
import ./units { ticks_in }

// Glimpses add up, and the runner is caught once they come to this many ticks.
pub type Patience = Int where it > 0

// Which columns of a face the register counts. With `halfway_up`, any crease breaks a face.
pub type Marking = as_printed | halfway_up
pub Marking is Json

// The defaults are the rules that the game began with, and must never change.
pub data Edition { patience: Patience = ticks_in(0.35s), marking: Marking = :halfway_up }
pub Edition is Json

pub const todays_edition = Edition { patience: ticks_in(0.6s), marking: :as_printed }
