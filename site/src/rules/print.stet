// The record of a finished print. Its picture is kept apart, since that's large.
import format { Flat }
import json { Json }
import ./classes { Class }
import ./edition { Edition }
import ./outcome { Outcome }
import ./recording { Hold }
import ./sitting { Sitting }

// A print from before there were replays has no `holds`. One where nobody moved has an empty list.
pub data Print {
  key id: Text,
  number: Int,
  class: Class,
  outcome: Outcome,
  holds: List<Hold>? = none,

  // Its fields are saved beside those above, and an older print lacks some or all of them.
  edition: Flat<Edition> = Flat(Edition {}),
}

pub Print is Json

pub fn Print.title(self) -> Text { "{@class.title}, print no. {@number}" }

// What a replay of the print is played in.
pub fn Print.sitting(self) -> Sitting { Sitting { ..@class.sitting(), edition: @edition.value } }
