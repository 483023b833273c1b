// The record of a finished print. Its picture is kept apart, since that's large.
import json { Json }
import ./classes { Class }
import ./film { Marking }
import ./outcome { Outcome }
import ./recording { Hold }
import ./sitting { Patience }

// A print from before there were replays has no `holds`. One where nobody moved has an empty list.
pub data Print {
  key id: Text,
  number: Int,
  class: Class,
  outcome: Outcome,
  holds: List<Hold>? = none,

  // Every print that doesn't give this was taken when a catch took 0.35 seconds.
  patience: Patience = 70,

  // Every print that doesn't give this was marked when any crease broke a face.
  marking: Marking = :halfway_up,
}

pub Print is Json

pub fn Print.title(self) -> Text { "{@class.title}, print no. {@number}" }
