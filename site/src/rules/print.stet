// The record of a finished print. Its picture is kept apart, since that's large.
import json { Json }
import ./classes { Class }
import ./outcome { Outcome }
import ./recording { Hold }

// A print from before there were replays has no `holds`. One where nobody moved has an empty list.
pub data Print {
  key id: Text,
  number: Int,
  class: Class,
  outcome: Outcome,
  holds: List<Hold>? = none,
}

pub Print is Json

pub fn Print.title(self) -> Text { "{@class.title}, print no. {@number}" }
