// The record of a finished print. Its picture is kept apart, since that's large.
import json { Json }
import ./classes { Class }
import ./outcome { Outcome }

pub data Print { key id: Text, number: Int, class: Class, outcome: Outcome }
pub Print is Json

pub fn Print.title(self) -> Text { "{@class.title}, print no. {@number}" }
