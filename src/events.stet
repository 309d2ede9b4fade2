// What a history is made of. These types are both saved to disk and sent to workers.
import json { Json }
import ./values { Payload }

pub type Event =
  | started(Started)
  | decided  // A worker saw exactly the events before this one.

pub Event is Json { tag = :member("type") }

pub data Started { input: Payload }

// An event as a history holds it, with the time at which it was recorded.
pub data Entry { at: Moment, event: Event }
