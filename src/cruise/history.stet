// Builds an account from a history in JSON.
import format
import json { Json }
import time { Date }
import ./account { Account }
import ./event { Event }
import ./ladder { Ladder }
import ./refusal { Refusal }

data Entry { date: Date, event: format.Flat<Event> }
data History is Json { ladders: List<Ladder>, events: List<Entry> }

pub type Problem =
  | malformed(json.Error)
  | bad_ladders(Refusal)
  | refused(index: Int, day: Date, reason: Refusal)

pub Problem is Shown {
  fn text(self) -> Text {
    match self {
      :malformed(reason) => "{reason}"
      :bad_ladders(reason) => "ladders: {reason}"
      :refused(index, day, reason) => "events[{index}], on {day}: {reason}"
    }
  }
}

// Unknown fields are refused, since a misspelled one could drop a penalty or a restriction.
pub fn replay(source: [u8]) -> Account {
  history = json.decode_strict<History>(source) catch e { fail Problem.malformed(e) }
  var account = Account(history.ladders) catch e { fail Problem.bad_ladders(e) }
  for index, entry in history.events {
    _ = account.apply(entry.date, entry.event.value) catch e {
      fail Problem.refused(index, entry.date, e)
    }
  }

  account
}
