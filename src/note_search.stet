// Finding a file by the notes that were sent with it. Even finding one tells what its note says, so
// a search looks only in the notes that the searcher may read.
import text_search
import time
import ./access
import ./access { Caller }
import ./journey { Journey }
import ./officers
import ./state { State }

// `sender` is a name, and `date` is that of the sending.
pub data FoundNote { text: Text, sender: Text, date: time.Date }

// The latest note that has all of the words that the cover hasn't. The cover and the words are
// already folded.
pub fn latest_fitting(
  db: State,
  caller: Caller,
  id: Str,
  journey: Journey,
  cover: Str,
  words: [Text],
) -> FoundNote? {
  for index, move in reverse journey.moves {
    if move.act is not :sent(_, _) { continue }
    note = access.note(db, caller, id, index) else continue
    folded = text_search.fold(note)
    if words.all(word => cover.contains(word) or folded.contains(word)) {
      return FoundNote {
        text: note,
        sender: officers.find(db, move.by).name,
        date: time.Date.from_day_number(move.day),
      }
    }
  }

  none
}
