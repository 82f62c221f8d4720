// Finding a file by the notes that were sent with it. Even finding one tells what its note says, so
// a search looks only in the notes that the searcher may read.
import time
import ../share/spelling
import ./access
import ./access { Caller }
import ./journey { Journey }
import ./officers
import ./outline
import ./state { State }

// A note is shortened if it has more characters than this. It then keeps about a third of them
// before the word that matched, and the rest after it.
const longest_shown = 120

// `text` may be shortened. `sender` is a name, and `date` is that of the sending.
pub data FoundNote { text: Text, sender: Text, date: time.Date }

// The latest note that has all of the `needed` words. They're folded, and there's at least one.
pub fn latest_fitting(
  db: State,
  caller: Caller,
  id: Str,
  journey: Journey,
  needed: [Text],
) -> FoundNote? {
  claim if result is not none { access.is_for_notes(db, caller.id, caller.rank, id) }

  outlines = needed.filter_map(word => outline.of(word))
  for index, move in reverse journey.moves {
    if move.act is not :sent(_, _) { continue }
    note = access.note(db, caller, id, index) else continue
    if surely_lacks(note, outlines) { continue }
    folded = spelling.fold(note)
    if needed.all(word => folded.contains(word)) {
      return FoundNote {
        text: shortened(note, most_telling(needed)),
        sender: officers.find(db, move.by).name,
        date: time.Date.from_day_number(move.day),
      }
    }
  }

  none
}

// ASCII is quicker to fold than to outline.
fn surely_lacks(note: Str, word_outlines: [List<u8>]) -> Bool {
  not note.is_ascii()
    and outline.of(note) is some(whole)
    and word_outlines.any(part => not whole.contains(part))
}

// The longest word, since a short one such as "of" may be anywhere in a note.
fn most_telling(needed: [Text]) -> Text {
  needed.max_by(word => word.char_count()) else panic("the cover alone doesn't find the file")
}

// The part of a long note that's around that word, cut at spaces where it has any.
fn shortened(note: Str, word: Str) -> Text {
  if note.char_count() <= longest_shown { return note }
  span = spelling.find(note, word) else panic("the note has that word")
  before = ending(note[..span.start], longest_shown / 3)
  after = beginning(note[span.end..], longest_shown * 2 / 3)
  "{before}{note[span.start..span.end]}{after}"
}

fn ending(text: Str, chars: Int) -> Text {
  dropped = text.first_chars(max(0, text.char_count() - chars))
  if dropped.is_empty() { return text }
  kept = text[dropped.size..]
  "…{kept.cut(' ').1 else kept}"
}

fn beginning(text: Str, chars: Int) -> Text {
  kept = text.first_chars(chars)
  if kept.size == text.size { text } else { "{kept.cut_last(' ').0}…" }
}
