// What someone is searching for, and whether that finds a file. The register and the finder both go
// by this.
import calls
import text_search
import ../share/cover { Cover, FileNumber }
import ../share/spelling
import ./access { Caller }
import ./note_search
import ./note_search { FoundNote }
import ./state { File, State, is_same_number }

// `standard` is all that was typed, in its standard spelling, and is compared with whole numbers.
// `folded_words` are looked for in covers and notes, which are folded too.
pub type Search { pub readonly standard: Text, folded_words: List<Text> }

// Fails if it has more characters than there's `room` for. It's measured in characters, as a cover
// is, since its standard spelling may have more bytes than were typed.
pub fn Search.new(typed: Str, room: Int) -> Search {
  standard = spelling.standard(typed)
  if standard.char_count() > room { fail calls.invalid("That's too much to search for.") }
  Search { folded_words: folded_words_of(standard), standard }
}

// Each is listed once.
fn folded_words_of(standard: Str) -> List<Text> {
  Set.of(text_search.fold(standard).words().map(word => Text(word))).keys()
}

pub type FoundBy = cover | former_number(FileNumber) | note(FoundNote)

// A former number is given if it was typed in full, or else if the cover alone isn't enough. It's
// then the latest that fits.
pub fn Search.finds_without_notes(self, file: File) -> FoundBy? {
  claim (result is not none) == has_words_without_note(file, @folded_words)
  claim result is not some(:note(_))

  if @folded_words.is_empty() { return :cover }
  fitting = file.former_numbers().filter(it => @is_all_in(folded(file.cover, former_number: it)))
  if fitting.first_where(it => is_same_number(it, @standard)) is some(exact) {
    return :former_number(exact)
  }

  if @is_all_in(folded(file.cover)) { :cover } else { :former_number(try fitting.first()) }
}

// This is slow, and is only for a file that isn't found without its notes.
pub fn Search.finds_by_note(self, db: State, caller: Caller, id: Str, file: File) -> FoundBy? {
  :note(try note_search.latest_fitting(db, caller, id, file.journey, @words_not_on(file.cover)))
}

fn Search.is_all_in(self, folded_text: Str) -> Bool {
  @folded_words.all(word => folded_text.contains(word))
}

fn Search.words_not_on(self, cover: Cover) -> List<Text> {
  folded_cover = folded(cover)
  @folded_words.filter(word => not folded_cover.contains(word))
}

fn folded(cover: Cover, former_number: Str = "") -> Text {
  spelling.fold("{cover.number} {cover.subject} {cover.applicant} {former_number}")
}

// ## For proofs

// This doesn't call `Search.new` or `finds_without_notes`, so that a mistake in those can't change
// the claims too.
pub spec fn is_found_without_note(file: File, typed: Str) -> Bool {
  has_words_without_note(file, folded_words_of(spelling.standard(typed)))
}

spec fn has_words_without_note(file: File, words: [Text]) -> Bool {
  (every word in words { folded(file.cover).contains(word) })
    or any former in file.former_numbers() {
      every word in words { folded(file.cover, former_number: former).contains(word) }
    }
}
