// A quick way to tell that a note hasn't a word, since folding every note in an Indian script is
// too slow for the finder. A text's outline is made a character at a time, and is the same as that
// of its folded spelling. So a note that has a word also has the word's outline in its own.
//
// Folding works on one character at a time too, except that the standard spelling does two things:
// - It joins a letter's parts. An outline has every character taken apart, so that makes no
//   difference to it.
// - It sorts the marks on a letter by their `SortClass`. An outline gives all the marks of one
//   class the same byte, or none, and only the nukta's and the virama's classes get one. So sorting
//   can only change it where a virama comes just before a nukta, and such a text has no outline.
import unicode
import ../share/spelling

// These take in most Indian scripts, Urdu and the European alphabets. A picture from beyond them,
// such as an emoji, never folds to one of them, so it's left out.
const char_outlines: List<List<u8>> = List.filled_by(0x2300, code => of_char(Char(code)))

const nukta_byte: u8 = 0xfe
const virama_byte: u8 = 0xff

// Returns none if the text has anything else from beyond the table, or marks that are out of order.
pub fn of(text: Str) -> List<u8>? {
  var outline = List<u8>()
  for char in text.chars {
    if char_outlines.get(Int(char)) is some(bytes) {
      for byte in bytes { outline.push(byte) }
    } else if not spelling.is_invisible(char) and unicode.category(char) != :other_symbol {
      return none
    }
  }

  if outline.contains([virama_byte, nukta_byte]) { none } else { outline }
}

fn of_char(char: Char) -> List<u8> {
  unicode.nfd(spelling.fold(unicode.nfd("{char}"))).chars.map(part => part).filter_map(byte_for)
}

// Two characters may share a byte, since a note that's let through is then searched. The nukta and
// the virama are kept because they tell many words apart.
fn byte_for(part: Char) -> u8? {
  match sort_class(part) {
    :never_moved => u8.wrap(Int(part))
    :nukta => nukta_byte
    :virama => virama_byte
    :other_mark => none
  }
}

// What Unicode calls a combining class. Letters and most vowel signs are never moved. A nukta is
// the dot under a letter and a virama takes away its vowel, and each has one class in every script.
type SortClass = never_moved | nukta | virama | other_mark

// The unicode library doesn't give a class, so this tries the character beside Hindi's nukta and
// virama. Sorting leaves two neighbors alone just when they share a class, or one is never moved.
// Those two marks don't share a class, so only what's never moved is left alone beside both.
fn sort_class(part: Char) -> SortClass {
  match (is_left_alone_beside(part, '\u{93c}'), is_left_alone_beside(part, '\u{94d}')) {
    (true, true) => :never_moved
    (true, false) => :nukta
    (false, true) => :virama
    (false, false) => :other_mark
  }
}

// Whichever of the two comes first. `nfd` does the sorting.
fn is_left_alone_beside(part: Char, mark: Char) -> Bool {
  ["{part}{mark}", "{mark}{part}"].all(pair => unicode.nfd(pair) == pair)
}
