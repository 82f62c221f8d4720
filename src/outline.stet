// A quick way to tell that a note hasn't a word, since folding every note in an Indian script is
// too slow for the finder. A text's outline is made a character at a time, and is the same as that
// of its folded spelling. So a note that has a word also has the word's outline in its own.
import unicode
import ../share/spelling

// These take in most Indian scripts, Urdu and the European alphabets. A picture from beyond them,
// such as an emoji, never folds to one of them, so it's left out.
const char_outlines: List<List<u8>> = List.filled_by(0x2300, code => of_char(Char(code)))

// The bytes for the dot under a letter and for the mark that takes away its vowel, in any script.
const nukta: u8 = 0xfe
const virama: u8 = 0xff

// Returns none if the text has anything else from beyond the table, or marks that are out of order.
pub fn of(text: Str) -> List<u8>? {
  var outline = List<u8>()
  for char in text.chars {
    if char_outlines.get(Int(char)) is some(bytes) {
      for byte in bytes { outline.push(byte) }
    } else if not unicode.is_default_ignorable(char) and unicode.category(char) != :other_symbol {
      return none
    }
  }

  if outline.contains([virama, nukta]) { none } else { outline }
}

fn of_char(char: Char) -> List<u8> {
  unicode.nfd(spelling.fold(unicode.nfd("{char}"))).chars.map(part => part).filter_map(byte_for)
}

// One byte is enough, since a note that's let through is then searched. The standard spelling puts
// the marks on a letter in order, so all but the two that tell most words apart are left out.
fn byte_for(part: Char) -> u8? {
  match (is_never_swapped(part, '\u{93c}'), is_never_swapped(part, '\u{94d}')) {
    (true, true) => u8.wrap(Int(part))
    (true, false) => nukta
    (false, true) => virama
    (false, false) => none
  }
}

fn is_never_swapped(a: Char, b: Char) -> Bool {
  ["{a}{b}", "{b}{a}"].all(pair => unicode.nfd(pair) == pair)
}
