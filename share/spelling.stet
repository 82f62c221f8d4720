// The same words can be entered in several ways that nobody can tell apart, so a search compares
// them in one. Nothing is saved or shown that way.
import text_search
import text_search { Span }
import unicode

// Such a mark makes no difference to a search, nor to a file's number.
pub fn is_invisible(char: Char) -> Bool { unicode.is_default_ignorable(char) }

pub fn visible(text: Str) -> Text { unicode.split_where(text, is_invisible).join("") }

// This is the same for any two texts that Unicode counts as the same, or that differ only in
// invisible marks. The marks go first, since one may lie between the parts of a letter. The parts
// are then joined, and not split, so that one vowel sign is never found inside another.
pub fn standard(text: Str) -> Text { unicode.nfc(visible(text)) }

// The standard spelling, in lower case and without accents.
pub fn fold(text: Str) -> Text { text_search.fold(standard(text)) }

// Where a folded word first is in text as it was typed.
pub fn find(text: Str, word: Str) -> Span? {
  spelled = standard(text)
  span = copy (try text_search.find_all(spelled, word).first())
  if spelled == text { span } else { as_typed(span, text) }
}

// Takes a span of the standard spelling back to `text`. Only whole letters are sure to be in both.
fn as_typed(span: Span, text: Str) -> Span {
  var places = List<Size>()  // where each visible byte is in `text`
  for (at, char) in unicode.char_indices(text) {
    if is_invisible(char) { continue }
    for place in at..at + char.utf8_size() { places.push(place) }
  }

  var start = 0, end = 0, standard_end = 0
  for letter in unicode.graphemes(visible(text)) {
    if standard_end >= span.end { break }
    if standard_end <= span.start { start = end }
    end += letter.size
    standard_end += unicode.nfc(letter).size
  }

  Span { start: places[start], end: places[end - 1] + 1 }
}
