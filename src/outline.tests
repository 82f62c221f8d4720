// If an outline changed as its text was folded, a search could pass over a note that has the word.
fn expect_to_survive_folding(text: Str) {
  if of(text) is some(before) and of(spelling.fold(text)) is some(after) { expect before == after }
}

test "folding changes no character's outline" {
  set_time_limit(2m)
  for code in 0..0x20000 {
    if Char.of(u32(code)) is some(char) { expect_to_survive_folding("{char}") }
  }
}

// These join, swap or vanish beside each other.
const restless = "иeΑ\u{306}\u{301}\u{345}न\u{929}\u{95b}\u{93c}\u{94d}\u{951}\u{c46}\u{c56}\u{dd9}\u{dca}ا\u{653}\u{640}\u{200d}"

test "nor that of any three such characters" {
  set_time_limit(2m)
  for a in restless.chars {
    for b in restless.chars {
      for c in restless.chars { expect_to_survive_folding("{a}{b}{c}") }
    }
  }
}

test "outlines tell apart the words that differ in a vowel sign, a nukta or a virama" {
  outlines =
    ["किला", "केला", "कला", "जमीन", "\u{95b}मीन", "नकशा", "नक्शा"].filter_map(word => of(word))
  expect Set.of(outlines).size == 7
}

test "a character's class is the one that Unicode gives it" {
  expect "aक\u{93f}\u{bc6}".chars.all(char => sort_class(char) == :never_moved)
  expect "\u{93c}\u{9bc}\u{cbc}".chars.all(char => sort_class(char) == :nukta)
  expect "\u{94d}\u{bcd}\u{c4d}".chars.all(char => sort_class(char) == :virama)
  expect "\u{301}\u{334}\u{653}\u{c56}".chars.all(char => sort_class(char) == :other_mark)
}
