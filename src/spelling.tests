// Searching for text that looks the same, and was entered another way.
import test_tabs { css }
import extra/data_table { Query }
import server/scenarios
import ../share/cover { Applicant, FileNumber, Subject }
import ./files
import ./main { play }
import ./office {
  Colleague, director, hire, lines_found, meena_asha_and_ravi, plate, subjects_found,
}
import ./people
import ./register

with scenarios, test_tabs

test "a word is found however its letters were entered, and is shown as it was typed" {
  pairs: List<(Subject, Subject)> = [
    ("\u{95b}मीन", "\u{91c}\u{93c}मीन"),
    ("ల\u{c48}న్", "ల\u{c46}\u{c56}న్"),
    ("க\u{bca}ட்டை", "க\u{bc6}\u{bbe}ட்டை"),
    ("বা\u{9dc}ি", "বা\u{9a1}\u{9bc}ি"),
    ("\u{a5b}ਮੀਨ", "\u{a1c}\u{a3c}ਮੀਨ"),
  ]

  play(() => {
    meena = hire("Meena", :clerk)
    for (one, other) in pairs { _ = [meena.open(one), meena.open(other)] }
    for (one, other) in pairs {
      for typed in [one, other] { expect subjects_found(meena, typed) == [other, one] }
    }
  })
}

test "words with different vowel signs stay different" {
  // In each of the last two pairs, one sign can be entered as the other and a second part.
  words = ["किला", "केला", "க\u{bc6}", "க\u{bc6}\u{bbe}", "ల\u{c46}", "ల\u{c46}\u{c56}"]
  play(() => {
    meena = hire("Meena", :clerk)
    for word in words { _ = meena.open(word) }
    for word in words { expect subjects_found(meena, word) == [word] }
  })
}

test "a nukta counts as a letter and then a dot, on a cover and in any note" {
  play(() => {
    (meena, asha) = (hire("Meena", :clerk), hire("Asha"))
    _ = [meena.open("राज़"), meena.open("ज़मीन")]
    meena.send(meena.open("Plot A"), asha, "राज़")
    meena.send(meena.open("Plot B"), asha, "ज़मीन 地图")  // This note has no outline.
    expect subjects_found(meena, "राज") == ["Plot A", "राज़"]
    expect subjects_found(meena, "ज़मीन") == ["Plot B", "ज़मीन"]
    expect subjects_found(meena, "地图") == ["Plot B"]
    expect subjects_found(meena, "जमीन").is_empty()
  })
}

test "an invisible mark hides no file, whether it's typed or on the cover" {
  play(() => {
    (meena, lakeview) = (hire("Meena", :clerk), Subject("Lake\u{200c}view"))
    _ = meena.open("Layout")
    file = meena.client.send(Server.files.open(lakeview, "", :layout, "RC/\u{200b}77/2027"))
    for mark in ["\u{200b}", "\u{200c}", "\u{200d}", "\u{2060}", "\u{feff}"] {
      for typed in ["{mark}TP/2027/0001", "TP/2027/0001{mark}"] {
        expect subjects_found(meena, typed) == ["Layout"]
      }
    }

    for typed in ["RC/77/2027", "RC/77", "lakeview"] {
      expect subjects_found(meena, typed) == [lakeview]
    }

    meena.correct(file, cover => { cover.number = "RC/78/2027" })
    expect subjects_found(meena, "RC/77") == [lakeview]
    tab = meena.client.open_tab("/")
    tab.type("Find a file", "RC/77")
    expect tab.texts(css("[role=option] small"))
      == ["RC/78/2027, formerly RC/\u{200b}77/2027 · With Meena"]
    tab.visit("/files?search={"\u{feff}RC/77".percent_encode()}")
    expect tab.texts(css("tbody td:nth-child(2) .two-lines > *"))
      == ["RC/78/2027", "formerly RC/\u{200b}77/2027"]
  })
}

test "the last word of the longest note is found however it was entered, and shown as it was typed" {
  (word, typed) = ("स\u{200d}\u{95c}क", "स\u{921}\u{93c}क")
  note = "{"\u{95b}मीन\u{200b} ".repeat(166)}{word}"
  expect note.char_count() == 1_000
  play(() => {
    (meena, asha, ravi) = meena_asha_and_ravi()
    meena.send(meena.open("Layout"), asha, note)
    expect subjects_found(meena, typed) == ["Layout"] and lines_found(ravi, typed).is_empty()
    tab = meena.client.open_tab("/")
    tab.type("Find a file", typed)
    expect tab.texts(css(".found-note bdi")) == ["…{"\u{95b}मीन\u{200b} ".repeat(6)}{word}"]
  })
}

// ## Any way of entering a word

// Unicode counts each row's two spellings as the same. No letter is a part of another.
table Letter | usual: Str        | other: Str {
  hindi_za   | "\u{95b}"         | "\u{91c}\u{93c}"
  hindi_nnna | "\u{929}"         | "\u{928}\u{93c}"
  half_qa    | "क\u{93c}\u{94d}" | "क\u{94d}\u{93c}"
  telugu_lai | "ల\u{c48}"        | "ల\u{c46}\u{c56}"
  tamil_ke   | "க\u{bc6}"        | "க\u{bc6}"
  tamil_ko   | "க\u{bca}"        | "க\u{bc6}\u{bbe}"
  kannada_ko | "ಕ\u{ccb}"        | "ಕ\u{cc6}\u{cc2}\u{cd5}"
  korean_han | "\u{d55c}"        | "\u{1112}\u{1161}\u{11ab}"
  short_i    | "\u{439}"         | "\u{438}\u{306}"
  plain      | "z"               | "z"
}

const marks = ["", "\u{200b}", "\u{200c}", "\u{200d}", "\u{2060}", "\u{feff}", "\u{ad}", "\u{34f}"]

type Mark = Int where 0 <= it < 8
type Word = List<Letter> where 1 <= it.size <= 3

// How someone enters a word. Their mark goes on both sides of every character.
data Keyboard { is_usual: Bool, mark: Mark }

fn Keyboard.enter(self, word: [Letter]) -> Text {
  bare = word.map(it => if @is_usual { it.usual } else { it.other }).join("")
  marks[@mark] + bare.chars.map(char => "{char}{marks[@mark]}").join("")
}

fn Word.has_part(self, part: [Letter]) -> Bool {
  any at in 0..=@size - part.size { self[at..at + part.size] == part }
}

// Opens a file for each place that a word can be searched in.
fn open_files_with(word: Str, meena: Colleague, asha: Colleague) {
  renumbered = meena.client.send(Server.files.open("Former", "", :layout, FileNumber(word)))
  meena.correct(renumbered, cover => { cover.number = "1" })
  _ = meena.client.send(Server.files.open("Number", "", :layout, FileNumber(word)))
  _ = meena.open("Subject {word}")
  _ = meena.client.send(Server.files.open("Applicant", Applicant(word), :layout, none))
  meena.send(meena.open("Short note"), asha, word)
  meena.send(
    meena.open("Long note"),
    asha,
    "{"\u{9dc}\u{200b}".repeat(200)}{word}{"-".repeat(200)}",
  )
}

test "the same files are found, however a word was entered and however it's searched for" (
  word: Word,
  another: Word,
  writers: Keyboard,
  searchers: Keyboard,
) {
  play(() => {
    (meena, written) = (hire("Meena", :clerk), writers.enter(word))
    open_files_with(written, meena, hire("Asha"))
    for typed in [word[..], word[word.size - 1..], another[..]] {
      (search, bare) = (searchers.enter(typed), (Keyboard { is_usual: true, mark: 0 }).enter(typed))
      lines = lines_found(meena, search)
      expect meena.client.send(Server.register.find(search))
        == meena.client.send(Server.register.find(bare))
      expect lines.size == if word.has_part(typed) { 6 } else { 0 }
      [long, short, applicant, subject, number, former] = lines else continue
      expect long.note?.text.contains(written.trim_suffix(marks[writers.mark])) == true
      expect short.note?.text == written and applicant.cover.applicant == written
      expect subject.cover.subject == "Subject {written}"
      expect number.cover.number == written and former.formerly == written
    }
  })
}

test "nor does the way that it's entered make a search blank, or too long" {
  play(() => {
    meena = hire("Meena", :clerk)
    _ = meena.client.send(
      Server.files.open("\u{ccb}".repeat(200), "\u{95b}".repeat(100), :layout, none)
    )
    whole_cover = "{"\u{cc6}\u{cc2}\u{cd5}".repeat(200)} {"\u{91c}\u{93c}".repeat(100)}"
    for search in [whole_cover, "0001{"\u{200b}".repeat(800)}"] {
      expect meena.client.send(Server.register.find(search)).size == 1
      expect meena.client.send(Server.register.list(Query { search })).total == 1
    }

    for search in ["", "\u{200b}", "\u{200b} \u{feff}"] {
      expect meena.client.send(Server.register.find(search)).is_empty()
      expect meena.client.send(Server.register.list(Query { search })).total == 1
    }
  })
}

test "a person is offered however their name was entered" (
  word: Word,
  writers: Keyboard,
  searchers: Keyboard,
) {
  play(() => {
    meena = hire("Meena", :clerk)
    name = "Dr {writers.enter(word)}"
    director().client.send(Server.people.invite(plate(name), "new@example.com", :officer))
    _ = meena.open("Layout")
    tab = meena.client.open_tab("/")
    tab.click("Send TP/2027/0001")
    tab.type("To", searchers.enter(word))
    expect tab.count(css("[role=option]")) == 1 and tab.has_text(css("[role=option]"), "Dr")
  })
}
