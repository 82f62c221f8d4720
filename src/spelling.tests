// Searching for text that looks the same, and was entered another way.
import csv
import test_tabs { css }
import extra/data_table { Query }
import server/scenarios
import ../share/cover { FileNumber, Subject }
import ./files
import ./main { play }
import ./office { Colleague, hire, meena_asha_and_ravi }
import ./register
import ./register { Line }

with scenarios, test_tabs

data SheetRow { number: Text }
SheetRow is csv.Csv { number as "Number" }

// The register's lines, which have to be those of the finder and the spreadsheet too.
fn lines_found(who: Colleague, search: Str) -> List<Line> {
  listed = who.client.send(Server.register.list(Query { search })).rows
  expect who.client.send(Server.register.find(search)).sorted_by(it => copy it.id)
    == listed.sorted_by(it => copy it.id)
  sheet = who.client.get("/register.csv?search={search.percent_encode()}").body
  expect csv.decode<SheetRow>(sheet.trim_prefix("\u{feff}"), ',').map(it => copy it.number)
    == listed.map(it => Text(it.cover.number))
  listed
}

fn subjects_found(who: Colleague, search: Str) -> List<Text> {
  lines_found(who, search).map(it => Text(it.cover.subject))
}

test "a word is found however its letters were entered, and is shown as it was typed" {
  pairs: List<(Subject, Subject)> = [
    ("\u{95b}मीन", "\u{91c}\u{93c}मीन"),
    ("ల\u{c48}న్", "ల\u{c46}\u{c56}న్"),
    ("க\u{bca}ட்டை", "க\u{bc6}\u{bbe}ட்டை"),
    ("বা\u{9dc}ি", "বা\u{9a1}\u{9bc}ি"),
    ("\u{a5b}ਮੀਨ", "\u{a1c}\u{a3c}ਮੀਨ"),
  ]

  play(() => {
    meena = hire("Meena", :clerk)
    for (one, other) in pairs { _ = [meena.open(one), meena.open(other)] }
    for (one, other) in pairs {
      for typed in [one, other] { expect subjects_found(meena, typed) == [other, one] }
    }
  })
}

test "words with different vowel signs stay different" {
  // In each of the last two pairs, one sign can be entered as the other and a second part.
  words = ["किला", "केला", "க\u{bc6}", "க\u{bc6}\u{bbe}", "ల\u{c46}", "ల\u{c46}\u{c56}"]
  play(() => {
    meena = hire("Meena", :clerk)
    for word in words { _ = meena.open(word) }
    for word in words { expect subjects_found(meena, word) == [word] }
  })
}

test "an invisible mark hides no file, whether it's typed or on the cover" {
  play(() => {
    (meena, lakeview) = (hire("Meena", :clerk), Subject("Lake\u{200c}view"))
    _ = meena.open("Layout")
    file = meena.client.send(Server.files.open(lakeview, "", :layout, "RC/\u{200b}77/2027"))
    for mark in ["\u{200b}", "\u{200c}", "\u{200d}", "\u{2060}", "\u{feff}"] {
      for typed in ["{mark}TP/2027/0001", "TP/2027/0001{mark}"] {
        expect subjects_found(meena, typed) == ["Layout"]
      }
    }

    for typed in ["RC/77/2027", "RC/77", "lakeview"] {
      expect subjects_found(meena, typed) == [lakeview]
    }

    meena.correct(file, cover => { cover.number = "RC/78/2027" })
    expect subjects_found(meena, "RC/77") == [lakeview]
    tab = meena.client.open_tab("/")
    tab.type("Find a file", "RC/77")
    expect tab.texts(css("[role=option] small"))
      == ["RC/78/2027, formerly RC/\u{200b}77/2027 · With Meena"]
    tab.visit("/files?search={"\u{feff}RC/77".percent_encode()}")
    expect tab.texts(css("tbody td:nth-child(2) .two-lines > *"))
      == ["RC/78/2027", "formerly RC/\u{200b}77/2027"]
  })
}

test "the last word of the longest note is found however it was entered, and shown as it was typed" {
  (word, typed) = ("स\u{200d}\u{95c}क", "स\u{921}\u{93c}क")
  note = "{"\u{95b}मीन\u{200b} ".repeat(166)}{word}"
  expect note.char_count() == 1_000
  play(() => {
    (meena, asha, ravi) = meena_asha_and_ravi()
    meena.send(meena.open("Layout"), asha, note)
    expect subjects_found(meena, typed) == ["Layout"] and lines_found(ravi, typed).is_empty()
    tab = meena.client.open_tab("/")
    tab.type("Find a file", typed)
    expect tab.texts(css(".found-note bdi")) == ["…{"\u{95b}मीन\u{200b} ".repeat(6)}{word}"]
  })
}
