import test_tabs { BrowserTab, css }
import unicode
import extra/data_table { Query }
import server/scenarios
import ../share/cover { FileNumber, Subject }
import ../share/purpose { Note }
import ./batches
import ./files
import ./main { play }
import ./office { Colleague, Noted, director, hire, lines_found, notes_written, subjects }
import ./register

with scenarios, test_tabs

// The subjects of the files in `notes_written`.
const a = "Stay of demolition"
const b = "Layout at Kondapur"
const c = "Primary health centre"

// Each line's subject, followed by any note and who sent it.
fn in_finder(who: Colleague, typed: Str) -> List<Text> {
  tab = who.client.open_tab("/")
  tab.type("Find a file", typed)
  tab.texts(css("[role=option] .two-lines > :first-child, .found-note > *"))
}

fn in_register(who: Colleague, typed: Str, filter: Str = "") -> List<Text> {
  tab = who.client.open_tab("/files?search={typed.percent_encode()}&filter={filter}")
  tab.texts(css("tbody .subject, .found-note > *"))
}

// For when the finder and the register have the same lines, in the same order.
fn found(who: Colleague, typed: Str) -> List<Text> {
  shown = in_finder(who, typed)
  expect in_register(who, typed) == shown
  shown
}

fn sheet(who: Colleague, search: Str, filter: Str = "") -> List<Text> {
  reply = who.client.get("/register.csv?search={search.percent_encode()}&filter={filter}")
  reply.body.trim_prefix("\u{feff}").lines().map(line => Text(line))
}

const headings = "Number,Subject,Applicant,Kind,Status,Desk,Days there,Age,Opened"

test "a file is found by its note, which its line shows with the sender and the date" {
  set_time_limit(2m)
  play(() => {
    Noted { meena, ravi, .. } = notes_written()
    for who in [meena, ravi, director()] {
      expect found(who, "wp 2291") == [b, "High Court stay, WP 2291.", "Meena, Mar 1, 2027"]
    }
  })
}

test "the finder has such a file after the others, and the register has it in its own order" {
  play(() => {
    Noted { meena, ravi, .. } = notes_written()
    line_b: List<Text> = [b, "Stay vacated. Check the road width.", "Asha, Mar 3, 2027"]
    expect in_finder(meena, "stay") == [Text(a)] + line_b
    expect in_register(meena, "stay") == line_b + [Text(a)]
    expect meena.client.send(Server.register.list(Query { search: "stay" })).total == 2

    row_a = "TP/2027/0001,Stay of demolition,,Layout approval,On a desk,Meena,3,3,2027-03-01"
    row_b = "TP/2027/0002,{b},Lakeview Estates,Layout approval,On a desk,Ravi,1,3,2027-03-01"
    expect sheet(meena, "stay") == [headings, row_b, row_a]
    expect in_register(meena, "stay", filter: "desk:{ravi.id}") == line_b
    expect sheet(meena, "stay", filter: "desk:{ravi.id}") == [headings, row_b]
  })
}

test "the words may be on the cover and in one note, but not in two notes" {
  set_time_limit(2m)
  play(() => {
    meena = notes_written().meena
    expect found(meena, "lakeview vacated")
      == [b, "Stay vacated. Check the road width.", "Asha, Mar 3, 2027"]
    expect found(meena, "2291 vacated").is_empty()
    expect found(meena, "kondapur") == [b]
  })
}

test "a note counts though its sending was taken back, and though the file is closed" {
  play(() => {
    Noted { meena, file_c, .. } = notes_written()
    if each(false, true) { meena.close(file_c) }
    expect found(meena, "noc") == [c, "Fire NOC awaited.", "Meena, Mar 4, 2027"]
  })
}

test "a note finds a file only for someone who may read it" {
  play(() => {
    Noted { ravi, imran, file_b, .. } = notes_written()
    director().grant_leave(ravi, 4, 10, imran)
    for outsider in [copy imran, hire("Tom", :clerk)] {
      expect lines_found(outsider, "2291").size == 0 and lines_found(outsider, "noc").size == 0
      expect lines_found(outsider, "stay").size == 1
    }

    // It's on its way to him, then taken back, and then he takes it over as a stand-in.
    ravi.send(file_b, imran)
    expect lines_found(imran, "2291").size == 1
    ravi.take_back(file_b)
    expect lines_found(imran, "2291").size == 0
    imran.take_over(file_b)
    expect lines_found(imran, "2291").size == 1
  })
}

test "files that are found by a note get only the places that are left of the finder's eight" {
  by_cover = each(0, 7, 8, 9)
  play(() => {
    (meena, asha) = (hire("Meena", :clerk), hire("Asha"))
    for n in 1..=by_cover { _ = meena.open("Drain {n}") }
    for n in 1..=9 { meena.send(meena.open("Plot {n}"), asha, "See the drain.") }
    everything = List.filled_by(by_cover, n => Text("Drain {by_cover - n}"))
      + List.filled_by(9, n => Text("Plot {9 - n}"))
    expect meena.client.send(Server.register.find("drain")).map(it => Text(it.cover.subject))
      == everything[..8]
    expect meena.client.send(Server.register.list(Query { search: "drain" })).total == by_cover + 9
  })
}

test "the finder's prompt mentions notes" {
  play(() => {
    tab = hire("Asha").client.open_tab("/")
    expect tab.attribute("Find a file", "placeholder")
      == "Find by number, subject, applicant or notes"
  })
}

// ## A plain model

// "road" is a part of "railroad", and the rest only match themselves.
table Word | written: Str | typed: Str {
  road     | "Road"       | "ROAD"
  railroad | "railroad"   | "railroad"
  cafe     | "Café"       | "cafe"
  writ     | "WP-2291"    | "wp-2291"
}

type Words = List<Word> where it.size <= 3
type Notes = List<Words> where it.size <= 3

// A file is opened with `former` as its number and its subject, and both are then corrected.
data Paper { former: Word?, cover: Words, notes: Notes }
type Papers = List<Paper> where it.size <= 4

fn written(words: [Word]) -> Text { "({words.map(it => it.written).join(" ")})" }

fn has_all(words: [Word], typed: [Word]) -> Bool {
  typed.all(it => words.has(it) or (it == :road and words.has(:railroad)))
}

// Returns none if it isn't found, and otherwise the note that its line shows, or "".
fn Paper.found_by(self, typed: [Word]) -> Text? {
  former: List<Word> = if @former is some(word) { [word] } else { [] }
  if has_all(@cover + former, typed) { return "" }
  written(try @notes.last_where(note => has_all(@cover + note, typed)))
}

fn Paper.enter(self, serial: Int, meena: Colleague, asha: Colleague) -> Text {
  number = FileNumber("{serial}/{@former?.written else ""}")
  id = meena.client.send(Server.files.open(Subject(number), "", :layout, number))
  for note in @notes {
    meena.send(id, asha, written(note))
    meena.take_back(id)
  }

  meena.correct(id, cover => {
    cover.number = FileNumber("N{serial}")
    cover.subject = Subject(written(@cover))
  })

  id
}

test "the finder, the register and the spreadsheet agree with a plain search" (papers: Papers) {
  play(() => {
    (meena, asha) = (hire("Meena", :clerk), hire("Asha"))
    ids = List.filled_by(papers.size, i => papers[i].enter(i, meena, asha))
    for typed in Word.all.flat_map(first => Word.all.map(second => [first, second])) {
      var expected = List<(Text, Text)>()
      for i, paper in reverse papers {
        if paper.found_by(typed) is some(note) { expected.push((ids[i], note)) }
      }

      search = typed.map(it => it.typed).join(" ")
      listed = lines_found(meena, search)
      expect listed.map(it => (copy it.id, Text(it.note?.text else ""))) == expected
      expect meena.client.send(Server.register.find(search))
          .map(it => (copy it.id, Text(it.note?.text else "")))
        == expected.sorted_by(it => it.1 != "")
    }
  })
}

test "a former number and a note don't find a file together" {
  play(() => {
    Noted { meena, file_b, .. } = notes_written()
    meena.correct(file_b, cover => { cover.number = "X/1" })
    expect lines_found(meena, "0002").size == 1 and lines_found(meena, "x/1 vacated").size == 1
    expect lines_found(meena, "0002 vacated").size == 0
  })
}

// ## Long notes

test "the last word of the longest note is in view on a phone" {
  filler = each("Check the road width. ".repeat(45) + "A ", "W".repeat(991) + " ", "\n".repeat(992))
  play(() => {
    Noted { meena, asha, .. } = notes_written()
    (both, note) = ([meena.open("D"), meena.open("E")], filler + " culvert")
    expect note.char_count() == 1_000
    meena.client.send(Server.batches.send(meena.sightings(both), asha.id, :comments, Note(note)))

    tab = meena.client.open_tab("/")
    tab.resize(360, 700)
    tab.type("Find a file", "culvert")
    expect tab.texts(css("[role=option] .two-lines > :first-child")) == ["E", "D"]
    expect_in_view(tab, "[role=listbox]")
    tab.visit("/files?search=culvert")
    expect subjects(tab, "tbody") == ["E", "D"]
    expect_in_view(tab, "tbody")
  })
}

fn expect_in_view(tab: BrowserTab, list: Str) {
  texts = tab.texts(css(".found-note bdi"))
  expect texts.size == 2 and texts.all(it => it.ends_with("culvert") and it.char_count() < 60)
  expect not tab.overflows_horizontally(css("html, {list}, .found-note"))
  frame = tab.bounding_box(css(list))
  for box in tab.bounding_boxes(css(".found-note bdi")) {
    expect 0.0 <= box.x and box.x + box.width <= 360.0
    expect box.y + box.height <= min(700.0, frame.y + frame.height)
  }
}

test "a long note is cut between words, and says where it was cut" {
  (road, drain) = ("road ".repeat(30), " drain".repeat(30))
  (roads_kept, drains_kept) = ("road ".repeat(7), " drain".repeat(12))
  expect shortened("{road}Culverts{drain}", "culvert")
    == "…{roads_kept}Culverts{drains_kept} drain…"
  expect shortened("{road}Culvert.", "culvert") == "…{roads_kept}Culvert."
  expect shortened("A culvert{drain}", "culvert") == "A culvert{drains_kept} drain…"
  expect shortened("{"é".repeat(119)}x", "x") == "{"é".repeat(119)}x"
  expect shortened("{"é".repeat(120)}x", "x") == "…{"é".repeat(40)}x"
}

test "the word that's kept in view is the longest that the cover hasn't" {
  play(() => {
    (meena, asha, filler) = (hire("Meena", :clerk), hire("Asha"), "-".repeat(150))
    meena.send(meena.open(b), asha, "of {filler} NOC {filler} Kondapur")
    expect lines_found(meena, "of kondapur noc").map(it => it.note?.text) == [some("…NOC…")]
  })
}

// Folding changes the size of most of these, or drops them, or joins them to the one before.
const awkward = [
  "a",
  "S",
  "ß",
  "É",
  "İ",
  "ﬁ",
  "Σ",
  "и",
  "й",
  "\u{301}",
  "\u{306}",
  "ర",
  "\u{0c3f}",
  "\u{c46}",
  "\u{c56}",
  "\u{95b}",
  "\u{93c}",
  "\u{94d}",
  "\u{200b}",
  "\u{200d}",
  " ",
  "\u{a0}",
  "\n",
]

type Piece = Int where 0 <= it < 23
type Pieces = List<Piece> where it.size <= 8
type Times = Int where 0 <= it <= 100

fn spelled(pieces: Pieces) -> Text { pieces.map(it => awkward[it]).join("") }

test "whatever word matches a note isn't ruled out, and is still there when it's shortened" (
  filler: Pieces,
  times: (Times, Times),
  middle: Pieces,
  typed: Pieces,
) {
  (around, inside, other) = (spelled(filler), spelled(middle), spelled(typed))
  note = "{"-".repeat(121)}{around.repeat(times.0)}{inside}{around.repeat(times.1)}"
  for word in (Query { search: spelling.standard("{inside} {other}") }).search_words() {
    if not spelling.fold(note).contains(word) { continue }
    expect not surely_lacks(note, [word].filter_map(it => outline.of(it)))
    shown = shortened(note, word)
    expect spelling.fold(shown).contains(word) and note.contains(shown.replace("…", ""))

    // The word keeps any number of accents and invisible marks, and has at most 120 characters and
    // two ellipses around it.
    expect unicode.grapheme_count(spelling.visible(shown)) <= word.char_count() + 122
  }
}
