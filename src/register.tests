import test_tabs { BrowserTab, css }
import server/scenarios { day, move_clock }
import ../share/cover { FileNumber, Kind, Subject }
import ../share/flag { Flag }
import ../share/status { Status }
import ./busy_office { busy_office }
import ./files
import ./main { play }
import ./office { Noted, director, hire, lines_found, meena_asha_and_ravi, plate, subjects }
import ./people
import ./officers

with scenarios, test_tabs

// The last digit of each row's file number.
fn serials(tab: BrowserTab) -> Text {
  tab.texts(css("tbody td:nth-child(2)")).map(number => Text(number[number.size - 1..])).join(" ")
}

test "the register says where each file is, its days there and its age" {
  play(() => {
    tab = busy_office().staff[3].client.open_tab("/files")
    expect serials(tab) == "9 8 7 6 5 4 3 2 1"
    expect tab.texts(css("tbody tr:last-child td"))[1..]
      == ["TP/2027/0001", "On a desk", "Asha Verma", "13", "28", "Mar 1, 2027"]
    expect tab.texts(css("tbody tr:nth-child(6) td"))[1..]
      == ["TP/2027/0004", "In transit Late", "To Asha Verma", "", "24", "Mar 5, 2027"]
  })
}

test "the register is searched, filtered and sorted" {
  play(() => {
    staff = busy_office().staff
    tab = staff[3].client.open_tab("/files?search=LAKEVIEW+plots")
    expect serials(tab) == "1"
    for (query, expected) in [
      ("search=0007", "7"),
      ("filter=status:in_transit", "8 4"),
      ("filter=cover.kind:building,cover.kind:appeal", "7 4 3"),
      ("filter=desk:{staff[2].id},status:on_desk&sort=-days_there", "1 6 7 9"),
      ("filter=flag:late", "4"),
      ("filter=flag:over_limit", "6 5 1"),
      ("filter=flag:late,flag:over_limit,desk:{staff[2].id}", "6 4 1"),
      ("sort=age", "9 8 7 6 5 4 3 2 1"),
      ("sort=cover.subject", "2 3 8 6 7 9 1 5 4"),
    ] {
      tab.visit("/files?" + query)
      expect serials(tab) == expected
    }
  })
}

test "numbers are sorted by their value, in a file's number and in its subject" {
  play(() => {
    meena = hire("Meena", :clerk).client
    for n in [10, 9, 100] {
      _ = meena.send(Server.files.open(Subject("Ward {n}"), "", :layout, FileNumber("B/{n}")))
    }

    tab = meena.open_tab("/files?sort=cover." + each("number", "subject"))
    expect subjects(tab, "tbody") == ["Ward 9", "Ward 10", "Ward 100"]
  })
}

test "the register is sorted by kind and by status, and descending is just the reverse" {
  play(() => {
    (meena, asha) = (hire("Meena", :clerk), hire("Asha"))
    covers: List<(Subject, Kind)> = [("A", :appeal), ("B", :other), ("C", :layout), ("D", :appeal)]
    ids = covers.map(it => meena.client.send(Server.files.open(it.0, "", it.1, none)))
    meena.close(ids[0])
    meena.send(ids[2], asha)
    for (sort, expected) in [
      ("cover.kind", "A D C B"),
      ("-cover.kind", "B C D A"),
      ("status", "B D C A"),
      ("-status", "A C D B"),
    ] {
      expect subjects(meena.client.open_tab("/files?sort={sort}"), "tbody").join(" ") == expected
    }
  })
}

test "the register shows which files were left behind, and which are closed" {
  play(() => {
    (meena, asha, _) = meena_asha_and_ravi()
    tab = meena.client.open_tab("/files")
    expect tab.is_visible("No files have been opened yet.")
    meena.close(meena.open("Finished"))
    meena.hand(meena.open("Left"), asha)
    asha.quit()
    move_clock(day * 3)
    tab.reload()
    expect tab.texts(css("tbody .badge")) == ["Left behind", "Closed"]
    expect tab.texts(css("tbody td:nth-child(6)")) == ["3", "0"]
    tab.visit("/files?sort=age")
    expect tab.texts(css(".subject")) == ["Finished", "Left"]
  })
}

test "the second page starts where the first one ends" {
  play(() => {
    meena = hire("Meena", :clerk)
    for number in 1..=27 { _ = meena.open("Case {number}") }
    tab = meena.client.open_tab("/files?page=2")
    expect tab.texts(css(".subject")) == ["Case 2", "Case 1"]
  })
}

test "any file is found from the tray, with where it is" {
  play(() => {
    tab = busy_office().staff[3].client.open_tab("/")
    tab.type("Find a file", "sunrise")
    expect tab.texts(css("[role=option] small")) == ["TP/2027/0003 · With Lalitha Narayanan"]
    tab.click(css("[role=option]"))
    expect tab.texts(css("h1")) == ["G+12 apartment block, Ward 17"]
  })
}

test "a file whose sender and recipient have both left is still shown as on its way" {
  play(() => {
    (meena, asha, ravi) = meena_asha_and_ravi()
    file = meena.open("Lake View")
    meena.hand(file, asha)
    asha.send(file, ravi)
    for leaver in [asha, ravi] { leaver.quit() }

    tab = director().client.open_tab("/")
    tab.type("Find a file", "lake")
    expect tab.texts(css("[role=option] small")) == ["TP/2027/0001 · Left on its way to Ravi"]
    tab.visit("/overview")
    tab.click("In transit")
    expect tab.texts(css("tbody td"))[2..4] == ["Left in transit", "To Ravi"]
    expect meena.client.get("/register.csv").contains("Left in transit,Ravi")
  })
}

test "a filter that no screen could have made is refused before it's read" {
  play(() => {
    filter = List.filled_by(2_000, n => Text("status:{n}")).join(",")
    expect hire("Asha").client.send(Server.register.list(Query { filter })) fails e
      and e.message == "That's too much to search for."
  })
}

test "no part of a query can be any size, whichever way the register is asked" {
  play(() => {
    (asha, large) = (hire("Asha").client, List.filled_by(800, n => Text("x{n}")).join("."))
    replies = [
      asha.post_call(Server.register.find(large)),
      asha.post_call(Server.register.list(Query { search: large })),
      asha.post_call(Server.register.list(Query { filter: large })),
      asha.post_call(Server.register.list(Query { sort: large })),
      asha.get("/register.csv?search=" + large),
      asha.get("/register.csv?filter=" + large),
      asha.get("/register.csv?sort=" + large),
    ]

    expect replies.map(reply => reply.status()) == List.filled(7, 400)
  })
}

test "the longest cover is found with every box ticked, in a large office" {
  play(() => {
    (meena, boss) = (hire("Meena", :clerk), director().client)
    for n in 0..100 {
      boss.send(Server.people.invite(plate("Officer {n}"), "officer{n}@example.com", :officer))
    }

    // Each of these letters takes four bytes.
    (subject, applicant, number) = ("𑀅".repeat(200), "𑀆".repeat(100), "𑀇".repeat(40))
    _ = meena.client.send(Server.files.open(subject, applicant, :layout, FileNumber(number)))
    move_clock(day * 8)  // so that it has a flag
    var query = Query { search: "{number} {subject} {applicant}", sort: "-cover.subject" }
    for it in boss.send(Server.officers.all()) { query = query.with_filter("desk", it.id, true) }
    for it in Status.all { query = query.with_filter("status", it.name, true) }
    for it in Flag.all { query = query.with_filter("flag", it.name, true) }
    for it in Kind.all { query = query.with_filter("cover.kind", it.name, true) }
    expect meena.client.send(Server.register.list(query)).total == 1
  })
}

test "a file is found by its whole number, however many newer ones match" {
  play(() => {
    meena = hire("Meena", :clerk)
    _ = meena.client.send(Server.files.open("Lake View", "", :layout, "27"))
    for n in 1..=8 { _ = meena.open("Case {n}") }  // Each number has 2027 in it.
    tab = meena.client.open_tab("/")
    tab.type("Find a file", "27")
    shown = tab.texts(css("[role=option] small"))
    expect shown.size == 8 and shown[..2] == ["27 · With Meena", "TP/2027/0008 · With Meena"]
  })
}

test "a file is found by a number that it used to have, after the one that has it now" {
  play(() => {
    meena = hire("Meena", :clerk)
    meena.correct(meena.open("Layout at Kondapur"), cover => { cover.number = "X/1" })
    expect meena.client.send(Server.files.next_number()) == "TP/2027/0002"
    _ = meena.client.send(Server.files.open("The real one", "", :layout, "TP/2027/0001"))

    tab = meena.client.open_tab("/")
    tab.type("Find a file", "tp/2027/0001")
    expect tab.texts(css("[role=option] small"))
      == ["TP/2027/0001 · With Meena", "X/1, formerly TP/2027/0001 · With Meena"]

    for (search, expected) in [
      ("tp/2027/0001", "TP/2027/0001|X/1|formerly TP/2027/0001"),
      ("0001+kondapur", "X/1|formerly TP/2027/0001"),
      ("kondapur", "X/1"),
      ("", "TP/2027/0001|X/1"),
    ] {
      tab.visit("/files?search=" + search)
      expect tab.texts(css("tbody td:nth-child(2) .two-lines > *")).join("|") == expected
    }
  })
}

test "a number finds its file, its former file, a longer number and a note, each in its place" {
  play(() => {
    (meena, asha, ravi) = meena_asha_and_ravi()
    old_file = meena.client.send(Server.files.open("Old", "", :layout, "RC/7"))
    meena.correct(old_file, cover => { cover.number = "X/1" })
    _ = meena.client.send(Server.files.open("Present", "", :layout, "RC/7"))
    _ = meena.client.send(Server.files.open("Longer", "", :layout, "RC/70"))
    meena.send(meena.open("Noted"), asha, "See RC/7.")

    (former, noted) = ("Old, formerly RC/7", "Noted: See RC/7.")
    expect described(meena.client.send(Server.register.find("rc/7")))
      == ["Present", former, "Longer", noted]
    expect described(lines_found(meena, "rc/7")) == [noted, "Longer", "Present", former]
    expect described(ravi.client.send(Server.register.find("rc/7")))
      == ["Present", former, "Longer"]
    expect described(lines_found(ravi, "rc/7")) == ["Longer", "Present", former]
  })
}

fn described(found: [Line]) -> List<Text> {
  found.map(line => {
    formerly = line.formerly.map(number => ", formerly {number}") else ""
    "{line.cover.subject}{formerly}{line.note.map(note => ": {note.text}") else ""}"
  })
}

test "a former number that's pasted with an invisible mark is still found" {
  play(() => {
    meena = hire("Meena", :clerk)
    meena.correct(meena.open("Lake View"), cover => { cover.number = "X/1" })
    found = meena.client.send(Server.register.find("\u{200e}TP/2027/0001"))
    expect found.map(line => copy line.formerly) == [some("TP/2027/0001")]
  })
}

// Some of these are parts of others.
table Number | text: Str {
  one        | "B/1"
  ten        | "B/10"
  hundred    | "B/100"
  two        | "B/2"
  other      | "C/1"
}

type Slot = Int where 0 <= it <= 3
type Numberings = List<(Slot, Number)> where it.size <= 12

// Gives each number to the file in that slot, or to a new file if there's none, unless it's taken.
fn compare_searches(numberings: [(Slot, Number)]) {
  play(() => {
    meena = hire("Meena", :clerk)
    var ids = List<Text>(), numbers = List<List<Text>>()  // Each file's present number is first.
    for (slot, number) in numberings {
      if numbers.any(had => had[0] == number.text) { continue }
      if slot < ids.size {
        meena.correct(ids[slot], cover => { cover.number = FileNumber(number.text) })
        numbers[slot].insert(0, number.text)
      } else {
        ids.push(meena.client.send(Server.files.open("Plot", "", :layout, FileNumber(number.text))))
        numbers.push([number.text])
      }
    }

    for typed in Number.all.map(it => it.text) {
      var expected = List<(Int, Text, Text?)>()  // Each has its rank in the finder, newest first.
      for i, had in reverse numbers {
        latest = had.first_where(it => it.contains(typed)) else continue
        expected.push(
          if had[0] == typed {
            (0, ids[i], none)
          } else if had.has(typed) {
            (1, ids[i], Text(typed))
          } else {
            (2, ids[i], if latest == had[0] { none } else { latest })
          }
        )
      }

      listed = meena.client.send(Server.register.list(Query { search: typed.lower_ascii() })).rows
      found = meena.client.send(Server.register.find(typed.lower_ascii()))
      for (shown, wanted) in [(listed, copy expected), (found, expected.sorted_by(it => it.0))] {
        expect shown.map(it => (copy it.id, it.formerly.map(number => Text(number))))
          == wanted.map(it => (copy it.1, copy it.2))
      }
    }
  })
}

test "searches agree with a plain list of each file's numbers" (numberings: Numberings) {
  compare_searches(numberings)
}

test "searches agree with that list when numbers pass between files, and come back" {
  compare_searches([
    (0, :one), (0, :two), (1, :one), (1, :other), (0, :one), (0, :ten), (2, :one), (2, :two),
    (2, :one), (3, :hundred), (3, :two), (1, :hundred), (1, :other),
  ])
}

type Digit = Int where 1 <= it <= 2
type Digits = List<Digit> where 1 <= it.size <= 4
type Numbers = List<Digits> where it.size <= 12

test "each file comes first for its own number, and only once" (drawn: Numbers) {
  play(() => {
    meena = hire("Meena", :clerk).client

    // The subject has every number in it, so all of the files match each time.
    numbers = Set.of(drawn.map(digits => digits.map(it => Text("{it}")).join("")))
    subject = Subject(
      "Plots 1111 2222 1211 2122 1121 2212 1122 2211 1212 2121 1221 2112 1112 2221 1222 2111"
    )
    var opened = List<(Text, Text)>()
    for number in numbers {
      opened.push((number, meena.send(Server.files.open(subject, "", :layout, FileNumber(number)))))
    }

    for (number, id) in opened {
      found = meena.send(Server.register.find(number)).map(line => copy line.id)
      expect found[0] == id and Set.of(found).size == found.size
      expect found.size == min(8, opened.size)
    }
  })
}

type Town = kondapur | mallapur | both
type Fate = kept | sent | handed | closed
data Entered { town: Town, is_appeal: Bool, fate: Fate, stays_overnight: Bool }
type Entries = List<Entered> where it.size <= 6

data Asking { town: Town?, only_appeals: Bool, fates: List<Fate>, only_asha: Bool }

table Town.words(self) -> Str {
  :kondapur => "Kondapur"
  :mallapur => "Mallapur"
  :both     => "Mallapur Kondapur"
}

table Fate.status(self) -> Status {
  :kept or :handed => :on_desk
  :sent            => :in_transit
  :closed          => :closed
}

fn Asking.wants(self, entered: Entered) -> Bool {
  (@town is none or @town == entered.town or entered.town is :both)
    and (entered.is_appeal or not @only_appeals)
    and (@fates.is_empty() or @fates.any(fate => fate.status() == entered.fate.status()))
    and (entered.fate is :sent | :handed or not @only_asha)
}

fn Asking.query(self) -> Query {
  var query = Query { search: (@town?.words() else "").upper_ascii() }
  if @only_appeals { query = query.with_filter("cover.kind", "appeal", true) }
  for fate in @fates {
    query = query.with_filter("status", fate.status().name, true)
  }

  query
}

test "the register finds just the files that were asked for, in the order that was asked for" (
  entries: Entries,
  asking: Asking,
) {
  play(() => {
    (meena, asha) = (hire("Meena", :clerk), hire("Asha"))
    var wanted = List<Text>()
    for entered in entries {
      kind: Kind = if entered.is_appeal { :appeal } else { :layout }
      id = meena.client.send(Server.files.open(Subject(entered.town.words()), "", kind, none))
      match entered.fate {
        :kept => {}
        :sent => meena.send(id, asha)
        :handed => meena.hand(id, asha)
        :closed => meena.close(id)
      }

      if entered.stays_overnight { move_clock(day) }
      if asking.wants(entered) { wanted.push(id) }
    }

    query = asking.query().with_filter("desk", asha.id, asking.only_asha)
    rows = asha.client.send(Server.register.list(query)).rows
    expect rows.map(it => copy it.id) == wanted.reversed()
    for (field, expected) in [
      ("age", rows.reversed().sorted_by(it => it.age)),
      ("days_there", rows.reversed().sorted_by(it => it.days_there else -1)),
      ("desk", rows.reversed().sorted_by(it => copy it.desk)),
    ] {
      expect asha.client.send(Server.register.list(query.with_sort(field))).rows == expected
    }
  })
}
