import calls { Edit }
import tasks
import test_tabs { css }
import server/scenarios { anonymous, day, kill, move_clock, start }
import ./main { play }
import ./dossier
import ./office { Colleague, director, hire, invited, lane_days, meena_asha_and_ravi, signed_in }
import ./moves

with scenarios

test "only a registry clerk opens a file" {
  play(() => {
    opening = Server.files.open("Lake View layout", "", :layout, none)
    _ = invited("meena", :clerk).0.send(opening)
    for other in [invited("asha").0, signed_in("admin")] {
      expect other.send(opening) fails e and e.message == "Only a registry clerk can do that."
    }

    expect anonymous().send(opening) fails e and e.kind is :signed_out
  })
}

test "no two files have the same number, whether it's typed or given out" {
  play(() => {
    (meena, _) = invited("meena", :clerk)
    _ = meena.send(Server.files.open("Typed", "", :layout, "TP/2027/0001"))
    _ = meena.send(Server.files.open("Given out", "", :layout, none))
    expect meena.send(Server.files.open("Again", "", :layout, " tp/2027/0002")) fails e
      and e.message == "That's already the number of “Given out”."
  })
}

test "TP/2027/1 isn't TP/2027/0001, and numbers start again at the office's New Year" {
  play(() => {
    kill()
    start(["TZ=IST-5:30"])
    clerk = hire("Meena", :clerk)  // at 14:30 there
    _ = clerk.client.send(Server.files.open("Typed", "", :layout, "TP/2027/1"))
    expect number_given_out(clerk) == "TP/2027/0001"

    move_clock(day * 305 + 9h + 20m)  // to 23:50 on 31 December
    meena = clerk.sign_in_again("Meena")
    expect meena.client.send(Server.files.next_number()) == "TP/2027/0002"
    move_clock(20m)
    expect meena.client.send(Server.files.next_number()) == "TP/2028/0001"
    expect number_given_out(meena) == "TP/2028/0001"
  })
}

fn number_given_out(clerk: Colleague) -> Text {
  clerk.client.send(Server.dossier.get(clerk.open("Given out"))).summary.cover.number
}

test "a number that's pasted with an invisible mark is still that number" {
  play(() => {
    meena = hire("Meena", :clerk)
    _ = meena.open("Lake View")
    expect meena.client.send(
      Server.files.open("Again", "", :layout, "\u{200e}TP/2027/0001")
    ) fails e and e.message == "That's already the number of “Lake View”."
  })
}

// None of these changes how a number reads on the screen.
table Unseen       | text: Str {
  zero_width_space | "\u{200b}"
  joiner           | "\u{200d}"
  left_to_right    | "\u{200e}"
  embedding        | "\u{202a}"
  word_joiner      | "\u{2060}"
  soft_hyphen      | "\u{ad}"
  variation        | "\u{fe0f}"
  byte_order       | "\u{feff}"
}

table Gap    | text: Str {
  space      | " "
  two_spaces | "  "
  no_break   | "\u{a0}"
  tab        | "\t"
}

type Position = Int where 0 <= it <= 6
type Marks = List<(Position, Unseen)> where it.size <= 4
data Spelling { marks: Marks, gap: Gap, is_padded: Bool, is_lower: Bool }

// A way to type "LÉ 12" that reads the same.
fn Spelling.of(self, last_digit: Str) -> FileNumber {
  (first, second): (Str, Str) = if @is_lower { ("l", "e\u{301}") } else { ("L", "É") }
  pad: Str = if @is_padded { @gap.text } else { "" }
  var typed = ""
  for at, piece in [pad, first, second, @gap.text, "1", last_digit, pad] {
    typed.add(piece)
    for (position, mark) in @marks {
      if position == at { typed.add(mark.text) }
    }
  }

  FileNumber.of(typed) else panic("that's under 40 characters")
}

test "two numbers are the same just when they read the same" (first: Spelling, second: Spelling) {
  play(() => {
    meena = hire("Meena", :clerk).client
    _ = meena.send(Server.files.open("First", "", :layout, first.of("2")))
    taken = "That's already the number of “First”."
    expect meena.send(Server.files.open("Again", "", :layout, second.of("2"))) fails e
      and e.message == taken

    other = meena.send(Server.files.open("Other", "", :layout, second.of("3")))
    was = meena.send(Server.dossier.get(other)).summary.cover
    expect was.number == second.of("3")
    change = Edit.of(was, Cover { ..was, number: second.of("2") })
    expect meena.send(Server.files.correct(other, change)) fails e and e.message == taken
  })
}

test "a clerk opens a file by the form, and is told of their mistakes" with test_tabs {
  play(() => {
    meena = hire("Meena", :clerk)
    _ = meena.open("Lake View")
    tab = meena.client.open_tab("/")
    tab.click("Open a file")
    expect tab.attribute("File number", "placeholder") == "TP/2027/0002"
    tab.type("Subject", " ")
    tab.click("Open file")
    expect tab.is_visible("Enter a subject of up to 200 characters.")

    tab.type("Subject", "Ward 17 flats")
    tab.type("Applicant (optional)", "Sunrise Builders")
    tab.type("Kind of case", "building")
    tab.type("File number", "TP/2027/0001")
    tab.click("Open file")
    expect tab.is_visible("That's already the number of “Lake View”.")

    tab.type("File number", "")
    tab.click("Open file")
    expect tab.texts(css("h1")) == ["Ward 17 flats"] and tab.is_visible("With Meena")
    expect tab.texts(css(".facts span"))[..3]
      == ["TP/2027/0002", "Building plan", "Sunrise Builders"]
  })
}

test "two clerks who open files at once get different numbers" {
  play(() => {
    clerks = [hire("Meena", :clerk), hire("Tom", :clerk)]
    simulate(only: [], () => {
      ids = tasks.map_index(2, i => clerks[i].open("Case {i}"))
      covers = ids.map(id => clerks[0].client.send(Server.dossier.get(id)).summary.cover)
      expect covers.map(it => Text(it.number)).sorted() == ["TP/2027/0001", "TP/2027/0002"]
    })
  })
}

test "only a clerk corrects a cover, and not over another's correction" with test_tabs {
  play(() => {
    (meena, tom, asha) = (hire("Meena", :clerk), hire("Tom", :clerk), hire("Asha"))
    (file, _) = (meena.open("Lake Veiw"), meena.open("Other"))
    meena.hand(file, asha)
    was = asha.client.send(Server.dossier.get(file)).summary.cover
    correcting = Server.files.correct(file, Edit.of(was, Cover { ..was, applicant: "Someone" }))
    for other in [asha, director()] {
      expect not other.client.open_tab("/files/{file}").is_visible("Correct")
      expect other.client.send(correcting) fails e and e.kind is :forbidden
    }

    tab = meena.client.open_tab("/files/{file}")
    tab.click("Correct")
    tab.type("Subject", "Lake View")
    tab.type("File number", "TP/2027/0002")
    tab.click("Save")
    expect tab.is_visible("That's already the number of “Other”.")
    tab.type("File number", "TP/2027/0001")
    tab.click("Save")
    expect tab.texts(css("h1")) == ["Lake View"] and tab.is_visible("With Asha")
    expect tom.client.send(correcting) fails e and e.code == "changed_elsewhere"
  })
}

test "a correction is in the history for all to see, and isn't a move" with test_tabs {
  play(() => {
    ((meena, asha, ravi), nila) = (meena_asha_and_ravi(), hire("Nila", :clerk))
    file = meena.open("Layout at Kondapur")
    meena.send(file, asha, "Urgent.")
    move_clock(day * 9)
    seen = asha.look_at(file)
    nila.correct(file, cover => {
      cover.number = "X/1"
      cover.subject = "Spare"
    })

    nila.correct(file, _ => {})
    kill()
    start([])
    tab = ravi.client.open_tab("/files/{file}")
    expect tab.texts(css(".event"))
      == ["Nila corrected its cover", "Meena sent it to Asha for comments", "Meena opened it"]
    expect tab.texts(css(".history small"))[0] == "Mar 10, 2027, 9:00 AM"
    expect tab.texts(css(".change"))
      == ["Number: from “TP/2027/0001” to “X/1”", "Subject: from “Layout at Kondapur” to “Spare”"]

    expect tab.is_visible("Sent by Meena 9 days ago") and tab.is_visible("Late")
    expect lane_days(tab) == ["0 days", "9 days"]
    expect nila.client.send(Server.dossier.get(file)).history.all(entry => entry.note is none)
    asha.client.send(Server.moves.receive(seen))
  })
}

test "corrections are in order among the moves, whatever the clock said" with test_tabs {
  play(() => {
    (meena, asha) = (hire("Meena", :clerk), hire("Asha"))
    file = meena.open("Lake View")
    move_clock(day * 20)
    meena.correct(file, cover => { cover.applicant = "S. Rao" })
    move_clock(day * -19)
    meena.correct(file, cover => { cover.kind = :appeal })
    meena.close(file)
    meena.correct(file, cover => { cover.applicant = "" })

    tab = asha.client.open_tab("/files/{file}")
    expect tab.texts(css(".change, .event:only-child")) == [
      "Applicant: from “S. Rao” to nothing",
      "Meena closed it",
      "Kind: from “Layout approval” to “Appeal or court case”",
      "Applicant: from nothing to “S. Rao”",
      "Meena opened it",
    ]

    // The correction that was dated the 21st didn't hold back the closing.
    expect tab.is_visible("On Mar 2, 2027, after 1 day")
  })
}

test "of two corrections at once just one is recorded, and neither stops a receipt" {
  play(() => {
    (clerks, asha) = ([hire("Meena", :clerk), hire("Nila", :clerk)], hire("Asha"))
    file = clerks[0].open("Lake View")
    clerks[0].send(file, asha)
    (was, seen) = (asha.client.send(Server.dossier.get(file)).summary.cover, asha.look_at(file))
    covers = [Cover { ..was, subject: "Meena's" }, Cover { ..was, subject: "Nila's" }]
    simulate(only: [], () => {
      replies = tasks.map_index(3, i => {
        if i == 2 { return asha.client.post_call(Server.moves.receive(seen)) }
        clerks[i].client.post_call(Server.files.correct(file, Edit.of(was, covers[i])))
      })

      winner = if replies[0].status() == 200 { 0 } else { 1 }
      expect replies[winner].status() == 200 and replies[1 - winner].contains("changed_elsewhere")
      expect replies[2].status() == 200
      shown = asha.client.send(Server.dossier.get(file))
      expect shown.summary.cover == covers[winner] and shown.history.size == 4
      expect shown.history.any(entry => entry.deed == :corrected(was, covers[winner]))
    })
  })
}

test "a former number isn't given out again, but a clerk may type it" {
  play(() => {
    meena = hire("Meena", :clerk)
    file = meena.open("Lake View")
    meena.correct(file, cover => { cover.subject = "Spare" })
    meena.correct(file, cover => { cover.number = " tp/2027/0002\u{200b}" })
    meena.correct(file, cover => { cover.number = "X/1" })
    kill()
    start([])
    expect meena.client.send(Server.files.next_number()) == "TP/2027/0003"
    expect number_given_out(meena) == "TP/2027/0003"

    _ = meena.client.send(Server.files.open("Typed", "", :layout, "TP/2027/0001"))
    expect meena.correct(file, cover => { cover.number = "TP/2027/0001" }) fails e
      and e.message == "That's already the number of “Typed”."
    expect meena.client.send(Server.dossier.get(file)).history.size == 4
    meena.correct(file, cover => { cover.number = "TP/2027/0002" })
  })
}
