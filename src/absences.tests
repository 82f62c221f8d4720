import calls { Seen }
import test_tabs { css }
import time
import server/scenarios { day, kill, move_clock, start }
import ./main { play }
import ./office { Planned, leave_planned, march, send_by_form, until_just_before_midnight }
import ./roster

with scenarios, test_tabs

test "nothing can be sent to someone from the office's first midnight of their leave to its last" {
  play(() => {
    kill()
    start(["TZ=IST-5:30"])
    Planned { meena, asha, imran, file, .. } = leave_planned()  // at 14:30 there
    (early, late) = (meena.open("Early"), meena.open("Late"))
    move_clock(day * 3 + 9h + 28m)
    meena.send(early, asha)
    expect imran.client.send(Server.absences.list()).is_empty()

    move_clock(3m)
    refusal = "Asha is on leave, and is back on 15 March 2027."
    expect meena.send(late, asha) fails e and e.message == refusal

    // She can still move her own files.
    asha.receive(early)
    asha.send(file, imran)
    asha.take_back(file)

    move_clock(day * 10 - 3m)
    expect meena.send(late, asha) fails e and e.message == refusal
    move_clock(3m)
    meena.send(late, asha)
  })
}

test "the form says when someone is back, and offers their stand-in" {
  play(() => {
    Planned { meena, .. } = leave_planned()
    file = meena.open("B")
    move_clock(day * 4)
    tab = meena.client.open_tab("/files/{file}")
    send_by_form(tab, "TP/2027/0002", "Asha")
    expect tab.is_visible("Asha is on leave, and is back on Mar 15, 2027. Ravi is standing in.")
    expect tab.is_visible("With Meena")
    tab.click("Choose Ravi instead")
    expect tab.value("To") == "Ravi" and tab.count(css("dialog .alert")) == 0
    tab.click("Send file")
    expect tab.is_visible("Meena sent it to Ravi for comments")
  })
}

test "a form that was opened before the leave began offers the stand-in once it's refused" {
  play(() => {
    Planned { meena, .. } = leave_planned()
    file = meena.open("B")
    move_clock(day * 3 + until_just_before_midnight)
    tab = meena.client.open_tab("/files/{file}")
    tab.click("Send TP/2027/0002")
    tab.type("To", "Asha")
    move_clock(3m)
    expect not tab.is_visible("Choose Ravi instead")
    tab.click("Send file")
    expect tab.is_visible("Choose Ravi instead")
  })
}

test "the form doesn't offer a stand-in who is the sender, or who has left" {
  play(() => {
    Planned { meena, ravi, .. } = leave_planned()
    file = meena.open("B")
    has_left = each(false, true)
    if has_left { ravi.quit() } else { meena.hand(file, ravi) }
    move_clock(day * 4)
    tab = (if has_left { meena } else { ravi }).client.open_tab("/files/{file}")
    tab.click("Send TP/2027/0002")
    tab.type("To", "Asha")
    expect tab.has_text(css("dialog .alert"), "is back on Mar 15, 2027.")
    expect tab.count(css("dialog .alert button")) == 0
  })
}

test "the overview, and a file that's waiting on someone on leave, show their return and stand-in" {
  play(() => {
    Planned { boss, meena, asha, ravi, imran, file } = leave_planned()
    (incoming, outgoing) = (meena.open("Incoming"), meena.open("Outgoing"))
    meena.send(incoming, asha)
    meena.hand(outgoing, asha)
    asha.send(outgoing, meena)
    (overview, tab) = (boss.client.open_tab("/overview"), imran.client.open_tab("/files/{file}"))
    expect overview.count(css("#on-leave")) == 0 and tab.count(css("#absence")) == 0

    move_clock(day * 4)
    overview.reload()
    expect overview.texts(css("#on-leave li :is(a, small, span)"))
      == ["Asha", "Back on Mar 15, 2027", "Ravi is standing in"]
    for id in [copy file, incoming, copy outgoing] {
      tab.visit("/files/{id}")
      expect tab.texts(css("#absence")).join("")
        == if id == outgoing {
          ""
        } else {
          "Asha is on leave, and is back on Mar 15, 2027. Ravi is standing in."
        }
    }

    ravi.quit()
    overview.reload()
    expect overview.texts(css("#on-leave .badge")) == ["Needs a stand-in"]
    tab.visit("/files/{file}")
    expect tab.has_text(css("#absence"), "Ravi was standing in, and has left.")

    move_clock(day * 10)
    for one in [overview, tab] {
      one.reload()
      expect one.count(css("#on-leave, #absence")) == 0
    }
  })
}

// ## One leave after another

// In all four places that say so, while Ravi is standing in. `spare` is TP/2027/0002, and is
// Meena's. The page writes a date as `shown`, and a refusal as `in_words`.
fn expect_back_on(office: Planned, spare: Str, shown: Str, in_words: Str) {
  notice = "Asha is on leave, and is back on {shown}. Ravi is standing in."
  tab = office.meena.client.open_tab("/files/{office.file}")
  expect tab.texts(css("#absence")) == [notice]
  tab.visit("/")
  tab.click("Send TP/2027/0002")
  tab.type("To", "Asha")
  expect tab.texts(css("dialog .offer > span")) == [notice]
  tab.click("Cancel")
  expect office.boss.client.open_tab("/overview").texts(css("#on-leave li :is(a, small, span)"))
    == ["Asha", "Back on {shown}", "Ravi is standing in"]
  expect office.meena.send(spare, office.asha) fails e
    and e.message == "Asha is on leave, and is back on {in_words}."
}

test "someone whose leaves follow each other is back when the last of them ends" {
  set_time_limit(2m)
  play(() => {
    office = leave_planned()
    Planned { boss, meena, asha, ravi, imran, .. } = copy office
    spare = meena.open("B")
    boss.grant_leave(asha, 15, 30, imran)
    move_clock(day * 5)
    expect_back_on(office, spare, "Mar 30, 2027", "30 March 2027")
    expect boss.client.open_tab("/leave").texts(css("tbody td:nth-child(3)"))
      == ["Mar 15, 2027", "Mar 30, 2027"]

    april = time.Date.of(2027, 4, 2) else panic("that's a date")
    boss.client.send(Server.roster.record(asha.id, march(30), april, ravi.id))
    expect_back_on(office, spare, "Apr 2, 2027", "2 April 2027")

    boss.client.send(Server.roster.cancel(Seen.of(boss.client.send(Server.roster.list())[1])))
    expect_back_on(office, spare, "Mar 15, 2027", "15 March 2027")
  })
}

test "someone with one day between two leaves is back on that day" {
  play(() => {
    office = leave_planned()
    spare = office.meena.open("B")
    office.boss.grant_leave(office.asha, 16, 30, office.imran)
    move_clock(day * 5)
    expect_back_on(office, spare, "Mar 15, 2027", "15 March 2027")
    move_clock(day * 9)
    office.meena.send(spare, office.asha)
  })
}
