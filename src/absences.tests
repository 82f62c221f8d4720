import test_tabs { css }
import server/scenarios { day, kill, move_clock, start }
import ./main { play }
import ./office { Planned, leave_planned, send_by_form }

with scenarios, test_tabs

test "nothing can be sent to someone from the office's first midnight of their leave to its last" {
  play(() => {
    kill()
    start(["TZ=IST-5:30"])
    Planned { meena, asha, imran, file, .. } = leave_planned()  // at 14:30 there
    (early, late) = (meena.open("Early"), meena.open("Late"))
    move_clock(day * 3 + 9h + 28m)
    meena.send(early, asha)
    expect imran.client.send(Server.absences.list()).is_empty()

    move_clock(3m)
    refusal = "Asha is on leave, and is back on 15 March 2027."
    expect meena.send(late, asha) fails e and e.message == refusal

    // She can still move her own files.
    asha.receive(early)
    asha.send(file, imran)
    asha.take_back(file)

    move_clock(day * 10 - 3m)
    expect meena.send(late, asha) fails e and e.message == refusal
    move_clock(3m)
    meena.send(late, asha)
  })
}

test "the form says when someone is back, and offers their stand-in" {
  play(() => {
    Planned { meena, .. } = leave_planned()
    file = meena.open("B")
    move_clock(day * 4)
    tab = meena.client.open_tab("/files/{file}")
    send_by_form(tab, "TP/2027/0002", "Asha")
    expect tab.is_visible("Asha is on leave, and is back on Mar 15, 2027. Ravi is standing in.")
    expect tab.is_visible("With Meena")
    tab.click("Choose Ravi instead")
    expect tab.value("To") == "Ravi" and tab.count(css("dialog .alert")) == 0
    tab.click("Send file")
    expect tab.is_visible("Meena sent it to Ravi for comments")
  })
}

test "a form that was opened before the leave began offers the stand-in once it's refused" {
  play(() => {
    Planned { meena, .. } = leave_planned()
    file = meena.open("B")
    move_clock(day * 3 + 14h + 58m)
    tab = meena.client.open_tab("/files/{file}")
    tab.click("Send TP/2027/0002")
    tab.type("To", "Asha")
    move_clock(3m)
    expect not tab.is_visible("Choose Ravi instead")
    tab.click("Send file")
    expect tab.is_visible("Choose Ravi instead")
  })
}

test "the form doesn't offer a stand-in who is the sender, or who has left" {
  play(() => {
    Planned { meena, ravi, .. } = leave_planned()
    file = meena.open("B")
    has_left = each(false, true)
    if has_left { ravi.leave() } else { meena.hand(file, ravi) }
    move_clock(day * 4)
    tab = (if has_left { meena } else { ravi }).client.open_tab("/files/{file}")
    tab.click("Send TP/2027/0002")
    tab.type("To", "Asha")
    expect tab.has_text(css("dialog .alert"), "is back on Mar 15, 2027.")
    expect tab.count(css("dialog .alert button")) == 0
  })
}

test "the overview, and a file that's waiting on someone on leave, show their return and stand-in" {
  play(() => {
    Planned { boss, meena, asha, ravi, imran, file } = leave_planned()
    (incoming, outgoing) = (meena.open("Incoming"), meena.open("Outgoing"))
    meena.send(incoming, asha)
    meena.hand(outgoing, asha)
    asha.send(outgoing, meena)
    (overview, tab) = (boss.client.open_tab("/overview"), imran.client.open_tab("/files/{file}"))
    expect overview.count(css("#on-leave")) == 0 and tab.count(css("#absence")) == 0

    move_clock(day * 4)
    overview.reload()
    expect overview.texts(css("#on-leave li :is(a, small, span)"))
      == ["Asha", "Back on Mar 15, 2027", "Ravi is standing in"]
    for id in [copy file, incoming, copy outgoing] {
      tab.visit("/files/{id}")
      expect tab.texts(css("#absence")).join("")
        == if id == outgoing {
          ""
        } else {
          "Asha is on leave, and is back on Mar 15, 2027. Ravi is standing in."
        }
    }

    ravi.leave()
    overview.reload()
    expect overview.texts(css("#on-leave .badge")) == ["Needs a stand-in"]
    tab.visit("/files/{file}")
    expect tab.has_text(css("#absence"), "Ravi was standing in, and has left.")

    move_clock(day * 10)
    for one in [overview, tab] {
      one.reload()
      expect one.count(css("#on-leave, #absence")) == 0
    }
  })
}
