import tasks
import test_tabs { BrowserTab, css }
import server/scenarios { day, move_clock, wait }
import ./main { play }
import ./office {
  Colleague, Planned, id_of, leave_planned, march, plate, until_just_before_midnight,
}
import ./people

with scenarios

fn listed(boss: Colleague) -> List<Text> {
  boss.client.send(Server.roster.list())
    .map(it => "{it.officer.name} {it.first.day} to {it.back.day}, {it.stand_in.name}")
}

test "a leave is refused if its dates or its people don't fit" {
  play(() => {
    Planned { boss, meena, asha, ravi, imran, .. } = leave_planned()
    yesterday = march(1).plus_days(-1) else panic("that's a date")
    expect boss.client.send(Server.roster.record(imran.id, yesterday, march(3), meena.id)) fails e
      and e.message == "The first day can't be past."

    period = "from 5 March 2027, returning on 15 March 2027."
    for (who, first, back, stand_in, refusal) in [
      (copy imran, 10, 10, copy meena, Text("The return must be after the first day.")),
      (copy imran, 10, 12, copy imran, "Nobody can stand in for themselves."),
      (copy imran, 10, 12, copy asha, "Asha is on leave {period}"),
      (copy asha, 14, 20, copy meena, "Asha is already on leave {period}"),
      (copy ravi, 14, 20, copy meena, "Ravi stands in for someone who is on leave {period}"),
    ] {
      expect boss.grant_leave(who, first, back, stand_in) fails e and e.message == refusal
    }

    expect meena.grant_leave(imran, 10, 12, meena) fails e and e.kind is :forbidden
    expect meena.client.send(Server.roster.list()) fails e and e.kind is :forbidden
    imran.quit()
    for (who, stand_in) in [(copy imran, copy meena), (copy meena, copy imran)] {
      expect boss.grant_leave(who, 10, 12, stand_in) fails e
        and e.message == "Imran has left the office."
    }

    expect listed(boss) == ["Asha 5 to 15, Ravi"]
  })
}

test "a leave can begin today or on another's day of return, and one person can stand in for two" {
  play(() => {
    Planned { boss, meena, asha, ravi, .. } = leave_planned()
    boss.grant_leave(ravi, 15, 20, asha)
    expect boss.change_leave(asha, 16, ravi) fails e and e.message.starts_with("Ravi is on leave")
    expect boss.change_leave(asha, 16, meena) fails e and e.message.starts_with("Asha stands in")
    boss.grant_leave(meena, 5, 15, ravi)
    boss.grant_leave(asha, 1, 5, meena)
    expect listed(boss)
      == ["Asha 1 to 5, Meena", "Asha 5 to 15, Ravi", "Meena 5 to 15, Ravi", "Ravi 15 to 20, Asha"]
  })
}

test "if two people are to stand in for each other at once, just one leave is recorded" {
  play(() => {
    Planned { boss, meena, imran, .. } = leave_planned()
    simulate(only: [], () => {
      (one, other) = tasks.all(
        () => boss.client.post_call(Server.roster.record(meena.id, march(2), march(4), imran.id)),
        () => boss.client.post_call(Server.roster.record(imran.id, march(3), march(5), meena.id)),
      )

      expect [one.status(), other.status()].sorted() == [200, 400] and listed(boss).size == 2
    })
  })
}

test "a leave can be canceled until the end of its first day" {
  play(() => {
    Planned { boss, meena, asha, ravi, .. } = leave_planned()
    boss.grant_leave(meena, 5, 15, ravi)
    move_clock(day * 4 + until_just_before_midnight)
    (seen, asha_seen) = (Seen.of(boss.booking(meena)), Seen.of(boss.booking(asha)))
    expect meena.client.send(Server.roster.cancel(seen)) fails e and e.kind is :forbidden
    boss.change_leave(meena, 16, ravi)
    expect boss.client.send(Server.roster.cancel(seen)) fails e and e.kind is :invalid
    boss.cancel_leave(meena)
    expect boss.client.send(Server.roster.cancel(seen)) fails e and e.kind is :not_found

    move_clock(3m)
    expect boss.client.send(Server.roster.cancel(asha_seen)) fails e
      and e.message.starts_with("Its first day is over")
    expect listed(boss) == ["Asha 5 to 15, Ravi"]
  })
}

test "a return can be moved until the end of that day, and never into the past" {
  play(() => {
    Planned { boss, meena, asha, ravi, .. } = leave_planned()
    expect boss.change_leave(asha, 5, ravi) fails e and e.message.ends_with("after the first day.")
    move_clock(day * 8)
    expect boss.change_leave(asha, 8, ravi) fails e and e.message == "The return can't be past."
    boss.change_leave(asha, 9, ravi)
    boss.change_leave(asha, 10, ravi)
    expect listed(boss) == ["Asha 5 to 10, Ravi"]

    was = Terms { back: march(10), stand_in: ravi.id }
    extending =
      Server.roster.change(asha.id, march(5), Edit.of(was, Terms { ..was, back: march(20) }))
    expect meena.client.send(extending) fails e and e.kind is :forbidden
    move_clock(day * 2)
    expect boss.client.send(extending) fails e and e.message.starts_with("That leave is over")
    expect listed(boss).is_empty()
  })
}

test "a change of stand-in goes by the days that are left" {
  play(() => {
    Planned { boss, meena, asha, ravi, imran, .. } = leave_planned()
    boss.grant_leave(imran, 3, 7, meena)
    move_clock(day * 5)
    expect boss.change_leave(asha, 15, imran) fails e and e.message.starts_with("Imran is on leave")
    move_clock(day)
    boss.change_leave(asha, 15, imran)
    boss.grant_leave(ravi, 7, 9, meena)
    expect listed(boss) == ["Imran 3 to 7, Meena", "Asha 5 to 15, Imran", "Ravi 7 to 9, Meena"]
  })
}

test "leaving ends someone's leave and cancels any to come, but not one that they stand in for" {
  play(() => {
    Planned { boss, meena, asha, ravi, imran, .. } = leave_planned()
    boss.grant_leave(asha, 20, 25, meena)
    boss.grant_leave(imran, 9, 12, meena)
    move_clock(day * 8)
    ravi.quit()
    expect boss.booking(asha).stand_in.has_left and boss.booking(asha).back == march(15)
    expect boss.change_leave(asha, 14, ravi) fails e and e.message == "Ravi has left the office."
    for leaver in [copy asha, imran] { leaver.quit() }
    boss.client.send(Server.people.set_left(asha.id, false))
    expect listed(boss) == ["Asha 5 to 9, Ravi"]
  })
}

test "withdrawing an invitation cancels that person's leave" {
  play(() => {
    Planned { boss, meena, .. } = leave_planned()
    boss.client.send(Server.people.invite(plate("Nila"), "nila@example.com", :officer))
    nila = id_of(boss.client, "nila")
    boss.client.send(Server.roster.record(nila, march(2), march(4), meena.id))
    boss.client.send(Server.people.withdraw(nila))
    expect listed(boss) == ["Asha 5 to 15, Ravi"]
  })
}

// ## The Leave screen

fn rows(tab: BrowserTab) -> List<Text> {
  tab.texts(css("tbody td:not(:last-child)")).chunks(4).map(cells => cells.join(" | "))
}

test "a director records a leave, and cancels it" with test_tabs {
  play(() => {
    Planned { boss, .. } = leave_planned()
    tab = boss.client.open_tab("/")
    tab.click("Leave")
    tab.click("Record leave")
    tab.type("Whose leave", "Imran")
    tab.type("First day", "2027-03-02")
    tab.type("Day of return", "2027-03-06")
    tab.type("Stand-in", "Asha")
    tab.click("Record")
    expect tab.is_visible("Asha is on leave from 5 March 2027, returning on 15 March 2027.")
    tab.type("Stand-in", "Meena")
    tab.click("Record")
    expect rows(tab)
      == ["Imran | Mar 2, 2027 | Mar 6, 2027 | Meena", "Asha | Mar 5, 2027 | Mar 15, 2027 | Ravi"]

    for which in ["Imran's leave from Mar 2, 2027", "Asha's leave from Mar 5, 2027"] {
      tab.click("Change {which}")
      tab.click("Cancel leave")
      tab.click("Cancel it")
    }

    expect tab.is_visible("Nobody is on leave, or has any to come.")
  })
}

test "a director sees that a leave needs a stand-in, and names one" with test_tabs {
  play(() => {
    Planned { boss, ravi, .. } = leave_planned()
    move_clock(day * 6)
    ravi.quit()
    tab = boss.client.open_tab("/leave")
    expect rows(tab) == ["Asha | Mar 5, 2027 | Mar 15, 2027 | Ravi (has left) Needs a stand-in"]
    tab.click("Change Asha's leave from Mar 5, 2027")
    expect not tab.is_visible("Cancel leave")
    tab.click("Change return or stand-in")
    tab.type("Day of return", "2027-03-12")
    tab.type("Stand-in", "Imran")
    tab.click("Save")
    expect rows(tab) == ["Asha | Mar 5, 2027 | Mar 12, 2027 | Imran"]
  })
}

test "the form for changing a leave closes when that's canceled, and doesn't come back by itself"
    with test_tabs {
  play(() => {
    Planned { boss, asha, ravi, .. } = leave_planned()
    tab = boss.client.open_tab("/leave")
    tab.click("Change Asha's leave from Mar 5, 2027")
    tab.click("Change return or stand-in")
    boss.cancel_leave(asha)
    wait(15s)
    expect tab.count(css("dialog form")) == 0
    boss.grant_leave(asha, 5, 20, ravi)
    wait(15s)
    expect rows(tab) == ["Asha | Mar 5, 2027 | Mar 20, 2027 | Ravi"]
    expect tab.count(css("dialog form")) == 0
  })
}
