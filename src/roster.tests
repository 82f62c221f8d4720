import tasks
import server/scenarios
import ./main { play }
import ./office { Colleague, Planned, leave_planned, march }

with scenarios

fn listed(boss: Colleague) -> List<Text> {
  boss.client.send(Server.roster.list())
    .map(it => "{it.officer.name} {it.first.day} to {it.back.day}, {it.stand_in.name}")
}

test "a leave is refused if its dates or its people don't fit" {
  play(() => {
    Planned { boss, meena, asha, ravi, imran, .. } = leave_planned()
    yesterday = march(1).plus_days(-1) else panic("that's a date")
    expect boss.client.send(Server.roster.record(imran.id, yesterday, march(3), meena.id)) fails e
      and e.message == "The first day can't be past."

    period = "from 5 March 2027, returning on 15 March 2027."
    for (who, first, back, stand_in, refusal) in [
      (copy imran, 10, 10, copy meena, Text("The return must be after the first day.")),
      (copy imran, 10, 12, copy imran, "Nobody can stand in for themselves."),
      (copy imran, 10, 12, copy asha, "Asha is on leave {period}"),
      (copy asha, 14, 20, copy meena, "Asha is already on leave {period}"),
      (copy ravi, 14, 20, copy meena, "Ravi stands in for someone who is on leave {period}"),
    ] {
      expect boss.grant_leave(who, first, back, stand_in) fails e and e.message == refusal
    }

    expect meena.grant_leave(imran, 10, 12, meena) fails e and e.kind is :forbidden
    expect meena.client.send(Server.roster.list()) fails e and e.kind is :forbidden
    imran.leave()
    for (who, stand_in) in [(copy imran, copy meena), (copy meena, copy imran)] {
      expect boss.grant_leave(who, 10, 12, stand_in) fails e
        and e.message == "Imran has left the office."
    }

    expect listed(boss) == ["Asha 5 to 15, Ravi"]
  })
}

test "a leave can begin today or on another's day of return, and one person can stand in for two" {
  play(() => {
    Planned { boss, meena, asha, ravi, .. } = leave_planned()
    boss.grant_leave(ravi, 15, 20, asha)
    boss.grant_leave(meena, 5, 15, ravi)
    boss.grant_leave(asha, 1, 5, meena)
    expect listed(boss)
      == ["Asha 1 to 5, Meena", "Asha 5 to 15, Ravi", "Meena 5 to 15, Ravi", "Ravi 15 to 20, Asha"]
  })
}

test "if two people are to stand in for each other at once, just one leave is recorded" {
  play(() => {
    Planned { boss, meena, imran, .. } = leave_planned()
    simulate(only: [], () => {
      (one, other) = tasks.all(
        () => boss.client.post_call(Server.roster.record(meena.id, march(2), march(4), imran.id)),
        () => boss.client.post_call(Server.roster.record(imran.id, march(3), march(5), meena.id)),
      )

      expect [one.status(), other.status()].sorted() == [200, 400] and listed(boss).size == 2
    })
  })
}
