import tasks
import test_tabs { css }
import server/scenarios { day, kill, move_clock, start, wait }
import ./dossier
import ./main { play }
import ./moves { Sighting }
import ./office {
  Colleague, Planned, leave_planned, meena_asha_and_ravi, pile_up, subjects,
  until_just_before_midnight,
}
import ./trays

with scenarios

fn move_counts(reader: Colleague, ids: [Text]) -> List<Int> {
  reader.sightings(ids).map(it => it.move_count)
}

test "if one file would be refused, none moves, and the message names it" {
  play(() => {
    (meena, asha, ravi) = meena_asha_and_ravi()
    ids = pile_up(3, meena, asha)
    (seen, odd) = (asha.sightings(ids), each(0, 1, 2))
    named = "TP/2027/000{odd + 1}, “Case {odd + 1}”, can't be moved, so none was."
    asha.send(ids[odd], ravi)
    expect asha.client.send(Server.batches.send(seen, meena.id, :filing, "Done.")) fails e
      and e.message
        == "{named} Only the person who holds a file can send it. This one is on its way to Ravi."

    asha.take_back(ids[odd])
    expect asha.client.send(Server.batches.send(seen, meena.id, :filing, "Done.")) fails e
      and e.message.starts_with("{named} This file has moved since you saw it.")
    expect move_counts(asha, ids) == List.filled_by(3, i => if i == odd { 5 } else { 3 })

    for i, id in ids {
      asha.send(id, if i == odd { ravi } else { meena })
    }

    expect meena.client.send(Server.batches.receive(meena.sightings(ids))) fails e
      and e.message.starts_with(named)
    expect meena.client.send(Server.trays.get(none)).incoming.map(it => it.slip?.note)
      == [none, none]
  })
}

test "several files go by the rules for one" {
  play(() => {
    Planned { meena, asha, ravi, imran, file, .. } = leave_planned()
    (own, hers) = (meena.sightings([meena.open("B")]), meena.sightings([file]))
    expect ravi.client.send(Server.batches.take_over(hers)) fails e and e.kind is :forbidden
    move_clock(day * 4)
    expect meena.client.send(Server.batches.send(own, asha.id, :action)) fails e
      and e.message.ends_with("Asha is on leave, and is back on 15 March 2027.")
    expect imran.client.send(Server.batches.take_over(hers)) fails e and e.kind is :forbidden
    expect ravi.client.send(Server.batches.take_over(hers + own)) fails e
      and e.message.starts_with("TP/2027/0002")
    expect ravi.client.send(Server.batches.send(hers, imran.id, :action)) fails e
      and e.kind is :forbidden
    missing = Sighting { file_id: "none", move_count: 1 }
    expect ravi.client.send(Server.batches.take_over(hers + [missing])) fails e
      and e.kind is :not_found

    expect ravi.client.send(Server.batches.take_over([])) fails e and e.kind is :invalid

    // A file that's listed twice moves once.
    meena.client.send(Server.batches.send(own + own, imran.id, :action, "Once."))
    expect move_counts(meena, [own[0].file_id, file]) == [2, 3]
  })
}

test "a note that's only spaces goes with no file, whether it's sent alone or with another" {
  play(() => {
    (meena, asha, _) = meena_asha_and_ravi()
    ids = ["A", "B", "C"].map(subject => meena.open(subject))
    meena.send(ids[0], asha, "   ")
    meena.client.send(Server.batches.send(meena.sightings(ids[1..]), asha.id, :comments, "   "))
    incoming = asha.client.send(Server.trays.get(none)).incoming
    expect incoming.size == 3 and incoming.all(it => it.slip is some(slip) and slip.note is none)
    for id in ids {
      expect asha.client.send(Server.dossier.get(id)).history.map(it => copy it.note)
        == [none, none]
    }
  })
}

test "if two lots that share a file are moved at once, just one of them moves" {
  play(() => {
    Planned { meena, asha, ravi, imran, .. } = leave_planned()
    ids = pile_up(3, meena, asha)
    move_clock(day * 4)
    seen = asha.sightings(ids)
    simulate(only: [], () => {
      (taking, sending) = tasks.all(
        () => ravi.client.post_call(Server.batches.take_over(seen[..2])),
        () => asha.client.post_call(Server.batches.send(seen[1..], imran.id, :action)),
      )

      expect [taking.status(), sending.status()].sorted() == [200, 403]
      expect move_counts(asha, ids) == if taking.status() == 200 { [4, 4, 3] } else { [3, 4, 4] }
    })
  })
}

test "files all move or none does, even if the server crashes or its disk fails" {
  play(() => {
    (meena, asha, ravi) = meena_asha_and_ravi()
    ids = pile_up(3, meena, asha)
    sending = Server.batches.send(asha.sightings(ids), ravi.id, :action, "All yours.")
    was_accepted = simulate(() => {
      asha.client.send(sending) catch _ { return false }
      true
    })

    kill()
    start([])
    counts = move_counts(asha, ids)
    expect counts == [4, 4, 4] or (counts == [3, 3, 3] and not was_accepted)
  })
}

// ## Ticking files in a tray

test "a desk changes hands in one go, and comes back in one go" with test_tabs {
  set_time_limit(2m)
  play(() => {
    Planned { meena, asha, ravi, imran, file, .. } = leave_planned()
    ids = pile_up(39, meena, asha)
    move_clock(day * 4)
    tab = ravi.client.open_tab("/")
    tab.click("Standing in for Asha (40)")
    tab.click("Tick all on Asha's desk")

    // She sends it before he presses, or while his request is on its way.
    if each(true, false) {
      asha.send(file, imran)
      wait(15s)
      tab.click("Take over 40 files")
    } else {
      tab.set_network(:late_request(2s))
      tab.click("Take over 40 files")
      asha.send(file, imran)
      wait(5s)
      tab.set_network(:ok)
    }

    expect tab.has_text(css("body"), "TP/2027/0001, “A”, can't be moved, so none was.")
    expect move_counts(ravi, ids).all(count => count == 3)
    tab.click("Take over 39 files")
    expect tab.is_visible("There are no files on Asha's desk.")

    move_clock(day * 10)
    tab.reload()
    tab.click("Tick all on your desk")
    tab.click("Send 39 files")
    tab.type("To", "Asha")
    tab.type("Purpose", "action")
    tab.type("Note", "Welcome back.")
    tab.click("Send files")
    expect tab.is_visible("39 files sent.") and tab.is_visible("There are no files on your desk.")

    hers = asha.client.open_tab("/")
    hers.click("Tick all on the way to you")
    hers.click("Receive 39 files")
    expect hers.count(css("#on-desk .subject")) == 39
    for id in ids {
      added = asha.client.send(Server.dossier.get(id)).history.reversed()[3..]
      expect added.map(it => (copy it.deed, copy it.note)) == [
        (:moved(:taken_over(asha.id)), none),
        (:moved(:sent(asha.id, :action)), "Welcome back."),
        (:moved(:received), none),
      ]
    }
  })
}

test "200 files are taken over, sent and received on a phone" with test_tabs {
  set_time_limit(3m)
  play(() => {
    Planned { meena, asha, ravi, imran, .. } = leave_planned()
    _ = pile_up(199, meena, asha)
    move_clock(day * 4)
    tab = ravi.client.open_tab("/")
    tab.resize(360, 700)
    tab.click("Standing in for Asha (200)")
    tab.click("Tick all on Asha's desk")
    tab.click("Take over 200 files")
    tab.click("My own files")
    tab.click("Tick all on your desk")
    tab.click("Send 200 files")
    tab.type("To", "Imran")
    tab.type("Note", "All yours.")
    tab.click("Send files")

    his = imran.client.open_tab("/")
    his.resize(360, 700)
    his.click("Tick all on the way to you")
    his.click("Receive 200 files")
    desk = imran.client.send(Server.trays.get(none)).on_desk
    expect desk.size == 200 and desk.all(it => it.file.sighting.move_count == 6)
    expect desk.all(it => it.slip?.note == "All yours.")
  })
}

test "just the files that are ticked move, and they stay ticked if the recipient is refused"
    with test_tabs {
  play(() => {
    Planned { meena, imran, .. } = leave_planned()
    _ = pile_up(3, meena, imran)
    move_clock(day * 4)
    tab = imran.client.open_tab("/")
    for number in [2, 3, 4, 3] { tab.click("Tick TP/2027/000{number}") }
    expect not tab.is_checked("Tick all on your desk") and not tab.is_visible("Send TP/2027/0003")
    tab.click("Send 2 files")
    tab.type("To", "Asha")
    tab.click("Send files")
    expect tab.has_text(css("dialog"), "so none was. Asha is on leave")
    tab.click("Choose Ravi instead")
    tab.click("Send files")
    expect subjects(tab, "#outgoing") == ["Case 1", "Case 3"]
    expect subjects(tab, "#on-desk") == ["Case 2"] and tab.is_visible("Send TP/2027/0003")
  })
}

test "each of a tray's two lists has its own ticks" with test_tabs {
  play(() => {
    (meena, asha, _) = meena_asha_and_ravi()
    for subject in ["A", "B"] { meena.hand(meena.open(subject), asha) }
    for subject in ["C", "D"] { meena.send(meena.open(subject), asha) }
    (a, b, c, d) = ("TP/2027/0001", "TP/2027/0002", "TP/2027/0003", "TP/2027/0004")
    tab = asha.client.open_tab("/")
    tab.click("Tick {a}")
    expect not tab.is_visible("Send {b}") and tab.is_visible("Receive {c}")

    tab.click("Tick {c}")
    expect tab.is_visible("Send 1 file") and not tab.is_visible("Receive {d}")
    tab.click("Receive 1 file")
    expect subjects(tab, "#on-desk > ol") == ["A", "B", "C"]
    expect subjects(tab, "#incoming > ul") == ["D"]
    expect tab.is_checked("Tick {a}") and not tab.is_checked("Tick {c}")
    expect tab.is_visible("Receive {d}")
  })
}

test "files that were ticked on the last day of a leave can't be taken over on the next"
    with test_tabs {
  play(() => {
    Planned { ravi, file, .. } = leave_planned()
    move_clock(day * 13 + until_just_before_midnight)
    tab = ravi.client.open_tab("/")
    tab.click("Standing in for Asha (1)")
    tab.click("Tick TP/2027/0001")
    move_clock(3m)
    tab.click("Take over 1 file")
    expect tab.has_text(css("body"), "TP/2027/0001, “A”, can't be moved, so none was.")
    expect move_counts(ravi, [file]) == [3]
  })
}

test "there's nothing to tick in a tray that the reader can only look at" with test_tabs {
  play(() => {
    Planned { boss, asha, .. } = leave_planned()
    expect boss.client.open_tab("/desks/{asha.id}").count(css("[type=checkbox]")) == 0
  })
}
