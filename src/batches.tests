import tasks
import server/scenarios { day, kill, move_clock, start }
import ./dossier
import ./main { play }
import ./moves { Sighting }
import ./office { Colleague, Planned, leave_planned, meena_asha_and_ravi }
import ./trays

with scenarios

// Opens more files, and puts them on that desk.
pub fn pile_up(count: Int, clerk: Colleague, holder: Colleague) -> List<Text> {
  ids = List.filled_by(count, i => clerk.open("Case {i + 1}"))
  clerk.client.send(Server.batches.send(clerk.sightings(ids), holder.id, :action))
  holder.client.send(Server.batches.receive(holder.sightings(ids)))
  ids
}

fn move_counts(reader: Colleague, ids: [Text]) -> List<Int> {
  reader.sightings(ids).map(it => it.move_count)
}

test "each of 200 files gets its own move, and the one note" {
  set_time_limit(2m)
  play(() => {
    Planned { meena, asha, ravi, imran, .. } = leave_planned()
    ids = pile_up(200, meena, asha)
    move_clock(day * 4)
    ravi.client.send(Server.batches.take_over(ravi.sightings(ids)))
    ravi.client.send(Server.batches.send(ravi.sightings(ids), imran.id, :signature, "All yours."))
    imran.client.send(Server.batches.receive(imran.sightings(ids)))
    desk = imran.client.send(Server.trays.get(none)).on_desk
    expect desk.size == 200 and desk.all(it => it.file.sighting.move_count == 6)
    expect desk.all(it => it.slip?.note == "All yours." and it.slip?.purpose == :signature)
  })
}

test "if one file would be refused, none moves, and the message names it" {
  play(() => {
    (meena, asha, ravi) = meena_asha_and_ravi()
    ids = pile_up(3, meena, asha)
    (seen, odd) = (asha.sightings(ids), each(0, 1, 2))
    named = "TP/2027/000{odd + 1}, “Case {odd + 1}”, can't be moved, so none was."
    asha.send(ids[odd], ravi)
    expect asha.client.send(Server.batches.send(seen, meena.id, :filing, "Done.")) fails e
      and e.message
        == "{named} Only the person who holds a file can send it. This one is on its way to Ravi."

    asha.take_back(ids[odd])
    expect asha.client.send(Server.batches.send(seen, meena.id, :filing, "Done.")) fails e
      and e.message.starts_with("{named} This file has moved since you saw it.")
    expect move_counts(asha, ids) == List.filled_by(3, i => if i == odd { 5 } else { 3 })

    for i, id in ids {
      asha.send(id, if i == odd { ravi } else { meena })
    }

    expect meena.client.send(Server.batches.receive(meena.sightings(ids))) fails e
      and e.message.starts_with(named)
    expect meena.client.send(Server.trays.get(none)).incoming.map(it => it.slip?.note)
      == [none, none]
  })
}

test "several files go by the rules for one" {
  play(() => {
    Planned { meena, asha, ravi, imran, file, .. } = leave_planned()
    (own, hers) = (meena.sightings([meena.open("B")]), meena.sightings([file]))
    expect ravi.client.send(Server.batches.take_over(hers)) fails e and e.kind is :forbidden
    move_clock(day * 4)
    expect meena.client.send(Server.batches.send(own, asha.id, :action)) fails e
      and e.message.ends_with("Asha is on leave, and is back on 15 March 2027.")
    expect imran.client.send(Server.batches.take_over(hers)) fails e and e.kind is :forbidden
    expect ravi.client.send(Server.batches.take_over(hers + own)) fails e
      and e.message.starts_with("TP/2027/0002")
    expect ravi.client.send(Server.batches.send(hers, imran.id, :action)) fails e
      and e.kind is :forbidden
    missing = Sighting { file_id: "none", move_count: 1 }
    expect ravi.client.send(Server.batches.take_over(hers + [missing])) fails e
      and e.kind is :not_found

    // A file that's listed twice moves once.
    meena.client.send(Server.batches.send(own + own, imran.id, :action, "Once."))
    expect move_counts(meena, [own[0].file_id, file]) == [2, 3]
  })
}

test "if two lots that share a file are moved at once, just one of them moves" {
  play(() => {
    Planned { meena, asha, ravi, imran, .. } = leave_planned()
    ids = pile_up(3, meena, asha)
    move_clock(day * 4)
    seen = asha.sightings(ids)
    simulate(only: [], () => {
      (taking, sending) = tasks.all(
        () => ravi.client.post_call(Server.batches.take_over(seen[..2])),
        () => asha.client.post_call(Server.batches.send(seen[1..], imran.id, :action)),
      )

      expect [taking.status(), sending.status()].sorted() == [200, 403]
      expect move_counts(asha, ids) == if taking.status() == 200 { [4, 4, 3] } else { [3, 4, 4] }
    })
  })
}

test "files all move or none does, even if the server crashes or its disk fails" {
  play(() => {
    (meena, asha, ravi) = meena_asha_and_ravi()
    ids = pile_up(3, meena, asha)
    sending = Server.batches.send(asha.sightings(ids), ravi.id, :action, "All yours.")
    was_accepted = simulate(() => {
      asha.client.send(sending) catch _ { return false }
      true
    })

    kill()
    start([])
    counts = move_counts(asha, ids)
    expect counts == [4, 4, 4] or (counts == [3, 3, 3] and not was_accepted)
  })
}
