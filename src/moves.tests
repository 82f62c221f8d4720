import tasks
import server/scenarios { anonymous, kill, start }
import ./main { play }
import ./office { director, hire, meena_asha_and_ravi }

with scenarios

test "only the holder sends a file, and only its recipient receives it" {
  play(() => {
    ((meena, asha, ravi), boss) = (meena_asha_and_ravi(), director())
    file = meena.open("Lake View")
    for other in [copy asha, copy boss] {
      expect other.send(file, ravi) fails e
        and e.message == "Only the person who holds a file can send it. This one is with Meena."
    }

    meena.send(file, asha)
    for other in [copy meena, copy ravi, copy boss] {
      expect other.receive(file) fails e and e.message.ends_with("is on its way to Asha.")
    }

    // Nobody holds a file that's in transit.
    expect meena.send(file, ravi) fails e and e.kind is :forbidden
    expect asha.send(file, ravi) fails e and e.message.ends_with("is on its way to you.")
    expect anonymous().send(Server.moves.receive(asha.look_at(file))) fails e
      and e.kind is :signed_out

    asha.receive(file)
    expect asha.receive(file) fails e and e.message.ends_with("is on your desk.")
    asha.send(file, ravi)
  })
}

test "a file can't be sent to oneself, to a stranger or to someone who has left" {
  play(() => {
    (meena, asha) = (hire("Meena", :clerk), hire("Asha"))
    file = meena.open("Lake View")
    asha.quit()
    expect meena.send(file, meena) fails e and e.message == "It's already on your desk."
    expect meena.send(file, asha) fails e and e.message == "Asha has left the office."
    expect meena.client.send(Server.moves.send(meena.look_at(file), "nobody", :comments)) fails e
      and e.message == "Choose whom to send it to."
  })
}

test "only its sender takes a file back, and only before it's received" {
  play(() => {
    (meena, asha, ravi) = meena_asha_and_ravi()
    file = meena.open("Lake View")
    meena.send(file, asha)
    for other in [copy asha, copy ravi, director()] {
      expect other.take_back(file) fails e and e.kind is :forbidden
    }

    meena.take_back(file)
    expect asha.receive(file) fails e and e.message.ends_with("is with Meena.")
    meena.hand(file, ravi)
    expect meena.take_back(file) fails e and e.message.ends_with("is with Ravi.")
  })
}

test "if a file is received and taken back at once, just one of them has it" {
  play(() => {
    (meena, asha, ravi) = meena_asha_and_ravi()
    file = meena.open("Lake View")
    meena.send(file, asha)
    seen = meena.look_at(file)
    simulate(only: [], () => {
      (taking, receiving) = tasks.all(
        () => meena.client.post_call(Server.moves.take_back(seen)),
        () => asha.client.post_call(Server.moves.receive(seen)),
      )

      expect [taking.status(), receiving.status()].sorted() == [200, 403]
      (winner, loser) = if taking.status() == 200 { (meena, asha) } else { (asha, meena) }
      expect loser.send(file, ravi) fails e and e.kind is :forbidden
      winner.send(file, ravi)
    })
  })
}

test "only a clerk closes a file, from their own desk, and only a clerk reopens it" {
  play(() => {
    (meena, asha, tom) = (hire("Meena", :clerk), hire("Asha"), hire("Tom", :clerk))
    file = meena.open("Lake View")
    meena.hand(file, asha)
    for other in [copy asha, copy meena, director()] {
      expect other.close(file) fails e and e.kind is :forbidden
    }

    expect tom.reopen(file) fails e and e.message.ends_with("is with Asha.")
    asha.hand(file, meena)
    meena.close(file)
    expect meena.send(file, asha) fails e and e.message.ends_with("is closed.")
    for other in [copy asha, director()] {
      expect other.reopen(file) fails e and e.kind is :forbidden
    }

    tom.reopen(file)
    tom.send(file, asha)
  })
}

test "a clerk recovers a file only once everyone who could move it has left" {
  play(() => {
    (meena, asha, ravi) = meena_asha_and_ravi()
    (held, sent) = (meena.open("Held"), meena.open("Sent"))
    for file in [copy held, copy sent] { meena.hand(file, asha) }
    asha.send(sent, ravi)
    expect meena.recover(held) fails e and e.kind is :forbidden

    asha.quit()
    for other in [copy ravi, director()] {
      expect other.recover(held) fails e and e.kind is :forbidden
    }

    meena.recover(held)
    meena.send(held, ravi)
    expect meena.recover(sent) fails e and e.message.ends_with("is on its way to Ravi.")
    ravi.quit()
    meena.recover(sent)
  })
}

test "a late request can't send a file that has been away and come back" {
  play(() => {
    (meena, asha, ravi) = meena_asha_and_ravi()
    file = meena.open("Lake View")
    late = Server.moves.send(meena.look_at(file), ravi.id, :signature)
    meena.hand(file, asha)
    asha.hand(file, meena)
    expect meena.client.send(late) fails e and e.message.starts_with("This file has moved since")
  })
}

test "a file that's sent to two people at once goes to just one" {
  play(() => {
    (meena, asha, ravi) = meena_asha_and_ravi()
    seen = meena.look_at(meena.open("Lake View"))
    simulate(only: [], () => {
      ids = [copy asha.id, copy ravi.id]
      replies = tasks.map_index(2, i => {
        meena.client.post_call(Server.moves.send(seen, ids[i], :comments))
      })

      expect replies.count(reply => reply.status() == 200) == 1
      (winner, loser) = if replies[0].status() == 200 { (asha, ravi) } else { (ravi, asha) }
      expect loser.receive(seen.value.file_id) fails e and e.kind is :forbidden
      winner.receive(seen.value.file_id)
    })
  })
}

test "a move is saved once, even if the server crashes or its disk fails" {
  play(() => {
    (meena, asha) = (hire("Meena", :clerk), hire("Asha"))
    file = meena.open("Lake View")
    sending = Server.moves.send(meena.look_at(file), asha.id, :comments)
    same_call = meena.client.with_header("idempotency-key", "first-send")
    _ = simulate(() => same_call.post_call(sending))
    same_call.send(sending)
    kill()
    start([])
    expect asha.look_at(file).value.move_count == 2
    asha.receive(file)
  })
}
