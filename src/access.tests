import calls { Edit }
import extra/data_table { Query }
import server/access_test { Customer }
import server/scenarios { TestClient, anonymous }
import server/two_worlds
import ./batches
import ./main { play }
import ./moves
import ./office { Colleague, director, hire, id_of, invited, march, pile_up, plate, signed_in }
import ./register
import ./roster { Terms }
import ./roster
import ./people

// This fails if a user can see or change what's another's, or use what's only for staff. It finds
// each export by itself, so it covers one that's added. If the app is meant to share something,
// list that here.
test "each route keeps users apart" with scenarios {
  set_time_limit(5m)
  access_test.run(play, set_up_users, [
    :shared("/_calls/reset/*"),

    // The whole office shares one register, and a file may be sent to anyone in it.
    :shared("/_calls/dossier/get /_calls/register/* /_calls/officers/* /register.csv"),
    :shared("/_calls/absences/list"),
    :shared_input("/_calls/moves/send", "to"),
    :shared_input("/_calls/batches/send", "to"),

    // Any clerk may correct, reopen or recover a file, whoever opened it.
    :shared(
      "/_calls/files/correct /_calls/files/next_number /_calls/moves/reopen /_calls/moves/recover"
    ),

    // A refusal says who has the file, which is in the register too.
    :shared_reply("/_calls/moves/* /_calls/batches/*"),
  ])
}

// The test above lets a `:shared` route send anything. This one plays a scene twice, changing only
// a secret, and fails if any route then sends an outsider something different. Copy it for each
// thing that the app hides, as the tests below do for notes and for coming leave.
test "only a director can tell what someone's email address is" with scenarios {
  set_time_limit(5m)
  two_worlds.run(play, worlds => {
    (admin, (bo, _)) = (signed_in("admin"), invited("bo"))
    _ = worlds.secretly_either(
      owner: admin,
      outsiders: [bo, anonymous()],
      () => admin.post_call(Server.people.invite(plate("Ann"), "ann@example.com", :officer)),
      () => admin.post_call(Server.people.invite(plate("Ann"), "amy@example.com", :officer)),
    )
  })
}

test "someone who hasn't had a file can't tell whether a note went with it" with scenarios {
  set_time_limit(5m)
  two_worlds.run(play, worlds => {
    (meena, asha, ravi) = (hire("meena", :clerk), hire("asha"), hire("ravi"))
    outsiders = [ravi.client, hire("tom", :clerk).client, anonymous()]
    seen = meena.look_at(meena.open("Lake View"))
    _ = worlds.secretly_either(
      owner: meena.client,
      outsiders: outsiders,
      () => meena.client.post_call(Server.moves.send(seen, asha.id, :comments, "Refuse this.")),
      () => meena.client.post_call(Server.moves.send(seen, asha.id, :comments, "")),
    )
  })
}

test "nor can a stand-in, until they take the file over" with scenarios {
  set_time_limit(5m)
  two_worlds.run(
    play,
    except: ["POST /_calls/moves/take_over", "POST /_calls/batches/take_over"],
    worlds => {
      (meena, asha, ravi) = (hire("meena", :clerk), hire("asha"), hire("ravi"))
      seen = meena.look_at(meena.open("Lake View"))
      _ = worlds.secretly_either(
        owner: meena.client,
        outsiders: [ravi.client],
        () => meena.client.post_call(Server.moves.send(seen, asha.id, :comments, "Refuse this.")),
        () => meena.client.post_call(Server.moves.send(seen, asha.id, :comments, "")),
      )

      director().grant_leave(asha, 1, 15, ravi)
    },
  )
}

test "nor can they by searching for its words" with scenarios {
  set_time_limit(5m)
  two_worlds.run(play, worlds => {
    (meena, asha, ravi) = (hire("meena", :clerk), hire("asha"), hire("ravi"))
    seen = meena.look_at(meena.open("Lake View"))
    _ = worlds.secretly_either(
      owner: meena.client,
      outsiders: [ravi.client],
      () => meena.client.post_call(Server.moves.send(seen, asha.id, :comments, "Refuse this.")),
      () => meena.client.post_call(Server.moves.send(seen, asha.id, :comments, "Permit this.")),
    )

    _ = ravi.client.post_call(Server.register.find("lake refuse"))
    _ = ravi.client.post_call(Server.register.list(Query { search: "lake refuse" }))
    worlds.also_get(["/register.csv?search=refuse"])
  })
}

test "only a director can tell what leave is to come" with scenarios {
  set_time_limit(5m)
  two_worlds.run(play, worlds => {
    (meena, asha, boss) = (hire("meena", :clerk), hire("asha"), director())
    meena.hand(meena.open("Lake View"), asha)
    _ = worlds.secretly(owner: boss.client, outsiders: [meena.client, anonymous()], () => {
      boss.client.post_call(Server.roster.record(asha.id, march(5), march(15), meena.id))
    })

    terms = Terms { back: march(15), stand_in: meena.id }
    _ = meena.client.post_call(Server.roster.change(asha.id, march(5), Edit.of(terms, terms)))
    _ = meena.client.post_call(Server.people.invite_again(asha.id))
  })
}

test "nor can anyone else tell of a leave that begins after someone is back" with scenarios {
  set_time_limit(5m)
  two_worlds.run(play, worlds => {
    (meena, asha, ravi, boss) = (hire("meena", :clerk), hire("asha"), hire("ravi"), director())
    meena.hand(meena.open("Lake View"), asha)
    spare = meena.open("Hill View")
    boss.grant_leave(asha, 1, 15, ravi)
    _ = worlds.secretly(owner: boss.client, outsiders: [meena.client], () => {
      boss.client.post_call(Server.roster.record(asha.id, march(16), march(30), meena.id))
    })

    _ = meena.client.post_call(Server.moves.send(meena.look_at(spare), asha.id, :comments))
    terms = Terms { back: march(30), stand_in: meena.id }
    _ = meena.client.post_call(Server.roster.change(asha.id, march(16), Edit.of(terms, terms)))
    _ = meena.client.post_call(Server.people.invite_again(asha.id))
  })
}

const only_for_clerks = """
  /_calls/files/* /_calls/moves/close /_calls/moves/reopen /_calls/moves/recover
  """

// This is called for each of two users, on one server. If the test can't make an export work, it
// prints a line to add here, and a release waits for that.
fn set_up_users(name: Str) -> Customer {
  (officer, clerk, boss) = (hire(name), hire("clerk-{name}", :clerk), director())
  (signed_out, leaver) = (hire("old-{name}"), hire("left-{name}", :clerk))
  expect signed_out.client.post("/_calls/sign_out", "").status() == 204
  move_some_files(clerk, officer, name)
  stand_in(clerk, name)
  invite_two_and_withdraw_one(boss.client, name)
  Customer {
    people: [copy clerk.client, copy officer.client],
    staff: [copy boss.client],  // They may see every user's data.
    staff_only: [
      "/_calls/people/* /_calls/bouncing/* /_calls/desk_limit/* /_calls/overview/*",
      "/_calls/roster/*",
    ],
    refused: [(signed_out.client, "/_calls/account/me"), (officer.client, only_for_clerks)],
    leavers: [(leaver.client, boss.client.new_call(Server.people.set_left(leaver.id, true)))],
  }
}

fn invite_two_and_withdraw_one(boss: TestClient, name: Str) {
  for invitee in ["gone-{name}", "new-{name}"] {
    boss.send(Server.people.invite(plate(invitee), "{invitee}@example.com", :officer))
  }

  boss.send(Server.people.invite_again(id_of(boss, "new-{name}")))
  boss.send(Server.people.withdraw(id_of(boss, "gone-{name}")))
}

// This takes each step once, and leaves a file ready for it to be taken again.
fn move_some_files(clerk: Colleague, officer: Colleague, name: Str) {
  clerk.hand(clerk.open("{name} held"), officer)
  clerk.send(clerk.open("{name} sent"), officer)
  _ = clerk.open("{name} new")
  _ = pile_up(1, clerk, officer)

  closed = clerk.open("{name} closed")
  clerk.send(closed, officer)
  clerk.take_back(closed)
  clerk.close(closed)
  clerk.reopen(closed)
  clerk.close(closed)

  (recovered, stranded) = (clerk.open("{name} recovered"), clerk.open("{name} stranded"))
  retiree = hire("retired-{name}")
  for file in [copy recovered, stranded] { clerk.hand(file, retiree) }
  retiree.quit()
  clerk.recover(recovered)
}

// The clerk stands in for someone, and has files of theirs left to take over.
fn stand_in(clerk: Colleague, name: Str) {
  away = hire("away-{name}")
  files = ["taken", "taken too", "waiting"].map(subject => clerk.open("{name} {subject}"))
  for file in files { clerk.hand(file, away) }
  director().grant_leave(away, 1, 15, clerk)
  clerk.take_over(files[0])
  clerk.client.send(Server.batches.take_over(clerk.sightings(files[1..2])))
}
