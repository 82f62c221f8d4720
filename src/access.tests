import server/access_test { Customer }
import server/scenarios { anonymous }
import server/two_worlds
import ./account { signed_in }
import ./main { play }
import ./people { id_of, invited, plate }

// This fails if a user can see or change what's another's, or use what's only for staff. It finds
// each export by itself, so keep it when you replace the example. If the app is meant to share
// something, list that here.
test "each route keeps users apart" with scenarios {
  set_time_limit(5m)
  access_test.run(play, set_up_users, [:shared("/_calls/reset/*")])
}

// The test above lets a `:shared` route send anything. This one plays a scene twice, changing only
// a secret, and fails if any route then sends an outsider something different. Copy it for each
// thing that your app hides, such as a private title or a bid.
test "only a director can tell what someone's email address is" with scenarios {
  set_time_limit(5m)
  two_worlds.run(play, worlds => {
    (admin, (bo, _)) = (signed_in("admin"), invited("bo"))
    _ = worlds.secretly_either(
      owner: admin,
      outsiders: [bo, anonymous()],
      () => admin.post_call(Server.people.invite(plate("Ann"), "ann@example.com", :officer)),
      () => admin.post_call(Server.people.invite(plate("Ann"), "amy@example.com", :officer)),
    )
  })
}

// This is called for each of two users, on one server. If the test can't make an export work, it
// prints a line to add here, and a release waits for that.
fn set_up_users(name: Str) -> Customer {
  (user, signed_out, admin) = (invited(name).0, invited("old-{name}").0, signed_in("admin"))
  expect signed_out.post("/_calls/sign_out", "").status() == 204
  ((clerk, _), (leaver, leaver_id)) =
    (invited("clerk-{name}", :clerk), invited("left-{name}", :clerk))
  for invitee in ["gone-{name}", "new-{name}"] {
    admin.send(Server.people.invite(plate(invitee), "{invitee}@example.com", :officer))
  }

  admin.send(Server.people.withdraw(id_of(admin, "gone-{name}")))
  Customer {
    people: [copy clerk, copy user],
    staff: [copy admin],  // They may see every user's data.
    staff_only: ["/_calls/people/*"],
    refused: [(signed_out, "/_calls/account/me"), (user, "/_calls/files/open")],
    leavers: [(leaver, admin.new_call(Server.people.set_left(leaver_id, true)))],
  }
}
