import server/scenarios { anonymous }
import ./account { signed_in }
import ./main { play }
import ./people { invited }

with scenarios

test "only a registry clerk opens a file" {
  play(() => {
    opening = Server.files.open("Lake View layout", "", :layout, none)
    _ = invited("meena", :clerk).0.send(opening)
    for other in [invited("asha").0, signed_in("admin")] {
      expect other.send(opening) fails e and e.message == "Only a registry clerk can do that."
    }

    expect anonymous().send(opening) fails e and e.kind is :signed_out
  })
}

test "no two files have the same number, whether it's typed or given out" {
  play(() => {
    (meena, _) = invited("meena", :clerk)
    _ = meena.send(Server.files.open("Typed", "", :layout, "TP/2027/0001"))
    _ = meena.send(Server.files.open("Given out", "", :layout, none))
    expect meena.send(Server.files.open("Again", "", :layout, " tp/2027/0002")) fails e
      and e.message == "That's already the number of “Given out”."
  })
}
