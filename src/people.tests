import calls { Edit }
import test_tabs { css }
import server/scenarios { anonymous, checkpoint, kill, start, wait }
import ./main { play }
import ./people
import ./reset
import ./officers
import ./account
import ./office { Colleague, hire, id_of, invited, mailed_code, plate, signed_in }

test "a director invites another, demotes them, and disables them" with scenarios, test_tabs {
  play(() => {
    (office, since) = (signed_in("admin").open_tab("/people"), checkpoint())
    office.click("Invite someone")
    office.type("Name", "ann")
    office.type("Email", "ann@example.com")
    office.type("Role", "director")
    office.click("Invite")
    anonymous().send(Server.reset.set_password(mailed_code("ann", since), "a-password"))

    ann = signed_in("ann")
    expect ann.send(Server.people.list()).size == 2
    office.click("Change ann@example.com")
    office.click("Make officer")
    expect ann.send(Server.people.list()) fails e and e.kind is :forbidden
    office.click("Change ann@example.com")
    office.click("Mark as having left")
    office.click("They have left")
    expect ann.send(Server.people.list()) fails e and e.kind is :signed_out
  })
}

test "a clerk can't invite or disable anyone" with scenarios {
  play(() => {
    (ann, _) = invited("ann", :clerk)
    _ = invited("bo")
    inviting = Server.people.invite(plate("cy"), "cy@example.com", :officer)
    expect ann.send(inviting) fails e and e.kind is :forbidden
    for person in signed_in("admin").send(Server.people.list()) {
      expect ann.send(Server.people.set_left(person.id, true)) fails e and e.kind is :forbidden
    }
  })
}

test "a director can disable another, even the first, but not themselves" with scenarios {
  play(() => {
    ((ann, ann_id), first) = (invited("ann", :director), signed_in("admin"))
    ann.send(Server.people.set_left(id_of(ann, "admin"), true))
    expect first.send(Server.people.list()) fails e and e.kind is :signed_out
    expect ann.send(Server.people.set_left(ann_id, true)) fails e and e.kind is :forbidden
  })
}

test "a new ADMIN_EMAIL adds another director" with scenarios {
  play(() => {
    kill()
    start(["ADMIN_EMAIL=next@example.com"])
    expect signed_in("next").send(Server.people.list()).map(it => it.role) == [:director, :director]
  })
}

test "a director puts their own name and post on their desk" with scenarios, test_tabs {
  play(() => {
    tab = signed_in("admin").open_tab("/people")
    tab.click("Change admin@example.com")
    expect not tab.is_visible("Mark as having left")
    tab.click("Edit name and post")
    tab.type("Name", "Kavita Rao")
    tab.type("Post", "Director of Town Planning")
    tab.click("Save")
    expect tab.has_text(css(".user-menu"), "Kavita Rao")
    expect tab.has_text(css("tbody"), "Director of Town Planning")
  })
}

test "a director who is alone is told how to begin" with scenarios, test_tabs {
  play(() => {
    tab = signed_in("admin").open_tab("/")
    expect tab.has_text(css(".alert"), "invite a registry clerk")
    _ = invited("meena", :clerk)
    tab.reload()
    expect tab.count(css(".alert")) == 0
  })
}

test "an invitation is sent again, and then withdrawn, so no more files go to them"
    with scenarios, test_tabs {
  play(() => {
    (boss, first) = (signed_in("admin"), checkpoint())
    boss.send(Server.people.invite(plate("Ann"), "ann@example.com", :officer))
    old_code = mailed_code("ann", first)
    (tab, second) = (boss.open_tab("/people"), checkpoint())
    tab.click("Change ann@example.com")
    tab.click("Invite again")
    new_code = mailed_code("ann", second)
    expect anonymous().send(Server.reset.set_password(old_code, "a-password")) fails _
    expect boss.send(Server.officers.recipients()).size == 1

    tab.click("Change ann@example.com")
    tab.click("Withdraw invitation")
    expect anonymous().send(Server.reset.set_password(new_code, "a-password")) fails _
    expect boss.send(Server.officers.recipients()).is_empty()
  })
}

test "someone who is let back in can sign in and be sent files, and keeps their own"
    with scenarios {
  play(() => {
    (meena, asha, boss) = (hire("Meena", :clerk), hire("Asha"), signed_in("admin"))
    (held, other) = (meena.open("Held"), meena.open("Other"))
    meena.hand(held, asha)
    asha.quit()
    signing_in = Server.account.sign_in("asha@example.com", "a-password")
    expect anonymous().send(signing_in) fails _

    boss.send(Server.people.set_left(asha.id, false))
    expect meena.recover(held) fails e and e.kind is :forbidden
    back = Colleague { client: signed_in("Asha"), id: asha.id }
    meena.hand(other, back)
    back.hand(held, meena)
  })
}

test "an invitation doesn't bring back someone who has left, and a withdrawn one is final"
    with scenarios {
  play(() => {
    boss = signed_in("admin")
    inviting = Server.people.invite(plate("Ann"), "ann@example.com", :officer)
    boss.send(inviting)
    id = id_of(boss, "ann")
    boss.send(Server.people.set_left(id, true))
    expect boss.post_call(inviting).status() == 409
    boss.send(Server.people.withdraw(id))
    expect boss.post_call(Server.people.set_left(id, false)).status() == 404
    expect boss.send(Server.officers.recipients()).is_empty()
  })
}

test "inviting someone at another's address is refused, and leaves that desk as it was"
    with scenarios, test_tabs {
  play(() => {
    (boss, since) = (signed_in("admin"), checkpoint())
    boss.send(Server.people.invite(plate("Ann"), "ann@example.com", :officer))
    (code, before) = (mailed_code("ann", since), boss.send(Server.people.list()))
    tab = boss.open_tab("/people")
    tab.click("Invite someone")
    tab.type("Name", "Bo")
    tab.type("Email", "Ann@example.com")
    tab.type("Role", "director")
    tab.click("Invite")
    expect boss.send(Server.people.list()) == before
    expect tab.is_visible("Ann has already been invited at that address.")
    anonymous().send(Server.reset.set_password(code, "a-password"))
  })
}

test "sending an invitation again doesn't bring back one that was just withdrawn"
    with scenarios, test_tabs {
  play(() => {
    (boss, (other, _)) = (signed_in("admin"), invited("Bo", :director))
    boss.send(Server.people.invite(plate("Ann"), "ann@example.com", :director))
    tab = boss.open_tab("/people")
    tab.click("Change ann@example.com")
    tab.set_network(:late_request(5s))
    tab.click("Invite again")
    other.send(Server.people.withdraw(id_of(other, "ann")))
    wait(20s)
    expect other.send(Server.people.list()).map(it => Text(it.plate.name)) == ["Director", "Bo"]
  })
}

type Meanwhile = nothing | renamed | demoted | disabled | accepted | withdrawn

test "sending an invitation again changes nobody, whatever has happened since it was shown"
    with scenarios, test_tabs {
  play(() => {
    (boss, (other, _)) = (signed_in("admin"), invited("Bo", :director))
    since = checkpoint()
    boss.send(Server.people.invite(plate("Ann"), "ann@example.com", :director))
    (id, code, tab) = (id_of(boss, "ann"), mailed_code("ann", since), boss.open_tab("/people"))
    tab.click("Change ann@example.com")
    tab.set_network(:late_request(5s))
    tab.click("Invite again")

    meanwhile = each(Meanwhile.all)
    match meanwhile {
      :nothing => {}
      :renamed =>
        _ = other.send(Server.people.set_nameplate(id, Edit.of(plate("Ann"), plate("Anne"))))
      :demoted => other.send(Server.people.set_role(id, :officer))
      :disabled => other.send(Server.people.set_left(id, true))
      :accepted => anonymous().send(Server.reset.set_password(code, "a-password"))
      :withdrawn => other.send(Server.people.withdraw(id))
    }

    (before, later) = (other.send(Server.people.list()), checkpoint())
    wait(30s)
    expect other.send(Server.people.list()) == before
    is_mailed = not later.outgoing_calls("MAIL ann@example.com").is_empty()
    expect is_mailed == (meanwhile is :nothing | :renamed | :demoted)
  })
}
