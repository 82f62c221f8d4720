import test_tabs { css }
import server/scenarios { becomes_true, day, move_clock, wait }
import ./main { play }
import ./office { director, hire, meena_asha_and_ravi, send_by_form, subjects }

with scenarios, test_tabs

test "a file that's sent away and back returns to the top of the tray" {
  play(() => {
    (meena, asha, ravi) = meena_asha_and_ravi()
    (oldest, steady, bounced) = (meena.open("Oldest"), meena.open("Steady"), meena.open("Bounced"))
    meena.hand(bounced, asha)
    move_clock(day * 6)
    asha.hand(bounced, ravi)
    move_clock(day)
    meena.hand(steady, asha)
    move_clock(day * 2)
    meena.hand(oldest, asha)
    move_clock(day * 2)
    ravi.hand(bounced, asha)
    move_clock(day)

    // By this visit alone, the order would be Steady, Oldest, Bounced.
    tab = asha.client.open_tab("/")
    expect subjects(tab, "#on-desk") == ["Bounced", "Steady", "Oldest"]
    expect tab.texts(css(".count strong")) == ["7", "5", "3"]
    expect tab.texts(css(".visits")) == ["2 visits: 6 + 1 days", "First visit", "First visit"]
    bar = tab.attribute(css(".tray-row:first-child .bar > .current"), "style") else ""
    expect bar.starts_with("width: 7.14")  // 1 day of 14
    expect tab.is_visible("3 files on the desk, for 15 days in all")
    expect tab.is_visible("From Ravi, for comments")
  })
}

test "of two files with the same days, the older comes first" {
  play(() => {
    (meena, asha) = (hire("Meena", :clerk), hire("Asha"))
    older = meena.open("Older")
    move_clock(day)
    meena.hand(meena.open("Newer"), asha)
    meena.hand(older, asha)
    expect subjects(asha.client.open_tab("/"), "#on-desk") == ["Older", "Newer"]
  })
}

test "a file goes from one tray to another, and says how long it has been there before" {
  play(() => {
    (meena, asha) = (hire("Meena", :clerk), hire("Asha"))
    file = meena.open("Lake View")
    meena.hand(file, asha)
    move_clock(day * 4)
    asha.hand(file, meena)
    (sender, recipient) = (meena.client.open_tab("/"), asha.client.open_tab("/"))
    expect recipient.is_visible("There are no files on your desk.")

    send_by_form(sender, "TP/2027/0001", "Asha", "signature")
    expect sender.is_visible("TP/2027/0001 is on its way.")
    expect subjects(sender, "#on-desk").is_empty()
      and sender.has_text(css("#outgoing"), "To Asha, for signature")
    expect becomes_true(15s, () => recipient.is_visible("Already 4 days with you"))
    expect recipient.has_text(css("#incoming"), "From Meena, for signature")

    recipient.click("Receive TP/2027/0001")
    expect recipient.is_visible("TP/2027/0001 is on your desk.")
    expect recipient.texts(css(".visits")) == ["2 visits: 4 + 0 days"]
    expect becomes_true(15s, () => sender.count(css("#outgoing")) == 0)
  })
}

test "a file that's taken back still says who it came from, and a closed one is gone" {
  play(() => {
    (meena, asha, ravi) = meena_asha_and_ravi()
    file = meena.open("Lake View")
    meena.close(meena.open("Finished"))
    meena.hand(file, asha)
    asha.send(file, ravi)
    asha.take_back(file)
    expect asha.client.open_tab("/").is_visible("From Meena, for comments")
    expect subjects(meena.client.open_tab("/"), "#on-desk").is_empty()
  })
}

test "a tray that's left open counts the new day" {
  play(() => {
    meena = hire("Meena", :clerk)
    _ = meena.open("Lake View")
    tab = meena.client.open_tab("/")
    move_clock(day)
    wait(6m)
    expect tab.texts(css(".count strong")) == ["1"]
  })
}

test "only a director sees another's tray, and can't move what's in it" {
  play(() => {
    (meena, asha, ravi) = meena_asha_and_ravi()
    meena.hand(meena.open("Lake View"), asha)
    tab = director().client.open_tab("/desks/{asha.id}")
    expect subjects(tab, "#on-desk") == ["Lake View"] and tab.count(css(".steps button")) == 0
    tab.visit("/desks/nobody")
    expect tab.is_visible("There's no such desk.")
    for other in [meena, ravi] {
      expect other.client.send(Server.trays.get(asha.id)) fails e and e.kind is :forbidden
    }
  })
}

test "of the files in transit, the one that was sent first comes first" {
  play(() => {
    (meena, asha) = (hire("Meena", :clerk), hire("Asha"))
    (later, sooner) = (meena.open("Later"), meena.open("Sooner"))
    meena.send(sooner, asha)
    move_clock(day * 2)
    meena.send(later, asha)
    move_clock(day)
    for (person, list) in [(asha, "#incoming"), (meena, "#outgoing")] {
      tab = person.client.open_tab("/")
      expect subjects(tab, list) == ["Sooner", "Later"]
      expect tab.texts(css("{list} .visits")) == ["Sent 3 days ago", "Sent yesterday"]
    }
  })
}
