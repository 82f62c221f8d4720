// Moving a file with the buttons on its screen.
import test_tabs { BrowserTab, css }
import server/scenarios { becomes_true, day, move_clock, wait }
import ./main { play }
import ./office { director, hire, lane_days, meena_asha_and_ravi, send_by_form }

with scenarios, test_tabs

fn buttons(tab: BrowserTab) -> List<Text> { tab.texts(css(".steps button")) }

test "a file is sent and received, and each person gets only their own buttons" {
  play(() => {
    (meena, asha, _) = meena_asha_and_ravi()
    address = "/files/{meena.open("Lake View")}"
    (sender, recipient) = (meena.client.open_tab(address), asha.client.open_tab(address))
    boss = director().client.open_tab(address)
    expect buttons(sender) == ["Send", "Close"] and buttons(recipient).is_empty()

    send_by_form(sender, "TP/2027/0001", "Asha", "signature")
    expect sender.is_visible("TP/2027/0001 is on its way.") and buttons(sender) == ["Take back"]
    expect sender.is_visible("Meena sent it to Asha for signature")
    expect becomes_true(15s, () => buttons(recipient) == ["Receive"])
    expect buttons(boss).is_empty()

    recipient.click("Receive TP/2027/0001")
    expect recipient.is_visible("With Asha") and buttons(recipient) == ["Send"]
  })
}

test "a file can be sent to any colleague who hasn't left, and to nobody else" {
  play(() => {
    (meena, _, ravi) = meena_asha_and_ravi()
    ravi.quit()
    tab = meena.client.open_tab("/files/{meena.open("Lake View")}")
    tab.click("Send TP/2027/0001")
    tab.click("To")
    expect tab.texts(css("[role=option]")) == ["Asha", "Director"]
    tab.type("To", "Ravi")
    tab.click("Send file")
    expect tab.is_visible("Choose someone from the list.")
  })
}

test "taking back, closing and reopening are confirmed first" {
  play(() => {
    (meena, asha) = (hire("Meena", :clerk), hire("Asha"))
    file = meena.open("Lake View")
    meena.send(file, asha)
    tab = meena.client.open_tab("/files/{file}")
    tab.click("Take back TP/2027/0001")
    tab.click("Cancel")
    expect tab.is_visible("On its way to Asha")

    for (step, place) in [
      ("Take back", "With Meena"), ("Close", "Closed"), ("Reopen", "With Meena"),
    ] {
      tab.click("{step} TP/2027/0001")
      tab.click(css("dialog button", text: step))
      expect tab.texts(css(".whereabouts strong")) == [Text(place)]
    }
  })
}

test "someone who receives a file just after it's taken back is told where it is" {
  play(() => {
    (meena, asha) = (hire("Meena", :clerk), hire("Asha"))
    file = meena.open("Lake View")
    meena.send(file, asha)
    tab = asha.client.open_tab("/files/{file}")
    tab.set_network(:late_request(2s))
    tab.click("Receive TP/2027/0001")
    meena.take_back(file)
    expect becomes_true(10s, () => tab.has_text(css("body"), "This one is with Meena."))
  })
}

test "a file is sent once, whatever the network does" {
  play(() => {
    (meena, _) = (hire("Meena", :clerk), hire("Asha"))
    tab = meena.client.open_tab("/files/{meena.open("Lake View")}")
    tab.click("Send TP/2027/0001")
    tab.type("To", "Asha")
    tab.set_network(each(:lost_request(1), :lost_reply(1), :repeat(5s)))
    tab.click("Send file")
    wait(45s)
    expect tab.texts(css(".event")) == ["Meena sent it to Asha for comments", "Meena opened it"]
    expect not tab.is_visible("Send file")
  })
}

test "a clerk recovers a file from someone who has left, who keeps their days" {
  play(() => {
    (meena, asha) = (hire("Meena", :clerk), hire("Asha"))
    file = meena.open("Lake View")
    meena.hand(file, asha)
    move_clock(day * 3)
    asha.quit()
    tab = meena.client.open_tab("/files/{file}")
    expect tab.is_visible("With Asha (has left)") and buttons(tab) == ["Recover"]
    tab.click("Recover TP/2027/0001")
    tab.click(css("dialog button", text: "Recover"))
    expect tab.is_visible("Meena recovered it from someone who had left")
    expect lane_days(tab) == ["0 days", "3 days", "0 days"]
  })
}
