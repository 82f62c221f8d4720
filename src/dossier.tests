import test_tabs { css }
import server/scenarios { day, move_clock, start, kill }
import ./main { play }
import ./office { director, hire, lane_days, meena_asha_and_ravi, ways }
import ./register

with scenarios, test_tabs

test "a file's screen adds up each officer's visits, and ends in its age" {
  play(() => {
    (meena, asha, ravi) = meena_asha_and_ravi()
    file = meena.open("Lake View")
    move_clock(day)
    meena.send(file, asha)
    move_clock(day * 2)
    asha.receive(file)
    move_clock(day * 5)
    asha.hand(file, ravi)
    move_clock(day * 4)
    ravi.send(file, asha)
    move_clock(day)
    asha.receive(file)
    move_clock(day * 7)

    tab = ravi.client.open_tab("/files/{file}")
    expect tab.texts(css(".whereabouts strong")) == ["With Asha"]
    expect tab.is_visible("Last moved 7 days ago") and tab.is_visible("Opened Mar 1, 2027")
    expect tab.texts(css("li.lane > :first-child > span"))
      == ["Meena", "Asha", "Ravi", "In transit"]
    expect lane_days(tab) == ["1 day", "12 days", "4 days", "3 days"]
    expect tab.is_visible("5 + 7") and tab.is_visible("2 + 0 + 1")
    expect tab.texts(css(".age .total")) == ["20 days"]

    // Asha's visits are days 3 to 8 and 13 to 20, out of 20.
    expect tab.attribute(css("li.lane:nth-child(2) .stay:not(.current)"), "style")
      == "left: 15%; width: 25%;"
    expect tab.attribute(css(".stay.current"), "style") == "left: 65%; width: 35%;"
  })
}

test "the wait for a receipt still shows against its recipient afterward" {
  play(() => {
    (meena, asha, ravi) = meena_asha_and_ravi()
    file = meena.open("Lake View")
    tab = ravi.client.open_tab("/files/{file}")
    expect ways(tab).is_empty()

    meena.send(file, asha)
    move_clock(day * 20)
    asha.receive(file)
    asha.send(file, ravi)
    move_clock(day * 2)
    ravi.receive(file)
    move_clock(day)
    ravi.send(file, asha)
    move_clock(day * 3)
    asha.receive(file)

    tab.reload()
    expect lane_days(tab) == ["0 days", "0 days", "1 day", "25 days"]
    expect tab.texts(css(".age .total")) == ["26 days"]
    expect ways(tab) == ["On the way to Asha: 23 days", "On the way to Ravi: 2 days"]
    expect tab.texts(css(".way .total small"))[0] == "20 + 3"
    expect asha.client.send(Server.register.find("Lake")).map(line => line.flag) == [none]
  })
}

test "a sending counts for no recipient if it's taken back, but does if it's recovered" {
  play(() => {
    ((meena, asha, ravi), nila) = (meena_asha_and_ravi(), hire("Nila", :clerk))
    file = meena.open("Lake View")
    meena.send(file, asha)
    move_clock(day * 10)
    tab = nila.client.open_tab("/files/{file}")
    expect ways(tab) == ["On the way to Asha: 10 days"] and tab.is_visible("Late")

    meena.take_back(file)
    meena.send(file, ravi)
    move_clock(day)
    tab.reload()
    expect lane_days(tab) == ["10 days", "1 day"]
    expect ways(tab) == ["On the way to Ravi: 1 day"] and not tab.is_visible("Late")

    for leaver in [meena, ravi] { leaver.quit() }
    move_clock(day * 3)
    nila.recover(file)
    tab.reload()
    expect lane_days(tab) == ["10 days", "0 days", "4 days"]
    expect ways(tab) == ["On the way to Ravi (has left): 4 days"]
  })
}

test "the days that a file lay closed are nobody's, and aren't drawn" {
  play(() => {
    (meena, nila) = (hire("Meena", :clerk), hire("Nila", :clerk))
    file = meena.open("Lake View")
    move_clock(day * 3)
    meena.close(file)
    move_clock(day * 20)
    tab = nila.client.open_tab("/files/{file}")
    expect tab.count(css("#days-closed")) == 0

    nila.reopen(file)
    move_clock(day * 2)
    tab.reload()
    expect tab.texts(css(".total strong")) == ["3 days", "2 days", "0 days"]
    expect tab.texts(css(".age .total")) == ["5 days"] and tab.is_visible("Opened Mar 1, 2027")
    expect tab.has_text(css("#days-closed"), "It lay closed for 20 days")
    expect tab.attribute(css(".stay:not(.current)"), "style") == "left: 0%; width: 60%;"
    expect tab.attribute(css(".stay.current"), "style") == "left: 60%; width: 40%;"

    nila.close(file)
    move_clock(day * 3)
    tab.reload()
    expect tab.has_text(css("#days-closed"), "It lay closed for 20 days")

    move_clock(day * 2)
    back = meena.sign_in_again("Meena")
    back.reopen(file)
    later = back.client.open_tab("/files/{file}")
    expect later.texts(css(".age .total")) == ["5 days"]
    expect later.has_text(css("#days-closed"), "It lay closed for 25 days")
    later.visit("/")
    expect later.texts(css(".count strong")) == ["3"] and not later.is_visible("Over the limit")
  })
}

test "a file that's reopened on the day that it was closed lay closed for 0 days" {
  play(() => {
    meena = hire("Meena", :clerk)
    file = meena.open("Lake View")
    meena.close(file)
    meena.reopen(file)
    tab = meena.client.open_tab("/files/{file}")
    expect tab.has_text(css("#days-closed"), "It lay closed for 0 days")
  })
}

test "a file's history has every move, newest first" {
  play(() => {
    (meena, asha, ravi) = meena_asha_and_ravi()
    file = meena.open("Lake View")
    meena.send(file, ravi)
    meena.take_back(file)
    meena.hand(file, asha)
    move_clock(day * 3)
    asha.hand(file, meena)
    meena.close(file)
    move_clock(day * 10)

    tab = ravi.client.open_tab("/files/{file}")
    expect tab.is_visible("On Mar 4, 2027, after 3 days") and tab.count(css(".stay.current")) == 0
    expect tab.texts(css(".axis span")) == ["Mar 1, 2027", "Mar 4, 2027"]
    expect tab.texts(css(".event")) == [
      "Meena closed it",
      "Meena received it",
      "Asha sent it to Meena for comments",
      "Asha received it",
      "Meena sent it to Asha for comments",
      "Meena took it back before it was received",
      "Meena sent it to Ravi for comments",
      "Meena opened it",
    ]

    expect tab.texts(css(".history small"))[2..4]
      == ["Mar 4, 2027, 9:00 AM", "Mar 1, 2027, 9:00 AM"]
    tab.visit("/files/no-such-id")
    expect tab.is_visible("There's no such file in the register.")
  })
}

test "a day ends at the office's midnight" {
  play(() => {
    kill()
    start(["TZ=IST-5:30"])
    (meena, _, _) = meena_asha_and_ravi()
    file = meena.open("Lake View")  // at 14:30 there
    move_clock(9h + 20m)
    expect meena.client.send(Server.dossier.get(file)).summary.age == 0
    move_clock(20m)
    expect meena.client.send(Server.dossier.get(file)).summary.age == 1
  })
}

test "a new time zone leaves the dates of earlier moves as they were" {
  play(() => {
    (meena, asha, _) = meena_asha_and_ravi()
    file = meena.open("Lake View")  // at 09:00 UTC, which is 23:00 the day before in Hawaii
    move_clock(day * 3)
    kill()
    start(["TZ=HST10"])
    meena.send(file, asha)
    shown = meena.client.send(Server.dossier.get(file))
    expect shown.history.map(entry => Text("{entry.date}")) == ["2027-03-03", "2027-03-01"]
    expect shown.summary.age == 2
  })
}

test "a move isn't shown with the date of one time zone and the time of another" {
  play(() => {
    (meena, asha, _) = meena_asha_and_ravi()
    file = meena.open("Lake View")
    move_clock(11h)
    meena.send(file, asha)  // at 20:00 UTC, which is 01:30 the next day in India
    kill()
    start(["TZ=IST-5:30"])
    expect meena.client.open_tab("/files/{file}").texts(css(".history small"))
      == ["Mar 1, 2027", "Mar 1, 2027, 2:30 PM"]
  })
}

test "a move isn't shown with a time to come, after the clock has been set back" {
  play(() => {
    (meena, asha, _) = meena_asha_and_ravi()
    move_clock(day * 2)
    file = meena.open("Lake View")
    move_clock(-26h)
    meena.send(file, asha)  // at 07:00 on the 2nd, but counted on the 3rd
    expect meena.client.open_tab("/files/{file}").texts(css(".history small"))
      == ["Mar 3, 2027", "Mar 3, 2027, 9:00 AM"]
  })
}

test "a note is for those who have had the file or are about to, and for the director" {
  play(() => {
    ((meena, asha, ravi), boss) = (meena_asha_and_ravi(), director())
    file = meena.open("Lake View")
    tab = meena.client.open_tab("/")
    tab.click("Send TP/2027/0001")
    tab.type("To", "Asha")
    tab.type("Note", "The access road is too narrow.")
    tab.click("Send file")
    note: List<Text> = ["The access road is too narrow."]
    expect asha.client.open_tab("/").texts(css("#incoming .note")) == note
    for reader in [copy meena, copy asha, boss] {
      expect reader.client.open_tab("/files/{file}").texts(css(".note")) == note
    }

    outsider = ravi.client.open_tab("/files/{file}")
    expect outsider.is_visible("Any notes are shown only to those who have had this file.")
    expect not outsider.received_text().contains("too narrow")

    // It never reached Asha.
    meena.take_back(file)
    expect asha.client.send(Server.dossier.get(file)).history.all(entry => entry.note is none)
  })
}
