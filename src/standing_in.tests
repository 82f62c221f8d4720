// Taking over the files of someone on leave. In each scene, that's Asha from 5 to 15 March.
import tasks
import test_tabs { BrowserTab, css }
import server/scenarios { day, kill, move_clock, start, wait }
import ./bouncing
import ./main { play }
import ./people
import ./trays
import ./moves
import ./office {
  Noted, Planned, director, hire, lanes_and_age, leave_planned, march, notes_written, on_leave,
  subjects, until_just_before_midnight, ways,
}

with scenarios, test_tabs

const refusal = "Only today's stand-in for someone on leave can take a file over from them."

test "only the stand-in takes a file over, and only once the leave has begun" {
  play(() => {
    Planned { boss, meena, asha, ravi, imran, file } = leave_planned()
    move_clock(day * 3 + until_just_before_midnight)
    expect ravi.take_over(file) fails e and e.message == "{refusal} This one is with Asha."
    move_clock(3m)
    expect ravi.send(file, imran) fails e and e.kind is :forbidden
    for other in [copy imran, meena, copy boss] {
      expect other.take_over(file) fails e and e.kind is :forbidden
    }

    move_clock(day * 3)
    tab = ravi.client.open_tab("/files/{file}")
    expect tab.texts(css(".steps button")) == ["Take over"]
    tab.click("Take over TP/2027/0001")
    expect tab.is_visible("With Ravi") and tab.texts(css(".steps button")) == ["Send"]

    move_clock(day * 2)
    tab.reload()
    expect lanes_and_age(tab) == ["0 days", "7 days", "2 days", "0 days", "9 days"]
    expect on_leave(tab) == ["Asha: 3 on leave"]
    expect tab.texts(css(".event"))[0] == "Ravi took it over from Asha"
    expect tab.texts(css(".history small"))[0].starts_with("Mar 8, 2027")

    kill()
    start([])
    after = imran.client.open_tab("/files/{file}")
    expect lanes_and_age(after) == lanes_and_age(tab) and on_leave(after) == ["Asha: 3 on leave"]
    booking = boss.booking(asha)
    expect (booking.first, booking.back, booking.stand_in.name) == (march(5), march(15), "Ravi")
  })
}

test "a file that's taken over on its way keeps its days in transit, and shows its note" {
  play(() => {
    Planned { meena, asha, ravi, .. } = leave_planned()
    file = meena.open("B")
    move_clock(day * 2)
    meena.send(file, asha, "See page 4.")
    move_clock(day * 8)
    tab = ravi.client.open_tab("/files/{file}")
    expect tab.is_visible("Late") and not tab.is_visible("See page 4.")
    expect ravi.receive(file) fails e and e.kind is :forbidden

    tab.click("Take over TP/2027/0002")
    expect tab.is_visible("See page 4.") and not tab.is_visible("Late")
    expect lanes_and_age(tab) == ["2 days", "0 days", "8 days", "10 days"]
    expect ways(tab) == ["On the way to Asha: 8 days"]
    expect on_leave(tab) == ["On the way to Asha: 6 on leave"]
    expect meena.take_back(file) fails e and e.message.ends_with("is with Ravi.")
    expect asha.receive(file) fails e and e.message.ends_with("is with Ravi.")
    tab.visit("/")
    expect tab.is_visible("From Meena to Asha, for comments") and tab.is_visible("See page 4.")
  })
}

test "a stand-in who sent the file gains its days in transit only by taking it back" {
  play(() => {
    Planned { meena, asha, ravi, .. } = leave_planned()
    file = meena.open("B")
    meena.hand(file, ravi)
    move_clock(day * 2)
    ravi.send(file, asha)
    move_clock(day * 5)
    is_taken_over = each(true, false)
    if is_taken_over { ravi.take_over(file) } else { ravi.take_back(file) }

    tab = ravi.client.open_tab("/files/{file}")
    if is_taken_over {
      expect lanes_and_age(tab) == ["0 days", "2 days", "5 days", "7 days"]
      expect ways(tab) == ["On the way to Ravi: 0 days", "On the way to Asha: 5 days"]
      expect on_leave(tab) == ["On the way to Asha: 3 on leave"]
    } else {
      expect lanes_and_age(tab) == ["0 days", "7 days", "0 days", "7 days"]
      expect ways(tab) == ["On the way to Ravi: 0 days"] and on_leave(tab).is_empty()
    }
  })
}

test "a file that someone on leave has sent can't be taken over" {
  play(() => {
    Planned { asha, ravi, imran, file, .. } = leave_planned()
    move_clock(day * 4)
    asha.send(file, imran)
    expect ravi.take_over(file) fails e and e.message.ends_with("is on its way to Imran.")
  })
}

test "nothing can be taken over on the day of return, even from the day before's screen" {
  play(() => {
    Planned { ravi, file, .. } = leave_planned()
    move_clock(day * 13 + until_just_before_midnight)
    tab = ravi.client.open_tab("/files/{file}")
    move_clock(3m)
    tab.click("Take over TP/2027/0001")
    expect tab.has_text(css("body"), refusal) and tab.is_visible("With Asha")
  })
}

test "standing in for a clerk or a director gives no other right" {
  play(() => {
    Planned { boss, meena, ravi, imran, .. } = leave_planned()
    file = meena.open("B")
    for away in [copy meena, copy boss] { boss.grant_leave(away, 5, 15, ravi) }
    move_clock(day * 4)
    ravi.take_over(file)
    expect ravi.close(file) fails e and e.kind is :forbidden
    expect ravi.open("C") fails e and e.kind is :forbidden
    expect ravi.grant_leave(imran, 20, 22, meena) fails e and e.kind is :forbidden
    expect ravi.client.send(Server.bouncing.list()) fails e and e.kind is :forbidden
  })
}

test "a file stays with the stand-in afterward, and taking it over is no part of a round trip" {
  play(() => {
    Planned { boss, asha, ravi, file, .. } = leave_planned()
    asha.hand(file, ravi)
    ravi.hand(file, asha)
    move_clock(day * 4)
    ravi.take_over(file)
    move_clock(day * 10)
    ravi.hand(file, asha)
    expect boss.client.send(Server.bouncing.list()).is_empty()
    move_clock(day * 2)
    tab = asha.client.open_tab("/files/{file}")
    expect lanes_and_age(tab) == ["0 days", "6 days", "10 days", "0 days", "16 days"]
    expect on_leave(tab).is_empty()
  })
}

test "a file can be recovered when its holder has left, and not when their stand-in has" {
  play(() => {
    Planned { boss, meena, asha, ravi, imran, file } = leave_planned()
    move_clock(day * 6)
    ravi.quit()
    expect meena.recover(file) fails e and e.kind is :forbidden
    boss.change_leave(asha, 15, imran)
    expect imran.client.open_tab("/").is_visible("Standing in for Asha (1)")
    move_clock(day * 2)
    asha.quit()
    expect imran.take_over(file) fails e and e.kind is :forbidden
    meena.recover(file)

    move_clock(day)
    boss.client.send(Server.people.set_left(asha.id, false))
    meena.send(file, asha)
    move_clock(day)
    tab = meena.client.open_tab("/files/{file}")
    expect lanes_and_age(tab) == ["1 day", "8 days", "1 day", "10 days"]
    expect on_leave(tab) == ["Asha: 4 on leave"]
  })
}

test "if a file is taken over, received and taken back at once, just one of them has it" {
  play(() => {
    Planned { meena, asha, ravi, .. } = leave_planned()
    file = meena.open("B")
    meena.send(file, asha)
    move_clock(day * 4)
    seen = meena.look_at(file)
    simulate(only: [], () => {
      replies = tasks.map_index(3, i => match i {
        0 => ravi.client.post_call(Server.moves.take_over(seen))
        1 => asha.client.post_call(Server.moves.receive(seen))
        else => meena.client.post_call(Server.moves.take_back(seen))
      })

      // If Asha gets it, Ravi may still take it over, but his screen is out of date.
      expect replies.map(reply => reply.status()) is [200, 403, 403]
        | [400, 200, 403]
        | [403, 403, 200]
      expect meena.look_at(file).value.move_count == 3
    })
  })
}

// ## What the stand-in sees

test "the stand-in sees that desk from the first midnight of the leave to its last" {
  play(() => {
    Planned { asha, ravi, imran, .. } = leave_planned()
    move_clock(day * 3 + until_just_before_midnight)
    tab = ravi.client.open_tab("/")
    expect tab.count(css("[role=tab]")) == 0

    move_clock(3m)
    tab.reload()
    expect tab.is_visible("There are no files on your desk.")
    tab.click("Standing in for Asha (1)")
    expect tab.is_visible("On Asha's desk") and subjects(tab, "#on-desk") == ["A"]
    expect tab.texts(css(".count strong")) == ["4"]
    expect imran.client.send(Server.trays.stood_in_for()).is_empty()
    expect ravi.client.send(Server.trays.get(asha.id)) fails e and e.kind is :forbidden

    move_clock(day * 10)
    wait(6m)
    expect tab.count(css("[role=tab]")) == 0 and tab.is_visible("There are no files on your desk.")
  })
}

test "that desk has its owner's days and order, and only the notes that the stand-in could read" {
  play(() => {
    Planned { boss, meena, asha, ravi, imran, .. } = leave_planned()
    (known, coming, sent) = (meena.open("Known"), meena.open("Coming"), meena.open("Sent"))
    (unknown, own) = (meena.open("Unknown"), meena.open("Own"))
    for file in [copy known, own] { meena.hand(file, ravi) }
    meena.hand(sent, asha)
    asha.send(sent, imran)
    move_clock(day)
    meena.send(unknown, asha, "For Asha alone.")
    asha.receive(unknown)
    move_clock(day * 2)
    ravi.send(known, asha, "My opinion.")
    asha.receive(known)
    meena.send(coming, asha, "See page 4.")
    boss.grant_leave(imran, 5, 15, ravi)
    move_clock(day * 8)

    tab = ravi.client.open_tab("/")
    expect tab.texts(css("[role=tab]"))
      == ["My own files", "Standing in for Asha (4)", "Standing in for Imran (1)"]
    expect subjects(tab, "main") == ["Own"]
    tab.click("Standing in for Asha (4)")
    expect subjects(tab, "#on-desk") == ["A", "Unknown", "Known"]
    expect tab.texts(css(".count strong")) == ["11", "10", "8"]
    expect subjects(tab, "#incoming") == ["Coming"] and tab.has_text(css("#incoming"), "Late")
    expect tab.count(css("#outgoing")) == 0 and tab.texts(css(".note")) == ["My opinion."]

    tab.click("Take over TP/2027/0003")
    tab.click("My own files")
    expect subjects(tab, "main") == ["Own", "Coming"] and tab.is_visible("See page 4.")
  })
}

// ## On a phone

// Ravi sent the file to Asha on 4 March, before her leave, and it's now the 13th.
fn own_sending_on_a_phone() -> BrowserTab {
  Noted { asha, ravi, file_b, .. } = notes_written()
  ravi.send(file_b, asha)
  director().grant_leave(asha, 5, 20, ravi)
  move_clock(day * 9)
  tab = ravi.client.open_tab("/")
  tab.resize(360, 700)
  tab
}

test "a stand-in's two buttons don't cover how long ago they sent the file" {
  play(() => {
    tab = own_sending_on_a_phone()
    tab.click(each("My own files", "Standing in for Asha (1)"))
    expect tab.texts(css(".visits > span, .steps button"))
      == ["Sent 9 days ago Late", "Take back", "Take over"]
    expect not tab.overflows_horizontally(css("html, .tray-row, .visits, .steps, .steps button"))
    boxes = tab.bounding_boxes(css(".tick, .about, .visits > span, .steps button"))
    for i, box in boxes {
      expect 0.0 <= box.x and box.x + box.width <= 360.0
      expect boxes[..i].all(other => not other.overlaps(box))
    }
  })
}

// A test can't see the dots, but one that ended a line would make its detail wider.
test "where a row's details wrap, no dot takes up room at either end of a line" {
  play(() => {
    tab = own_sending_on_a_phone()
    tab.click("Standing in for Asha (1)")
    [number, sender] = tab.bounding_boxes(css(".facts > span")) else panic("it has two details")
    expect sender.y > number.y and sender.x == number.x

    clerk = hire("Tom", :clerk)
    _ = clerk.open("New")  // Its number is as wide, and is its only detail.
    alone = clerk.client.open_tab("/").bounding_box(css(".facts > span"))
    expect (number.width - alone.width).abs() < 1.0
  })
}
