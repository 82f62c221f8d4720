// The fields in which someone is chosen. Unless a scene gives someone a post, their name is all of
// their line in the list.
import calls { Edit }
import test_tabs { BrowserTab, css }
import server/scenarios
import ../share/nameplate { Nameplate }
import ./dossier
import ./main { play }
import ./office { Colleague, Planned, leave_planned, meena_asha_and_ravi, plate }
import ./people
import ./roster

with scenarios, test_tabs

test "Enter chooses a recipient, and only the button sends" {
  set_time_limit(2m)
  (count, opener, button) =
    each((3, "Send 3 files", "Send files"), (1, "Send TP/2027/0001", "Send file"))
  play(() => {
    (meena, asha, _) = meena_asha_and_ravi()
    ids = List.filled_by(count, n => meena.open("Case {n}"))
    tab = meena.client.open_tab("/")
    if count > 1 { tab.click("Tick all on your desk") }
    tab.click(opener)
    tab.type("To", "Asha")
    for _ in 0..2 { tab.press("enter") }
    expect meena.sightings(ids).all(it => it.move_count == 1)
    expect tab.value("To") == "Asha" and tab.count(css("[role=option]")) == 0

    tab.type("Note", "See page 4.")
    for _ in 0..2 { tab.press("tab") }
    expect tab.is_focused(button)
    tab.press("enter")
    for id in ids {
      added = meena.client.send(Server.dossier.get(id)).history.reversed()[1..]
      expect added.map(it => (copy it.deed, copy it.note))
        == [(:moved(:sent(asha.id, :comments)), "See page 4.")]
    }
  })
}

fn stand_ins(boss: Colleague) -> List<Text> {
  boss.client.send(Server.roster.list()).map(it => "{it.stand_in.name} for {it.officer.name}")
}

fn change_ashas_leave(tab: BrowserTab) {
  tab.click("Change Asha's leave from Mar 5, 2027")
  tab.click("Change return or stand-in")
}

test "Enter chooses a new stand-in, and only Save makes them so" {
  play(() => {
    boss = leave_planned().boss
    tab = boss.client.open_tab("/leave")
    change_ashas_leave(tab)
    tab.type("Stand-in", "Imran")
    tab.press("enter")
    expect stand_ins(boss) == ["Ravi for Asha"] and tab.value("Stand-in") == "Imran"
    tab.press_in("Save", "enter")
    expect stand_ins(boss) == ["Imran for Asha"]
  })
}

fn fill_in_imrans_leave(tab: BrowserTab) {
  tab.click("Record leave")
  tab.type("Whose leave", "Imran")
  tab.type("First day", "2027-03-20")
  tab.type("Day of return", "2027-03-22")
  tab.type("Stand-in", "Ravi")
}

test "Enter chooses the stand-in for a new leave, and only Record records it" {
  play(() => {
    boss = leave_planned().boss
    tab = boss.client.open_tab("/leave")
    fill_in_imrans_leave(tab)
    tab.press("enter")
    expect stand_ins(boss) == ["Ravi for Asha"] and tab.value("Stand-in") == "Ravi"
    tab.press_in("Record", "enter")
    expect stand_ins(boss) == ["Ravi for Asha", "Ravi for Imran"]
  })
}

fn expect_only_those_who_work_here(tab: BrowserTab, field: Str) {
  tab.type(field, "Rav")
  expect tab.count(css("[role=option]")) == 0
  expect tab.is_visible("Nobody here has that name or post.")
  tab.type(field, "survey")
  expect tab.texts(css("[role=option]")) == ["Imran, Town Surveyor"]
  tab.press("enter")
}

test "every field finds someone by their post, and offers nobody who has left" {
  play(() => {
    Planned { boss, asha, ravi, imran, .. } = leave_planned()
    change = Edit.of(plate("Imran"), Nameplate { name: "Imran", post: "Town Surveyor" })
    _ = boss.client.send(Server.people.set_nameplate(imran.id, change))
    ravi.quit()
    hers = asha.client.open_tab("/")
    hers.click("Send TP/2027/0001")
    expect hers.attribute("To", "placeholder") == "A name or a post"
    expect_only_those_who_work_here(hers, "To")

    tab = boss.client.open_tab("/leave")
    tab.click("Record leave")
    for field in ["Whose leave", "Stand-in"] {
      expect tab.attribute(field, "placeholder") == "A name or a post"
      expect_only_those_who_work_here(tab, field)
    }

    tab.click("Cancel")
    change_ashas_leave(tab)
    expect tab.value("Stand-in") == "Ravi" and tab.attribute("Stand-in", "placeholder") is none
    tab.click("Save")
    expect tab.is_visible("Ravi has left the office.")
    expect_only_those_who_work_here(tab, "Stand-in")
  })
}

// ## Every way of choosing

type Form = sending_one | sending_several | recording | changing

// Opens the form, with all that it needs to be sent.
fn Form.fill_in(self, office: Planned) -> BrowserTab {
  tab = if self is :recording | :changing {
    office.boss.client.open_tab("/leave")
  } else {
    office.asha.client.open_tab("/")
  }

  match self {
    :sending_one => tab.click("Send TP/2027/0001")
    :sending_several => {
      tab.click("Tick all on your desk")
      tab.click("Send 1 file")
    }
    :recording => fill_in_imrans_leave(tab)
    :changing => change_ashas_leave(tab)
  }

  if self is :sending_one | :sending_several { tab.type("To", "Ravi") }
  tab
}

type Gesture =
  | whole_name
  | part_of_name
  | click
  | double_click
  | enter
  | shift_enter
  | down
  | tab_out

type Gestures = List<Gesture> where it.size <= 4

fn Gesture.make(self, tab: BrowserTab, field: Str) {
  if self is :part_of_name | :click | :double_click { tab.type(field, "Mee") }
  match self {
    :whole_name => tab.type(field, "Meena")
    :part_of_name => {}
    :click => tab.click(css("[role=option]"))
    :double_click => tab.double_click(css("[role=option]"))
    :enter => tab.press_in(field, "enter")
    :shift_enter => tab.press_in(field, "shift+enter")
    :down => tab.press_in(field, "down")
    :tab_out => tab.press_in(field, "tab")
  }
}

// This finds the form's fields by itself, so it covers one that's added.
fn expect_only_to_choose(form: Form, gestures: [Gesture]) {
  play(() => {
    office = leave_planned()
    tab = form.fill_in(office)
    fields = tab.texts(css("dialog .person-field > label"))
    expect fields.size == tab.count(css("dialog [role=combobox]"))
    for field in fields {
      was = tab.value(field)
      for gesture in gestures {
        gesture.make(tab, field)
        expect office.boss.look_at(office.file).value.move_count == 3
        expect stand_ins(office.boss) == ["Ravi for Asha"] and tab.count(css("dialog form")) == 1
      }

      tab.type(field, was)  // so that the form is still one that would be accepted
      tab.press("tab")
    }
  })
}

test "no way of choosing a person moves a file or saves a leave" (form: Form, gestures: Gestures) {
  set_time_limit(2m)
  expect_only_to_choose(form, gestures)
}

test "nor does Enter, after each of those ways" {
  set_time_limit(2m)
  expect_only_to_choose(each(Form.all), Gesture.all.flat_map(gesture => [gesture, :enter, :enter]))
}
