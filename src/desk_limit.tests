import test_tabs { BrowserTab, css }
import server/scenarios { day, move_clock }
import ./busy_office { busy_office }
import ./main { play }
import ./office { director, hire, lanes_and_age }

with scenarios, test_tabs

fn late_marks(tabs: [BrowserTab]) -> List<Int> {
  for tab in tabs { tab.reload() }
  tabs.map(tab => tab.count(css(".badge", text: "Late")))
}

test "a file is flagged once its visits add up to more than the limit, which the director sets" {
  play(() => {
    staff = busy_office().staff
    tab = staff[0].client.open_tab("/overview")
    expect tab.texts(css("#over-limit dd")) == ["3"]  // 16, 13 and 9, but not 7
    expect staff[2].client.open_tab("/").texts(css(".count.danger strong")) == ["13", "9"]

    tab.click("Desk limit: 7 days")
    tab.type("Days", "0")
    tab.click("Save")
    expect tab.is_visible("Choose from 1 to 365 days.")
    tab.type("Days", "9")
    tab.click("Save")
    expect tab.texts(css("#over-limit dd")) == ["2"]
    expect tab.texts(css("#longest-on-desks .danger")) == ["16 days", "13 days"]
    expect tab.count(css("#longest-in-transit .danger")) == 0
    expect staff[2].client.open_tab("/").texts(css(".count.danger strong")) == ["13"]
  })
}

test "a file is late once it was sent more than the limit ago, and can still be received" {
  play(() => {
    (meena, asha, boss) = (hire("Meena", :clerk), hire("Asha"), director())
    file = meena.open("Lake View")
    meena.send(file, asha)
    tabs = [
      meena.client.open_tab("/"), asha.client.open_tab("/"),
      boss.client.open_tab("/files/{file}"), boss.client.open_tab("/files"),
      boss.client.open_tab("/overview"),
    ]

    move_clock(day * 7)
    expect late_marks(tabs).all(marks => marks == 0)
    move_clock(day)
    expect late_marks(tabs).all(marks => marks == 1)
    expect lanes_and_age(tabs[2]) == ["0 days", "8 days", "8 days"]
    expect tabs[4].texts(css("#late dd")) == ["1"]
    expect tabs[4].texts(css("tbody tr:has(.danger) .subject")) == ["Asha"]

    _ = boss.client.send(Server.desk_limit.set(Edit.of(7, 8)))
    expect late_marks(tabs).all(marks => marks == 0)
    move_clock(day)
    expect late_marks(tabs).all(marks => marks == 1)
    asha.receive(file)
    expect late_marks(tabs).all(marks => marks == 0)
  })
}

test "nobody else sets the limit" {
  play(() => {
    other = hire("Asha", each(:officer, :clerk))
    expect other.client.send(Server.desk_limit.set(Edit.of(7, 300))) fails e
      and e.message == "Only a director can set the limit."
  })
}
