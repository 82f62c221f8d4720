import test_tabs { css }
import server/scenarios
import ./busy_office { busy_office }
import ./main { play }
import ./office { hire }

with scenarios, test_tabs

test "a file is flagged once its visits add up to more than the limit, which the director sets" {
  play(() => {
    staff = busy_office().staff
    tab = staff[0].client.open_tab("/overview")
    expect tab.texts(css("#over-limit dd")) == ["3"]  // 16, 13 and 9, but not 7
    expect staff[2].client.open_tab("/").texts(css(".count.danger strong")) == ["13", "9"]

    tab.click("Desk limit: 7 days")
    tab.type("Days", "0")
    tab.click("Save")
    expect tab.is_visible("Choose from 1 to 365 days.")
    tab.type("Days", "9")
    tab.click("Save")
    expect tab.texts(css("#over-limit dd")) == ["2"]
    expect tab.texts(css(".wait .danger")) == ["16 days", "13 days"]
    expect staff[2].client.open_tab("/").texts(css(".count.danger strong")) == ["13"]
  })
}

test "nobody else sets the limit" {
  play(() => {
    other = hire("Asha", each(:officer, :clerk))
    expect other.client.send(Server.desk_limit.set(Edit.of(7, 300))) fails e
      and e.message == "Only a director can set the limit."
  })
}
