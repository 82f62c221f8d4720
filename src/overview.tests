import test_tabs { css }
import server/scenarios
import ./busy_office { busy_office }
import ./main { play }
import ./office { director, meena_asha_and_ravi }

with scenarios, test_tabs

test "the overview adds up each desk, and lists the longest waits" {
  play(() => {
    tab = busy_office().staff[0].client.open_tab("/overview")
    expect tab.texts(css(".stats dd")) == ["9", "3", "2", "1"]
    expect tab.texts(css("tbody .subject"))[..4]
      == ["Asha Verma", "Meena Pillai", "Kavita Rao", "Lalitha Narayanan"]
    expect tab.texts(css("tbody tr:first-child td"))[1..] == ["27", "4", "13", "1"]
    expect tab.texts(css("#longest-on-desks .wait strong"))
      == ["16 days", "13 days", "9 days", "7 days", "4 days"]
    expect tab.texts(css("#longest-in-transit .wait strong")) == ["8 days", "1 day"]
    expect tab.texts(css("#longest-in-transit small"))
      == ["On its way to Asha Verma", "On its way to Imran Qureshi"]

    // 16 of 27
    expect tab.attribute(css("tbody tr:nth-child(2) .track > span"), "style") == "width: 59%;"

    // The last lists every file that's on a desk, with the most days first.
    for (figure, rows) in [("Open files", 9), ("In transit", 2), ("Over the limit", 7)] {
      tab.click(figure)
      expect tab.count(css("tbody .subject")) == rows
      tab.back()
    }

    tab.click("Asha Verma")
    expect tab.texts(css(".count strong")) == ["13", "9", "4", "1"]
  })
}

test "someone who has left is listed only while they have a file, and a closed file isn't counted" {
  play(() => {
    (meena, asha, ravi) = meena_asha_and_ravi()
    meena.close(meena.open("Finished"))
    meena.hand(meena.open("Left"), asha)
    for leaver in [asha, ravi] { leaver.leave() }
    tab = director().client.open_tab("/overview")
    expect tab.texts(css("tbody .subject")) == ["Asha (has left)", "Director", "Meena"]
    expect tab.texts(css(".stats dd")) == ["1", "0", "0", "0"]
    expect tab.is_visible("Every file that was sent has been received.")
  })
}
