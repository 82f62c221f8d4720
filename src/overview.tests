import test_tabs { css }
import server/scenarios { day, move_clock }
import ./busy_office { busy_office }
import ./main { play }
import ./office { director, meena_asha_and_ravi, subjects }

with scenarios, test_tabs

test "the overview adds up each desk, and lists the longest waits" {
  play(() => {
    tab = busy_office().staff[0].client.open_tab("/overview")
    expect tab.texts(css(".stats dd")) == ["9", "3", "2", "1", "1"]
    expect subjects(tab, "tbody")[..4]
      == ["Asha Verma", "Meena Pillai", "Kavita Rao", "Lalitha Narayanan"]
    expect tab.texts(css("tbody tr:first-child td"))[1..] == ["27", "4", "13", "1", "1"]
    expect tab.texts(css("#longest-on-desks .wait strong"))
      == ["16 days", "13 days", "9 days", "7 days", "4 days"]
    expect tab.texts(css("#longest-in-transit .wait strong")) == ["8 days", "1 day"]
    expect tab.texts(css("#longest-in-transit small"))
      == ["On its way to Asha Verma", "On its way to Imran Qureshi"]

    // 16 of 27
    expect tab.attribute(css("tbody tr:nth-child(2) .track > span"), "style") == "width: 59%;"

    for (figure, rows) in [("Open files", 9), ("In transit", 2), ("Over the limit", 3)] {
      tab.click(figure)
      expect tab.count(css("tbody .subject")) == rows
      tab.back()
    }

    tab.click("Asha Verma")
    expect tab.texts(css(".count strong")) == ["13", "9", "4", "1"]
  })
}

test "the files that are over the limit, and those that are late, each open the register" {
  play(() => {
    (meena, asha, ravi) = meena_asha_and_ravi()
    meena.hand(meena.open("A"), asha)
    meena.send(meena.open("C"), ravi)
    move_clock(day)
    meena.hand(meena.open("B"), asha)
    meena.send(meena.open("D"), asha)
    move_clock(day * 7)

    tab = director().client.open_tab("/overview")
    expect tab.texts(css("#over-limit dd, #late dd")) == ["1", "1"]
    expect subjects(tab, "#longest-in-transit") == ["C", "D"]
    expect tab.texts(css("#longest-in-transit .wait:has(.badge) .subject")) == ["C"]
    expect tab.texts(css("tbody tr:has(.danger) .subject")) == ["Ravi"]
    for (figure, subject) in [("#over-limit a", "A"), ("#late a", "C")] {
      tab.click(css(figure))
      expect subjects(tab, "tbody") == [Text(subject)]
      tab.back()
    }
  })
}

test "a file is still late when its sender and its recipient have left" {
  play(() => {
    (meena, asha, _) = meena_asha_and_ravi()
    meena.send(meena.open("Lake View"), asha)
    for leaver in [meena, asha] { leaver.quit() }
    move_clock(day * 8)
    tab = director().client.open_tab("/overview")
    expect tab.texts(css("tbody tr:has(.danger) .subject")) == ["Asha (has left)"]
    tab.click(css("#late a"))
    expect tab.texts(css("tbody .badge")) == ["Left in transit", "Late"]
  })
}

test "someone who has left is listed only while they have a file, and a closed file isn't counted" {
  play(() => {
    (meena, asha, ravi) = meena_asha_and_ravi()
    meena.close(meena.open("Finished"))
    meena.hand(meena.open("Left"), asha)
    for leaver in [asha, ravi] { leaver.quit() }
    tab = director().client.open_tab("/overview")
    expect subjects(tab, "tbody") == ["Asha (has left)", "Director", "Meena"]
    expect tab.texts(css(".stats dd")) == ["1", "0", "0", "0", "0"]
    expect tab.is_visible("Every file that was sent has been received.")
  })
}
