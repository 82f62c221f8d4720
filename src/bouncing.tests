import test_tabs { css }
import server/scenarios { day, move_clock }
import ./busy_office { busy_office }
import ./main { play }
import ./office { director, hire, meena_asha_and_ravi, subjects }

with scenarios, test_tabs

test "the director sees which files bounce, between whom, and for how long" {
  play(() => {
    tab = busy_office().staff[0].client.open_tab("/")
    tab.click("Bouncing")
    expect tab.texts(css("#ongoing .facts span"))
      == ["TP/2027/0001", "22 of its 28 days at these two desks", "With Asha Verma"]
    expect tab.texts(css("#ongoing .lane > :first-child > span")) == ["Asha Verma", "Ravi Shankar"]
    expect tab.texts(css("#ongoing .lane strong")) == ["13 days", "9 days"]
    expect tab.texts(css("#past .facts span"))
      == ["TP/2027/0002", "16 of its 27 days at these two desks", "With Kavita Rao"]
    expect tab.texts(css(".bounce .badge")) == ["3 round trips", "2 round trips"]
  })
}

test "the most round trips come first, and a closed file isn't listed" {
  play(() => {
    (meena, asha) = (hire("Meena", :clerk), hire("Asha"))
    tab = director().client.open_tab("/bouncing")
    expect tab.is_visible("No file is bouncing just now.")
    for trips in [1, 2, 4, 3] {
      file = meena.open("{trips} trips")
      for _ in 0..trips {
        meena.hand(file, asha)
        asha.hand(file, meena)
      }

      if trips == 4 { meena.close(file) }
    }

    tab.reload()
    expect subjects(tab, "#ongoing") == ["3 trips", "2 trips"]
  })
}

test "only a director sees the bouncing files" {
  play(() => {
    (meena, asha, _) = meena_asha_and_ravi()
    for other in [meena, asha] {
      tab = other.client.open_tab("/")
      expect not tab.is_visible("Bouncing")
      tab.visit("/bouncing")
      expect tab.is_visible("Only a director can see that.")
    }
  })
}

test "of two files with as many round trips, the one with more days comes first" {
  play(() => {
    (meena, asha, ravi) = meena_asha_and_ravi()
    (quick, slow) = (meena.open("Quick"), meena.open("Slow"))
    meena.hand(slow, asha)
    move_clock(day)
    meena.hand(quick, asha)
    for file in [copy quick, copy slow, quick, slow] {
      asha.hand(file, ravi)
      ravi.hand(file, asha)
    }

    expect director().client.open_tab("/bouncing").texts(css(".subject")) == ["Slow", "Quick"]
  })
}
