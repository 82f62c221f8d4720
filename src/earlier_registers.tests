// Opens data folders that earlier versions saved. All of their moves were in March 2027.
import test_tabs { css }
import server/scenarios { day, move_clock }
import ./main { play_on }
import ./office { lane_days, signed_in, ways }
import ./roster

with scenarios, test_tabs

fn play_in(folder: [(Str, [u8])], scene: fn()) {
  files = folder.map(((name, bytes)) => (Text("data/{name}"), bytes))
  play_on(files.map(((path, bytes)) => (path[..], bytes[..])), scene)
}

// From the last version that counted closed days, and kept no corrections. Meena opened both files
// on the 1st.
// - 0001 was sent to Asha that day. She received it and sent it to Ravi on the 21st. He received it
//   on the 23rd and sent it back on the 24th, and she received it on the 27th.
// - 0002 was closed on the 4th. Nila reopened it on the 24th and closed it on the 26th, and Meena
//   reopened it on the 31st.
const before_corrections = embed "../test/register_before_corrections/"

test "a register from before corrections were recorded opens, and is recounted" {
  play_in(before_corrections, () => {
    move_clock(day * 26)
    tab = signed_in("meena").open_tab("/files")
    tab.click("Case 2")
    expect lane_days(tab) == ["0 days", "0 days", "1 day", "25 days"]
    expect tab.texts(css(".age .total")) == ["26 days"]
    expect ways(tab) == ["On the way to Asha: 23 days", "On the way to Ravi: 2 days"]

    move_clock(day * 4)
    tab.visit("/")
    expect tab.texts(css(".count strong")) == ["3"] and not tab.is_visible("Over the limit")
    tab.click("Case 7")
    expect lane_days(tab) == ["3 days", "2 days", "0 days"]
    expect tab.texts(css(".age .total")) == ["5 days"]
    expect tab.has_text(css("#days-closed"), "It lay closed for 25 days")
  })
}

// From the last version that had no leave. Its desk limit is 3, and Meena opened each file on the
// 1st.
// - Lake View went to Asha on the 2nd. She handed it to Ravi on the 4th and the 7th, and each time
//   he handed it back the next day.
// - Ring road was sent to Asha on the 8th with a note, and renumbered.
// - Market was closed on the 8th, and reopened on the 10th.
const before_leave = embed "../test/register_before_leave/"

test "a register from before leave was recorded opens with every figure as it was" {
  play_in(before_leave, () => {
    move_clock(day * 12)
    tab = signed_in("admin").open_tab("/overview")
    expect tab.texts(css(".stats dd")) == ["3", "2", "1", "1", "1"]
    expect signed_in("admin").send(Server.roster.list()).is_empty()
    expect tab.count(css("#on-leave")) == 0
    for (subject, lanes, age) in [
      ("Lake View", "1 day, 9 days, 2 days, 0 days", "12 days"),
      ("Ring road", "7 days, 5 days", "12 days"),
      ("Market", "10 days, 0 days", "10 days"),
    ] {
      tab.click(subject)
      expect lane_days(tab).join(", ") == lanes
      expect tab.texts(css(".age .total")) == [Text(age)]
      expect tab.count(css(".on-leave, #absence")) == 0
      tab.back()
    }

    tray = signed_in("asha").open_tab("/")
    expect tray.is_visible("3 visits: 2 + 2 + 5 days") and tray.is_visible("See page 4.")
    expect tray.is_visible("RR/7")
  })
}

test "a file is found by a note that an earlier version saved" {
  play_in(before_leave, () => {
    move_clock(day * 12)
    tab = signed_in("meena").open_tab("/files?search=page")
    expect tab.texts(css(".subject, .found-note > *"))
      == ["Ring road", "See page 4.", "Meena, Mar 8, 2027"]
  })
}
