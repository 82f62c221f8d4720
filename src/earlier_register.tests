// Opens a data folder that was saved by the last version that counted closed days, and kept no
// corrections. All of its moves were in March 2027, and Meena opened both files on the 1st.
// - 0001 was sent to Asha that day. She received it and sent it to Ravi on the 21st. He received it
//   on the 23rd and sent it back on the 24th, and she received it on the 27th.
// - 0002 was closed on the 4th. Nila reopened it on the 24th and closed it on the 26th, and Meena
//   reopened it on the 31st.
import test_tabs { css }
import server/scenarios { day, move_clock }
import ./account { signed_in }
import ./dossier { ways }
import ./main { play_on }

const data_folder = embed "../test/earlier_register/"

test "a register that an earlier version saved opens, and is recounted" with scenarios, test_tabs {
  files = data_folder.map(((name, bytes)) => (Text("data/{name}"), bytes))
  play_on(files.map(((path, bytes)) => (path[..], bytes[..])), () => {
    move_clock(day * 26)
    tab = signed_in("meena").open_tab("/files")
    tab.click("Case 2")
    expect tab.texts(css("li.lane strong")) == ["0 days", "0 days", "1 day", "25 days"]
    expect tab.texts(css(".age .total")) == ["26 days"]
    expect ways(tab) == ["On the way to Asha: 23 days", "On the way to Ravi: 2 days"]

    move_clock(day * 4)
    tab.visit("/")
    expect tab.texts(css(".count strong")) == ["3"] and not tab.is_visible("Over the limit")
    tab.click("Case 7")
    expect tab.texts(css("li.lane strong")) == ["3 days", "2 days", "0 days"]
    expect tab.texts(css(".age .total")) == ["5 days"]
    expect tab.has_text(css("#days-closed"), "It lay closed for 25 days")
  })
}
