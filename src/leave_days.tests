import test_tabs { css }
import server/scenarios { day, move_clock }
import ./main { play }
import ./office { Planned, lane_days, leave_planned, on_leave }

with scenarios, test_tabs

test "nights on leave are still that person's, and count toward the limit" {
  play(() => {
    Planned { boss, asha, ravi, file, .. } = leave_planned()
    (back, nights) = each((15, 10), (9, 4))
    move_clock(day * 8)
    boss.change_leave(asha, back, ravi)
    move_clock(day * 8)
    tab = asha.client.open_tab("/")
    expect tab.texts(css(".count strong")) == ["16"] and tab.is_visible("Over the limit")
    tab.visit("/files/{file}")
    expect lane_days(tab) == ["0 days", "16 days", "0 days"]
    expect on_leave(tab) == ["Asha: {nights} on leave"]
  })
}

test "a leave's first night comes after its first day, and several leaves are added together" {
  play(() => {
    Planned { boss, meena, asha, file, .. } = leave_planned()
    boss.grant_leave(asha, 20, 22, meena)
    tab = meena.client.open_tab("/files/{file}")
    var found = List<Text>()
    for nights in [4, 1, 9, 1, 9] {
      move_clock(day * nights)
      tab.reload()
      found.push(tab.texts(css(".on-leave")).join(""))
    }

    expect found == ["", "1 on leave", "10 on leave", "10 on leave", "12 on leave"]
  })
}

test "the nights of a file that's taken back are on leave if its sender was" {
  play(() => {
    Planned { meena, asha, imran, file, .. } = leave_planned()
    other = meena.open("B")
    meena.send(other, asha)
    asha.send(file, imran)
    move_clock(day * 7)
    meena.take_back(other)
    asha.take_back(file)
    expect on_leave(imran.client.open_tab("/files/{other}")).is_empty()
    expect on_leave(imran.client.open_tab("/files/{file}")) == ["Asha: 3 on leave"]
  })
}
