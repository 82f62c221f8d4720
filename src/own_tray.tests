// What Ravi has begun on his own files stays as it is, whomever he starts or stops standing in for.
import test_tabs { BrowserTab, css }
import server/scenarios { day, move_clock, wait }
import ./dossier
import ./main { play }
import ./office { Colleague, director, meena_asha_and_ravi }

with scenarios, test_tabs

// Returns his page, and the ids of TP/2027/0001 and TP/2027/0002, which are on his desk.
fn with_two_files(meena: Colleague, ravi: Colleague) -> (BrowserTab, List<Text>) {
  ids: List<Text> = [meena.open("A"), meena.open("B")]
  for id in ids { meena.hand(id, ravi) }
  (ravi.client.open_tab("/"), ids)
}

fn begin_sending(tab: BrowserTab, is_both: Bool) {
  if is_both { tab.click("Tick all on your desk") }
  tab.click(if is_both { "Send 2 files" } else { "Send TP/2027/0001" })
  tab.type("To", "Meena")
  tab.type("Note", "See page 4.")
}

fn expect_form_as_it_was(tab: BrowserTab, is_both: Bool) {
  expect tab.count(css("dialog form")) == 1 and tab.is_focused("Note")
  expect (tab.value("To"), tab.value("Note")) == ("Meena", "See page 4.")
  expect tab.count(css("#on-desk .tick :checked")) == if is_both { 2 } else { 0 }

  // A notice of lost text would quote it.
  expect not tab.screen().contains("See page 4.")
}

test "a form and ticks stay as they are when a leave begins, and when it's canceled or ends" {
  set_time_limit(2m)
  (is_both, is_at_midnight) = (each(false, true), each(false, true))
  play(() => {
    ((meena, asha, ravi), boss) = (meena_asha_and_ravi(), director())
    (tab, ids) = with_two_files(meena, ravi)
    begin_sending(tab, is_both)

    boss.grant_leave(asha, if is_at_midnight { 2 } else { 1 }, 3, ravi)
    if is_at_midnight { move_clock(day) }
    wait(6m)
    expect tab.count(css("[role=tab]")) == 2
    expect_form_as_it_was(tab, is_both)

    if is_at_midnight { move_clock(day) } else { boss.cancel_leave(asha) }
    wait(6m)
    expect tab.count(css("[role=tab]")) == 0
    expect_form_as_it_was(tab, is_both)

    tab.click(if is_both { "Send files" } else { "Send file" })
    expect ids.map(id => copy ravi.client.send(Server.dossier.get(id)).history[0].note)
      == ["See page 4.", if is_both { "See page 4." } else { none }]
  })
}
