// What Ravi has begun on his own files stays as it is, whomever he starts or stops standing in for.
import calls { Seen }
import test_tabs { BrowserTab, css }
import server/scenarios { day, move_clock, wait }
import ./dossier
import ./main { play }
import ./office { Colleague, director, hire, march, meena_asha_and_ravi }
import ./roster

with scenarios, test_tabs

// Returns his page, and the ids of TP/2027/0001 and TP/2027/0002, which are on his desk.
fn with_two_files(meena: Colleague, ravi: Colleague) -> (BrowserTab, List<Text>) {
  ids: List<Text> = [meena.open("A"), meena.open("B")]
  for id in ids { meena.hand(id, ravi) }
  (ravi.client.open_tab("/"), ids)
}

fn begin_sending(tab: BrowserTab, is_both: Bool) {
  if is_both { tab.click("Tick all on your desk") }
  tab.click(if is_both { "Send 2 files" } else { "Send TP/2027/0001" })
  tab.type("To", "Meena")
  tab.type("Note", "See page 4.")
}

fn expect_form_as_it_was(tab: BrowserTab, is_both: Bool) {
  expect tab.count(css("dialog form")) == 1 and tab.is_focused("Note")
  expect (tab.value("To"), tab.value("Note")) == ("Meena", "See page 4.")
  expect tab.count(css("#on-desk .tick :checked")) == if is_both { 2 } else { 0 }

  // It's only in its field. A notice of lost text would quote it.
  expect tab.screen().split_text("See page 4.").list().size == 2
}

test "a form and ticks stay as they are when a leave begins, and when it's canceled or ends" {
  set_time_limit(2m)
  (is_both, is_at_midnight) = (each(false, true), each(false, true))
  play(() => {
    ((meena, asha, ravi), boss) = (meena_asha_and_ravi(), director())
    (tab, ids) = with_two_files(meena, ravi)
    begin_sending(tab, is_both)

    boss.grant_leave(asha, if is_at_midnight { 2 } else { 1 }, 3, ravi)
    if is_at_midnight { move_clock(day) }
    wait(6m)
    expect tab.count(css("[role=tab]")) == 2
    expect_form_as_it_was(tab, is_both)

    if is_at_midnight { move_clock(day) } else { boss.cancel_leave(asha) }
    wait(6m)
    expect tab.count(css("[role=tab]")) == 0
    expect_form_as_it_was(tab, is_both)

    tab.click(if is_both { "Send files" } else { "Send file" })
    expect ids.map(id => copy ravi.client.send(Server.dossier.get(id)).history[0].note)
      == ["See page 4.", if is_both { "See page 4." } else { none }]
  })
}

// ## Any changes of leave

type Absentee = asha | imran

// Each leave is for one day, which is today or tomorrow.
type Event = grant(Absentee, is_today: Bool) | cancel(Absentee) | night
type Events = List<Event> where it.size <= 3

data Office { boss: Colleague, ravi: Colleague, absentees: List<Colleague>, today: Int = 1 }

fn Office.happen(edit self, event: Event) {
  listed = @boss.client.send(Server.roster.list())
  match event {
    :grant(who, is_today) => {
      (away, first) = (copy @absentees[Int(who)], @today + Int(not is_today))
      if not listed.any(it => it.officer.id == away.id and it.first == march(first)) {
        @boss.grant_leave(away, first, first + 1, @ravi)
      }
    }
    :cancel(who) => for booking in listed {
      if booking.officer.id == @absentees[Int(who)].id and booking.may_cancel {
        @boss.client.send(Server.roster.cancel(Seen.of(booking)))
      }
    }
    :night => {
      move_clock(day)
      @today += 1
    }
  }

  wait(if event is :night { 5m + 15s } else { 15s })
}

// Before he begins, he looks at each tray that he's given, and turns back only if it's still there.
fn expect_to_stay(before: [Event], after: [Event], is_both: Bool) {
  play(() => {
    (meena, asha, ravi) = meena_asha_and_ravi()
    var office = Office { boss: director(), ravi, absentees: [asha, hire("Imran")] }
    tab = with_two_files(meena, ravi).0
    for event in before {
      office.happen(event)
      if event is :grant(_, true) { tab.click(css("[role=tab]:last-of-type")) }
    }

    if not tab.is_visible("On your desk") { tab.click("My own files") }
    begin_sending(tab, is_both)
    for event in after {
      office.happen(event)
      expect_form_as_it_was(tab, is_both)
    }
  })
}

test "they stay as they are through any changes of leave" (
  before: Events,
  after: Events,
  is_both: Bool,
) {
  set_time_limit(2m)
  expect_to_stay(before, after, is_both)
}

test "they stay when he stands in again for someone whose tray he was looking at" {
  again = Event.grant(:asha, true)
  expect_to_stay([:grant(:imran, false), again, each(Event.cancel(:asha), :night)], [again], true)
}
