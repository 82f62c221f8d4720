// Plays generated days in an office, on the server and on a board that's marked up each night, and
// compares what each screen is sent. The board shares no code with the server.
import calls { Edit, Seen }
import time
import extra/data_table { Query }
import server/scenarios { day, kill, move_clock, start }
import ../share/flag { Flag }
import ../share/purpose { Note }
import ./absences
import ./batches
import ./bouncing
import ./desk_limit
import ./dossier
import ./main { play }
import ./moves
import ./office { Colleague, director, hire, march, signed_in }
import ./overview
import ./people
import ./register
import ./roster
import ./roster { Terms }
import ./trays

// It's low, so that a few nights pass it.
const limit = 1

// Meena is the clerk, and only Ravi ever leaves.
type Who = meena | asha | ravi
type Which = first | second
type Attempt = send(Who) | receive | take_back | close | reopen | recover | take_over
type Together = send(Who) | receive | take_over

// A day, counted from today.
type Soon = Int where -1 <= it <= 3
type Gap = Int where 0 <= it <= 1

// Most attempts are refused, so `carry_on` and `bounce` have the right people move a file.
// `go_on_leave` is for whoever a file is waiting on, and `stand_in` has their stand-in take it
// over. `follow_leave` gives someone another leave after one of theirs.
type Event =
  | night
  | attempt(Who, Which, Attempt)
  | carry_on(Which, Who)
  | bounce(Which, Who)
  | correct(Which)
  | attempt_both(Who, Together)
  | record_leave(Who, first: Soon, back: Soon, stand_in: Who)
  | change_leave(Which, back: Soon, stand_in: Who)
  | cancel_leave(Which)
  | follow_leave(Which, days_between: Gap, stand_in: Who)
  | go_on_leave(Which, stand_in: Who)
  | stand_in(Which)
  | ravi_leaves_or_returns
  | restart

type Events = List<Event> where it.size <= 16

// Nights away are kept aside until it's known whose they are. A mark of none is a night in transit,
// and `waits` has the recipient of each of those. `absent` has a name for each of the nights away
// that someone was on leave, and `on_leave` has one for each such night that's known to be theirs.
data Card {
  id: Text,
  desk: Who = :meena,
  bound_for: Who? = none,
  is_closed: Bool = false,
  marks: List<Who?> = [],
  waits: List<Who> = [],
  nights_away: Int = 0,
  absent: List<Who> = [],
  on_leave: List<(Who, Bool)> = [],  // and whether it was on its way
  lay_closed: Int? = none,
  handovers: List<(Who, Who)> = [],
  was_correction: List<Bool> = [false],  // for each thing that has been done to it
  held_by: List<Who> = [:meena],
  sendings: List<(Who, Who, Int)> = [],  // from, to and the day
}

fn Card.is_held(self) -> Bool { @bound_for is none and not @is_closed }
fn Card.days_with(self, who: Who) -> Int { @marks.count(mark => mark == who) }

fn Card.days_on_way_to(self, who: Who) -> Int {
  @waits.count(it => it == who) + if @bound_for == who { @nights_away } else { 0 }
}

fn Card.days_on_leave(self, who: Who, is_on_way: Bool) -> Int {
  @on_leave.count(it => it == (who, is_on_way))
    + if is_on_way and @bound_for == who { @absent.count(it => it == who) } else { 0 }
}

fn Card.waiting_on(self) -> Who? {
  if @is_closed { none } else { @bound_for else @desk }
}

fn Card.age(self) -> Int {
  @marks.size + if @is_closed { 0 } else { @nights_away }
}

fn Card.flag(self) -> Flag? {
  if @bound_for is not none and @nights_away > limit { return :late }
  if @is_held() and @days_with(@desk) > limit { :over_limit } else { none }
}

fn Card.round_trips(self, a: Who, b: Who) -> Int {
  min(@handovers.count(it => it == (a, b)), @handovers.count(it => it == (b, a)))
}

fn Card.allows(self, who: Who, attempt: Attempt, gone: Who?, stand_ins: Map<Who, Who>) -> Bool {
  match attempt {
    :send(to) => @is_held() and who == @desk and to != who and to != gone and not stand_ins.has(to)
    :receive => @bound_for == who
    :take_back => @bound_for is not none and who == @desk
    :close => @is_held() and who == @desk and who == :meena
    :reopen => @is_closed and who == :meena
    :recover => @is_held() and @desk == gone and who == :meena
    :take_over => @waiting_on() is some(away) and stand_ins.get(away) == who
  }
}

fn Card.note(edit self, who: Who, attempt: Attempt, today: Int) {
  arrived_for: Who? = if attempt is :receive | :take_over { @bound_for } else { none }
  if attempt is :reopen {
    @lay_closed = (@lay_closed else 0) + @nights_away
  } else {
    @marks.grow_by(@nights_away, if arrived_for is none { some(@desk) } else { none })
    whose = arrived_for else @desk
    @on_leave.grow_by(@absent.count(it => it == whose), (whose, arrived_for is not none))
  }

  if arrived_for is some(recipient) { @waits.grow_by(@nights_away, recipient) }
  if attempt is :receive { @handovers.push((@desk, who)) }
  if attempt is :send(to) { @sendings.push((who, to, today)) }
  @held_by.push(who)
  @absent.clear()
  @was_correction.push(false)
  @nights_away = 0
  @desk = who
  @bound_for = if attempt is :send(to) { to } else { none }
  @is_closed = attempt is :close
}

// Its days count from the first of the scene.
data Spell { who: Who, first: Int, back: Int, stand_in: Who }

fn date(days: Int) -> time.Date { march(1).plus_days(days) else panic("scenes are short") }

// The note that goes with each sending.
fn memo(to: Who) -> Note { Note("For {to.name}.") }

data Board {
  staff: List<Colleague>,
  boss: Colleague,
  cards: List<Card>,
  gone: Who? = none,
  today: Int = 0,
  spells: List<Spell> = [],
}

// For each person who is on leave today.
fn Board.stand_ins(self) -> Map<Who, Who> {
  Map.of(@spells.filter(it => it.first <= @today < it.back), it => (it.who, it.stand_in))
}

// Returns none for someone who isn't on leave today.
fn Board.back_on(self, who: Who) -> time.Date? {
  var on = @today
  while @spells.any(it => it.who == who and it.first <= on < it.back) { on += 1 }
  if on == @today { none } else { date(on) }
}

fn Board.fits(self, spell: Spell, others: [Spell]) -> Bool {
  if spell.back <= spell.first or spell.who == spell.stand_in { return false }
  if @gone == spell.who or @gone == spell.stand_in { return false }
  for on in @today..spell.back {
    that_day = (others + [spell]).filter(it => it.first <= on < it.back)
    for who in Who.all {
      leaves = that_day.count(it => it.who == who)
      if leaves > 1 or (leaves == 1 and that_day.any(it => it.stand_in == who)) { return false }
    }
  }

  true
}

fn Board.id(self, who: Who) -> Text { @staff[Int(who)].id }

fn Board.record_leave(edit self, spell: Spell) {
  reply = @boss.client.post_call(
    Server.roster.record(@id(spell.who), date(spell.first), date(spell.back), @id(spell.stand_in))
  )

  is_allowed = spell.first >= @today and @fits(spell, @spells)
  expect reply.status() == if is_allowed { 200 } else { 400 }
  if is_allowed { @spells.push(spell) }
}

fn Board.change_leave(edit self, index: Int, back: Int, stand_in: Who) {
  was = copy (@spells.get(index) else return)
  change = Edit.of(
    Terms { back: date(was.back), stand_in: @id(was.stand_in) },
    Terms { back: date(back), stand_in: @id(stand_in) },
  )

  reply = @boss.client.post_call(Server.roster.change(@id(was.who), date(was.first), change))
  spell = Spell { ..was, back, stand_in }
  is_allowed =
    was.back >= @today and back >= @today and @fits(spell, @spells.filter(it => it != was))
  expect reply.status() == if is_allowed { 200 } else { 400 }
  if is_allowed { @spells[index] = spell }
}

fn Board.cancel_leave(edit self, index: Int) {
  spell = copy (@spells.get(index) else return)
  listed = @boss.client.send(Server.roster.list())
  booking = listed.first_where(
    it => it.officer.id == @id(spell.who) and it.first == date(spell.first)
  ) else return
  reply = @boss.client.post_call(Server.roster.cancel(Seen.of(booking)))
  expect reply.status() == if spell.first >= @today { 200 } else { 400 }
  expect booking.may_cancel == (spell.first >= @today)
  if spell.first >= @today { _ = @spells.remove(index) }
}

fn Board.attempt_both(edit self, who: Who, together: Together) {
  (seen, client) = (@boss.sightings(@cards.map(it => copy it.id)), copy @staff[Int(who)].client)
  (reply, attempt) = match together {
    :send(to) =>
      (client.post_call(Server.batches.send(seen, @id(to), :comments, memo(to))), Attempt.send(to))
    :receive => (client.post_call(Server.batches.receive(seen)), Attempt.receive)
    :take_over => (client.post_call(Server.batches.take_over(seen)), Attempt.take_over)
  }

  is_allowed = who != @gone and @cards.all(it => it.allows(who, attempt, @gone, @stand_ins()))
  expect (reply.status() == 200) == is_allowed and reply.status() < 500
  if is_allowed {
    for edit card in @cards { card.note(who, attempt, @today) }
  }
}

fn Board.attempt(edit self, who: Who, which: Which, attempt: Attempt) {
  seen = @boss.look_at(@cards[Int(which)].id)
  client = copy @staff[Int(who)].client
  reply = match attempt {
    :send(to) => client.post_call(Server.moves.send(seen, @staff[Int(to)].id, :comments, memo(to)))
    :receive => client.post_call(Server.moves.receive(seen))
    :take_back => client.post_call(Server.moves.take_back(seen))
    :close => client.post_call(Server.moves.close(seen))
    :reopen => client.post_call(Server.moves.reopen(seen))
    :recover => client.post_call(Server.moves.recover(seen))
    :take_over => client.post_call(Server.moves.take_over(seen))
  }

  is_allowed = who != @gone and @cards[Int(which)].allows(who, attempt, @gone, @stand_ins())
  expect (reply.status() == 200) == is_allowed and reply.status() < 500
  if is_allowed { @cards[Int(which)].note(who, attempt, @today) }
}

// Makes whichever move comes next. `toward` chooses, where there's a choice.
fn Board.carry_on(edit self, which: Which, toward: Who) {
  card = copy @cards[Int(which)]
  (who, attempt): (Who, Attempt) = match card.bound_for {
    some(_) if toward == card.desk => (card.desk, :take_back)
    some(recipient) => (recipient, :receive)
    none if card.is_closed => (:meena, :reopen)
    none if card.desk == @gone => (:meena, :recover)
    none if toward == card.desk => (card.desk, :close)
    none => (card.desk, :send(toward))
  }

  @attempt(who, which, attempt)
}

fn Board.happen(edit self, event: Event) {
  match event {
    :night => {
      move_clock(day)
      absent = @stand_ins().keys()
      @today += 1
      for edit card in @cards {
        if card.is_held() {
          card.marks.push(card.desk)
          if absent.has(card.desk) { card.on_leave.push((card.desk, false)) }
        } else {
          card.nights_away += 1
          card.absent.extend(absent)
        }
      }
    }
    :attempt(who, which, attempt) => @attempt(who, which, attempt)
    :carry_on(which, toward) => @carry_on(which, toward)
    :bounce(which, other) => {
      home = @cards[Int(which)].desk
      for toward in [other, other, home, home] { @carry_on(which, toward) }
    }
    :correct(which) => {
      edit card = @cards[Int(which)]
      @staff[Int(Who.meena)].correct(card.id, cover => {
        cover.applicant = "{card.was_correction.size}"
      })

      card.was_correction.push(true)
    }
    :attempt_both(who, together) => @attempt_both(who, together)
    :record_leave(who, first, back, stand_in) =>
      @record_leave(Spell { who, first: @today + first, back: @today + back, stand_in })
    :change_leave(which, back, stand_in) => @change_leave(Int(which), @today + back, stand_in)
    :cancel_leave(which) => @cancel_leave(Int(which))
    :follow_leave(which, gap, stand_in) => if @spells.reversed().get(Int(which)) is some(it) {
      @record_leave(Spell { who: it.who, first: it.back + gap, back: it.back + gap + 2, stand_in })
    }
    :go_on_leave(which, stand_in) => if @cards[Int(which)].waiting_on() is some(who) {
      @record_leave(Spell { who, first: @today, back: @today + 3, stand_in })
    }
    :stand_in(which) => if @cards[Int(which)].waiting_on() is some(away) {
      @attempt(@stand_ins().get(away) else :asha, which, :take_over)
    }
    :ravi_leaves_or_returns => {
      @gone = if @gone is none { :ravi } else { none }
      @boss.client.send(Server.people.set_left(@staff[Int(Who.ravi)].id, @gone is not none))
      if @gone is none { @staff[Int(Who.ravi)].client = signed_in("ravi") }
      today = @today
      @spells.retain(it => it.who != @gone or it.first < today)
      for edit spell in @spells {
        if spell.who == @gone { spell.back = min(spell.back, today) }
      }
    }
    :restart => {
      kill()
      start([])
    }
  }
}

fn Board.check_file(self, card: Card) {
  shown = @boss.client.send(Server.dossier.get(card.id))
  in_transit = card.marks.count(mark => mark is none)
    + if card.is_closed { 0 } else { card.nights_away }
  expect (shown.summary.age, shown.transit.days) == (card.age(), in_transit)
  expect shown.days_closed == card.lay_closed and shown.summary.is_late == (card.flag() == :late)
  expect shown.history.reversed().map(it => it.deed is :corrected(_, _)) == card.was_correction
  for who in Who.all {
    lanes = shown.desks.filter(it => it.officer.name == who.name)
    expect lanes.sum(it => it.lane.days) == card.days_with(who)
    ways = shown.ways.filter(it => it.officer.name == who.name)
    expect ways.sum(it => it.lane.days) == card.days_on_way_to(who)
    expect shown.on_leave.days_with(@id(who)) == card.days_on_leave(who, false)
    expect shown.on_leave.days_on_way_to(@id(who)) == card.days_on_leave(who, true)
  }

  stand_in: Who? = if card.waiting_on() is some(who) { @stand_ins().get(who) } else { none }
  expect shown.absence?.stand_in.id == stand_in.map(it => @id(it))
  expect shown.absence?.back == if card.waiting_on() is some(who) { @back_on(who) } else { none }

  lines = @boss.client.send(Server.register.find("TP/")).filter(it => it.id == card.id)
  days_there = if card.is_held() { some(card.days_with(card.desk)) } else { none }
  expect lines.map(it => (it.age, it.days_there, it.flag))
    == [(card.age(), days_there, card.flag())]

  trips = [
    card.round_trips(:meena, :asha), card.round_trips(:meena, :ravi),
    card.round_trips(:asha, :ravi),
  ]
  listed = @boss.client.send(Server.bouncing.list()).filter(it => it.file.id == card.id)
  expect listed.map(it => it.round_trips).sorted()
    == trips.filter(it => it >= 2 and not card.is_closed).sorted()
}

fn Board.check_desk(self, who: Who) {
  held = @cards
    .filter(it => it.is_held() and it.desk == who)
    .sorted_by(it => (-it.days_with(who), -it.age()))
  incoming = @cards.filter(it => it.bound_for == who).sorted_by(it => -it.nights_away)
  outgoing = @cards
    .filter(it => it.bound_for is not none and it.desk == who)
    .sorted_by(it => -it.nights_away)
  tray = @boss.client.send(Server.trays.get(@staff[Int(who)].id))
  expect tray.on_desk.map(it => (copy it.file.id, it.days))
    == held.map(it => (copy it.id, it.days_with(who)))
  expect tray.incoming.map(it => copy it.file.id) == incoming.map(it => copy it.id)
  expect tray.outgoing.map(it => copy it.file.id) == outgoing.map(it => copy it.id)
  for other in Who.all {
    if other == @gone { continue }
    theirs = @staff[Int(other)].client.send(Server.trays.stood_in_for())
      .filter(it => it.owner.name == who.name)
    expect theirs.size == Int(@stand_ins().get(who) == other)
    for one in theirs {
      expect (one.on_desk + one.incoming + one.outgoing).map(it => (copy it.file.id, it.days))
        == (held + incoming).map(it => (copy it.id, it.days_with(who)))
    }
  }

  loads = @boss.client.send(Server.overview.get()).desks.filter(it => it.officer.name == who.name)
  is_listed = who != @gone or held.size + incoming.size > 0
  expect loads.size == Int(is_listed)
  expect loads.all(it => it.late == incoming.count(card => card.flag() == :late))
  expect loads.all(
    it => (it.files, it.days, it.to_receive)
      == (held.size, held.sum(card => card.days_with(who)), incoming.size)
  )
}

// Each of these totals opens the register at just the files that it counts.
fn Board.check_flags(self) {
  office = @boss.client.send(Server.overview.get())
  for (flag, total) in [(Flag.late, office.late), (Flag.over_limit, office.over_limit)] {
    flagged = @cards.filter(it => it.flag() == flag).map(it => copy it.id)
    listed = @boss.client.send(Server.register.list(Query { filter: "flag:{flag.name}" }))
    expect total == flagged.size and listed.rows.map(it => copy it.id) == flagged.reversed()
  }
}

fn Board.check_leave(self) {
  listed = @boss.client.send(Server.roster.list())
  expect listed.map(it => (it.first, copy it.officer.name, it.back, copy it.stand_in.name))
    == @spells
      .filter(it => it.back >= @today)
      .map(it => (date(it.first), Text(it.who.name), date(it.back), Text(it.stand_in.name)))
      .sorted()
  absent = @boss.client.send(Server.overview.get()).on_leave
  expect absent.map(it => (copy it.officer.name, copy it.stand_in.name))
    == @stand_ins().map((who, stand_in) => (Text(who.name), Text(stand_in.name))).sorted()
  expect @staff[Int(Who.meena)].client.send(Server.absences.list()) == absent
  for who in Who.all {
    expect absent.first_where(it => it.officer.name == who.name)?.back == @back_on(who)
  }
}

// Whoever holds this file is told when each person on leave is back, if they try to send it.
fn Board.check_refusals(self, card: Card) {
  if not card.is_held() or card.desk == @gone { return }
  for to in Who.all {
    back = @back_on(to) else continue
    if to == card.desk { continue }
    month = ["March", "April"][back.month - 3]
    expect @staff[Int(card.desk)].send(card.id, @staff[Int(to)]) fails e
      and e.message == "{to.name} is on leave, and is back on {back.day} {month} 2027."
  }
}

// A note finds a file for those who have had it, and for the one whom it's on its way to.
fn Board.check_search(self, who: Who) {
  if who == @gone { return }
  expected = @cards.reversed().filter_map(card => {
    if not card.held_by.has(who) and card.bound_for != who { return none }
    (sender, _, sent_on) = try card.sendings.last_where(it => it.1 == :asha)
    (copy card.id, some((Text(sender.name), date(sent_on))))
  })

  found = @staff[Int(who)].client.send(Server.register.find("asha"))
  expect found.map(it => (copy it.id, it.note.map(note => (copy note.sender, note.date))))
    == expected
}

fn compare(events: [Event]) {
  play(() => {
    staff = Who.all.map(who => hire(who.name, if who == :meena { :clerk } else { :officer }))
    cards = Which.all.map(which => Card { id: staff[0].open(which.name) })
    var board = Board { staff, boss: director(), cards }
    _ = board.boss.client.send(Server.desk_limit.set(Edit.of(7, limit)))
    for event in events {
      board.happen(event)
      for card in board.cards { board.check_file(card) }
      for who in Who.all { board.check_desk(who) }
      for who in Who.all { board.check_search(who) }
      board.check_flags()
      board.check_leave()
      board.check_refusals(board.cards[0])
    }
  })
}

test "every screen agrees with a board that's marked up each night" (events: Events)
    with scenarios {
  set_time_limit(2m)
  compare(events)
}

// Generated days are often short, so this one has every kind of move, with a night and two
// corrections after each.
test "the screens agree with the board through every kind of move" with scenarios {
  events: List<Event> = [
    :bounce(:first, :asha), :bounce(:first, :asha),
    :carry_on(:second, :ravi), :carry_on(:second, :meena),   // sent, and taken back
    :carry_on(:second, :meena), :carry_on(:second, :meena),  // closed, and reopened
    :carry_on(:first, :ravi), :carry_on(:first, :ravi), :ravi_leaves_or_returns, :restart,
    :carry_on(:first, :meena), :ravi_leaves_or_returns,  // recovered
    :bounce(:first, :ravi), :bounce(:first, :ravi), :carry_on(:first, :meena),
  ]

  compare(events.flat_map(event => [event, :night, :correct(:first), :correct(:second)]))
}

test "the screens agree with the board through leave, with a night after each event"
    with scenarios {
  events: List<Event> = [
    :record_leave(:asha, 1, 3, :ravi), :cancel_leave(:first),
    :attempt_both(:meena, :send(:asha)), :record_leave(:asha, 0, 3, :ravi),
    :carry_on(:first, :asha),
    // from her desk, and on its way
    :change_leave(:first, 3, :ravi), :attempt_both(:ravi, :take_over),
    :carry_on(:first, :meena), :go_on_leave(:second, :asha), :restart,
    :carry_on(:first, :ravi), :record_leave(:ravi, 2, 3, :meena),  // taken back on leave
    :ravi_leaves_or_returns, :ravi_leaves_or_returns, :go_on_leave(:first, :meena),
    :stand_in(:first),
  ]

  compare(events.flat_map(event => [event, :night]))
}

test "the screens agree with the board when leaves follow each other, in any order" with scenarios {
  compare([
    :carry_on(:second, :asha), :record_leave(:asha, 2, 3, :meena),
    :record_leave(:asha, 0, 1, :ravi), :follow_leave(:second, 0, :ravi),
    :record_leave(:asha, 1, 2, :ravi),  // That fills the gap.
    :follow_leave(:second, 1, :meena), :night, :night, :change_leave(:first, 0, :meena), :night,
    :night, :night, :night,
  ])
}
