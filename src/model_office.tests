// Plays generated days in an office, on the server and on a board that's marked up each night, and
// compares what each screen is sent. The board shares no code with the server.
import calls { Edit, Seen }
import extra/data_table { Query }
import server/scenarios { day, kill, move_clock, start }
import ../share/flag { Flag }
import ./account { signed_in }
import ./bouncing
import ./desk_limit
import ./dossier
import ./main { play }
import ./moves
import ./office { Colleague, director, hire }
import ./overview
import ./people
import ./register
import ./trays

// It's low, so that a few nights pass it.
const limit = 1

// Meena is the clerk, and only Ravi ever leaves.
type Who = meena | asha | ravi
type Which = first | second
type Attempt = send(Who) | receive | take_back | close | reopen | recover

// Most attempts are refused, so `carry_on` and `bounce` have the right people move a file.
type Event =
  | night
  | attempt(Who, Which, Attempt)
  | carry_on(Which, Who)
  | bounce(Which, Who)
  | correct(Which)
  | ravi_leaves_or_returns
  | restart

type Events = List<Event> where it.size <= 16

// Nights away are kept aside until it's known whose they are. A mark of none is a night in transit,
// and `waits` has the recipient of each of those.
data Card {
  id: Text,
  desk: Who = :meena,
  bound_for: Who? = none,
  is_closed: Bool = false,
  marks: List<Who?> = [],
  waits: List<Who> = [],
  nights_away: Int = 0,
  lay_closed: Int? = none,
  handovers: List<(Who, Who)> = [],
  was_correction: List<Bool> = [false],  // for each thing that has been done to it
}

fn Card.is_held(self) -> Bool { @bound_for is none and not @is_closed }
fn Card.days_with(self, who: Who) -> Int { @marks.count(mark => mark == who) }

fn Card.days_on_way_to(self, who: Who) -> Int {
  @waits.count(it => it == who) + if @bound_for == who { @nights_away } else { 0 }
}

fn Card.age(self) -> Int {
  @marks.size + if @is_closed { 0 } else { @nights_away }
}

fn Card.flag(self) -> Flag? {
  if @bound_for is not none and @nights_away > limit { return :late }
  if @is_held() and @days_with(@desk) > limit { :over_limit } else { none }
}

fn Card.round_trips(self, a: Who, b: Who) -> Int {
  min(@handovers.count(it => it == (a, b)), @handovers.count(it => it == (b, a)))
}

fn Card.allows(self, who: Who, attempt: Attempt, gone: Who?) -> Bool {
  match attempt {
    :send(to) => @is_held() and who == @desk and to != who and to != gone
    :receive => @bound_for == who
    :take_back => @bound_for is not none and who == @desk
    :close => @is_held() and who == @desk and who == :meena
    :reopen => @is_closed and who == :meena
    :recover => @is_held() and @desk == gone and who == :meena
  }
}

fn Card.note(edit self, who: Who, attempt: Attempt) {
  if attempt is :reopen {
    @lay_closed = (@lay_closed else 0) + @nights_away
  } else {
    @marks.grow_by(@nights_away, if attempt is :receive { none } else { some(@desk) })
  }

  if attempt is :receive {
    @handovers.push((@desk, who))
    @waits.grow_by(@nights_away, who)
  }

  @was_correction.push(false)
  @nights_away = 0
  @desk = who
  @bound_for = if attempt is :send(to) { to } else { none }
  @is_closed = attempt is :close
}

data Board { staff: List<Colleague>, boss: Colleague, cards: List<Card>, gone: Who? = none }

fn Board.attempt(edit self, who: Who, which: Which, attempt: Attempt) {
  seen = @boss.look_at(@cards[Int(which)].id)
  client = copy @staff[Int(who)].client
  reply = match attempt {
    :send(to) => client.post_call(Server.moves.send(seen, @staff[Int(to)].id, :comments))
    :receive => client.post_call(Server.moves.receive(seen))
    :take_back => client.post_call(Server.moves.take_back(seen))
    :close => client.post_call(Server.moves.close(seen))
    :reopen => client.post_call(Server.moves.reopen(seen))
    :recover => client.post_call(Server.moves.recover(seen))
  }

  is_allowed = who != @gone and @cards[Int(which)].allows(who, attempt, @gone)
  expect (reply.status() == 200) == is_allowed and reply.status() < 500
  if is_allowed { @cards[Int(which)].note(who, attempt) }
}

// Makes whichever move comes next. `toward` chooses, where there's a choice.
fn Board.carry_on(edit self, which: Which, toward: Who) {
  card = copy @cards[Int(which)]
  (who, attempt): (Who, Attempt) = match card.bound_for {
    some(_) if toward == card.desk => (card.desk, :take_back)
    some(recipient) => (recipient, :receive)
    none if card.is_closed => (:meena, :reopen)
    none if card.desk == @gone => (:meena, :recover)
    none if toward == card.desk => (card.desk, :close)
    none => (card.desk, :send(toward))
  }

  @attempt(who, which, attempt)
}

fn Board.happen(edit self, event: Event) {
  match event {
    :night => {
      move_clock(day)
      for edit card in @cards {
        if card.is_held() { card.marks.push(card.desk) } else { card.nights_away += 1 }
      }
    }
    :attempt(who, which, attempt) => @attempt(who, which, attempt)
    :carry_on(which, toward) => @carry_on(which, toward)
    :bounce(which, other) => {
      home = @cards[Int(which)].desk
      for toward in [other, other, home, home] { @carry_on(which, toward) }
    }
    :correct(which) => {
      edit card = @cards[Int(which)]
      @staff[Int(Who.meena)].correct(card.id, cover => {
        cover.applicant = "{card.was_correction.size}"
      })

      card.was_correction.push(true)
    }
    :ravi_leaves_or_returns => {
      @gone = if @gone is none { :ravi } else { none }
      @boss.client.send(Server.people.set_left(@staff[Int(Who.ravi)].id, @gone is not none))
      if @gone is none { @staff[Int(Who.ravi)].client = signed_in("ravi") }
    }
    :restart => {
      kill()
      start([])
    }
  }
}

fn Board.check_file(self, card: Card) {
  shown = @boss.client.send(Server.dossier.get(card.id))
  in_transit = card.marks.count(mark => mark is none)
    + if card.is_closed { 0 } else { card.nights_away }
  expect (shown.summary.age, shown.transit.days) == (card.age(), in_transit)
  expect shown.days_closed == card.lay_closed and shown.summary.is_late == (card.flag() == :late)
  expect shown.history.reversed().map(it => it.deed is :corrected(_, _)) == card.was_correction
  for who in Who.all {
    lanes = shown.desks.filter(it => it.officer.name == who.name)
    expect lanes.sum(it => it.lane.days) == card.days_with(who)
    ways = shown.ways.filter(it => it.officer.name == who.name)
    expect ways.sum(it => it.lane.days) == card.days_on_way_to(who)
  }

  lines = @boss.client.send(Server.register.find("TP/")).filter(it => it.id == card.id)
  days_there = if card.is_held() { some(card.days_with(card.desk)) } else { none }
  expect lines.map(it => (it.age, it.days_there, it.flag))
    == [(card.age(), days_there, card.flag())]

  trips = [
    card.round_trips(:meena, :asha), card.round_trips(:meena, :ravi),
    card.round_trips(:asha, :ravi),
  ]
  listed = @boss.client.send(Server.bouncing.list()).filter(it => it.file.id == card.id)
  expect listed.map(it => it.round_trips).sorted()
    == trips.filter(it => it >= 2 and not card.is_closed).sorted()
}

fn Board.check_desk(self, who: Who) {
  held = @cards
    .filter(it => it.is_held() and it.desk == who)
    .sorted_by(it => (-it.days_with(who), -it.age()))
  incoming = @cards.filter(it => it.bound_for == who).sorted_by(it => -it.nights_away)
  outgoing = @cards
    .filter(it => it.bound_for is not none and it.desk == who)
    .sorted_by(it => -it.nights_away)
  tray = @boss.client.send(Server.trays.get(@staff[Int(who)].id))
  expect tray.on_desk.map(it => (copy it.file.id, it.days))
    == held.map(it => (copy it.id, it.days_with(who)))
  expect tray.incoming.map(it => copy it.file.id) == incoming.map(it => copy it.id)
  expect tray.outgoing.map(it => copy it.file.id) == outgoing.map(it => copy it.id)

  loads = @boss.client.send(Server.overview.get()).desks.filter(it => it.officer.name == who.name)
  is_listed = who != @gone or held.size + incoming.size > 0
  expect loads.size == Int(is_listed)
  expect loads.all(it => it.late == incoming.count(card => card.flag() == :late))
  expect loads.all(
    it => (it.files, it.days, it.to_receive)
      == (held.size, held.sum(card => card.days_with(who)), incoming.size)
  )
}

// Each of these totals opens the register at just the files that it counts.
fn Board.check_flags(self) {
  office = @boss.client.send(Server.overview.get())
  for (flag, total) in [(Flag.late, office.late), (Flag.over_limit, office.over_limit)] {
    flagged = @cards.filter(it => it.flag() == flag).map(it => copy it.id)
    listed = @boss.client.send(Server.register.list(Query { filter: "flag:{flag.name}" }))
    expect total == flagged.size and listed.rows.map(it => copy it.id) == flagged.reversed()
  }
}

fn compare(events: [Event]) {
  play(() => {
    staff = Who.all.map(who => hire(who.name, if who == :meena { :clerk } else { :officer }))
    cards = Which.all.map(which => Card { id: staff[0].open(which.name) })
    var board = Board { staff, boss: director(), cards }
    _ = board.boss.client.send(Server.desk_limit.set(Edit.of(7, limit)))
    for event in events {
      board.happen(event)
      for card in board.cards { board.check_file(card) }
      for who in Who.all { board.check_desk(who) }
      board.check_flags()
    }
  })
}

test "every screen agrees with a board that's marked up each night" (events: Events)
    with scenarios {
  set_time_limit(2m)
  compare(events)
}

// Generated days are often short, so this one has every kind of move, with a night and two
// corrections after each.
test "the screens agree with the board through every kind of move" with scenarios {
  events: List<Event> = [
    :bounce(:first, :asha), :bounce(:first, :asha),
    :carry_on(:second, :ravi), :carry_on(:second, :meena),   // sent, and taken back
    :carry_on(:second, :meena), :carry_on(:second, :meena),  // closed, and reopened
    :carry_on(:first, :ravi), :carry_on(:first, :ravi), :ravi_leaves_or_returns, :restart,
    :carry_on(:first, :meena), :ravi_leaves_or_returns,  // recovered
    :bounce(:first, :ravi), :bounce(:first, :ravi), :carry_on(:first, :meena),
  ]

  compare(events.flat_map(event => [event, :night, :correct(:first), :correct(:second)]))
}
