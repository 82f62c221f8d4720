// A file's journey is every move that it has made. Where it is, and its days on each desk, are
// worked out from those and never saved, so they can't disagree with its history.
import time
import ../share/purpose { Purpose }

// A date in the office's time zone, as a count of days.
pub type Day = time.DayNumber

pub type Act =
  | opened
  | sent(to: Text, purpose: Purpose)
  | received
  | taken_back  // by its sender, before it was received
  | recovered   // by a clerk, from someone who has left
  | closed
  | reopened
  | taken_over(from: Text)  // by the stand-in of its holder or its recipient

// `by` is the id of the person who recorded it. `day` is saved beside `at`, so that changing the
// server's time zone doesn't change the past.
pub data Move { act: Act, by: Text, at: Moment, day: Day }

pub data Journey { moves: List<Move> } where moves.size >= 1 and is_in_order(moves)

fn is_in_order(moves: [Move]) -> Bool {
  every i in 1..moves.size { moves[i - 1].day <= moves[i].day }
}

pub type Place = on_desk(holder: Text) | in_transit(sender: Text, recipient: Text) | closed

// Whom a file that's here is waiting on.
pub fn Place.waiting_on(self) -> Text? {
  match self {
    :on_desk(officer) | :in_transit(_, officer) => officer
    :closed => none
  }
}

pub fn begin(by: Str, at: Moment, day: Day) -> Journey {
  Journey { moves: [Move { act: :opened, by, at, day }] }
}

pub fn Journey.latest(self) -> read Move {
  claim @moves.last() == result

  @moves[@moves.size - 1]
}

pub fn Journey.place(self) -> Place {
  // The rules and the mutations both go by this, so it has claims of its own.
  claim if result is :on_desk(holder) { holder == @latest().by }
  claim if @latest().act is :sent(to, _) {
    result == :in_transit(@latest().by, to)
  } else {
    result is not :in_transit(_, _)
  }

  claim (result is :closed) == (@latest().act is :closed)

  move = @latest()
  match move.act {
    :opened | :received | :taken_back | :recovered | :reopened | :taken_over(_) => :on_desk(move.by)
    :sent(to, _) => :in_transit(move.by, to)
    :closed => :closed
  }
}

// The index of the sending that brought the file to where it is, or that it's out on. There's none
// if it came some other way, such as by being opened there. Taking it over leaves that as it was.
pub fn Journey.last_sending(self) -> Int? {
  var index = @moves.size - 1
  loop {
    match @moves[index].act {
      // The move before is the sending that this undid, so go on from the one before that, which
      // put the file on the sender's desk.
      :taken_back => index -= 2
      // Go on from the move before, which sent the file to the person on leave, or put it on their
      // desk.
      :taken_over(_) => index -= 1
      :sent(_, _) => return index
      // Only a file that's in transit can be received, so the move before is its sending.
      :received => return index - 1
      else => return none
    }
  }
}

// If the server's clock has been set back, the move is dated with the one before it, so that no
// stay has fewer than 0 days.
pub fn Journey.then(self, act: Act, by: Str, at: Moment, today: Day) -> Journey {
  Journey { moves: @moves + [Move { act, by, at, day: max(today, @latest().day) }] }
}
