// The number of days that one officer should need with a file, or to receive one. A director sets
// it.
import calls { Edit }
import server/backend { Tx }
import ./access
import ./journey { Day, Journey }
import ./state { State }

pub type DeskLimit = state.DeskLimit

pub fn is_over(db: State, days: Int) -> Bool { days > db.desk_limit }

pub fn is_late(db: State, journey: Journey, today: Day) -> Bool {
  journey.place() is :in_transit(_, _) and is_over(db, today - journey.latest().day)
}

export mutation set(edit db: State, edit tx: Tx, days: Edit<DeskLimit>) -> DeskLimit {
  access.writer(tx).permit(:set_limit)
  db.desk_limit = days.over(db.desk_limit)
  db.desk_limit
}

// ## For proofs

// This doesn't call `is_late`, so that a mistake there can't change the claims too.
pub spec fn is_overdue(db: State, journey: Journey, today: Day) -> Bool {
  journey.latest().act is :sent(_, _) and today > journey.latest().day + db.desk_limit
}
