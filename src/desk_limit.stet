// The number of days that one officer should need with a file, which a director sets.
import calls { Edit }
import server/backend { Tx }
import ./access
import ./state { State }

pub type DeskLimit = state.DeskLimit

pub fn is_over(db: State, days: Int) -> Bool { days > db.desk_limit }

export mutation set(edit db: State, edit tx: Tx, days: Edit<DeskLimit>) -> DeskLimit {
  access.writer(tx).permit(:set_limit)
  db.desk_limit = days.over(db.desk_limit)
  db.desk_limit
}
