// People as their colleagues see them. Everyone who has a desk is an officer here, whatever their
// role.
import text_search
import server/backend { User }
import ./state { State }

pub data Officer { key id: Text, name: Text, post: Text, has_left: Bool }

pub fn find(db: State, id: Str) -> Officer {
  person = db.people.get(id) else panic("every account has a person, who is never removed")
  Officer { id, name: person.plate.name, post: person.plate.post, has_left: person.has_left }
}

export query all(_: User, db: State) -> List<Officer> { everyone(db) }

// The people to whom the user can send a file, by name.
export query recipients(user: User, db: State) -> List<Officer> {
  everyone(db).filter(officer => officer.id != user.id and not officer.has_left)
}

pub fn everyone(db: State) -> List<Officer> {
  claim every id: Text {
    if db.people.row(id) is some(person) {
      any officer in result { officer.id == id and officer.has_left == person.has_left }
    }
  }

  db.people.all()
    .keys()
    .map(id => find(db, id))
    .sorted_by(officer => text_search.fold(officer.name))
}
