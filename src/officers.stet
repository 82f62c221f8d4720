// People as their colleagues see them. Everyone who has a desk is an officer here, whatever their
// role.
import ./state { State }

pub data Officer { key id: Text, name: Text, post: Text, has_left: Bool }

pub fn find(db: State, id: Str) -> Officer {
  person = db.people.get(id) else panic("every account has a person, who is never removed")
  Officer { id, name: person.plate.name, post: person.plate.post, has_left: person.has_left }
}
