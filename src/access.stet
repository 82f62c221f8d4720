// Who may see and do what. Queries and mutations ask these functions, and don't test the user
// themselves.
import calls
import server/backend { User }
import ../share/roles { Role }

pub table Duty  | role: Role | refusal: Str {
  keep_register | :clerk     | "Only a registry clerk can do that."
  oversee       | :director  | "Only a director can see that."
}

pub fn has_duty(user: User, duty: Duty) -> Bool { user.role == duty.role.rank }

pub fn permit(user: User, duty: Duty) {
  if not has_duty(user, duty) { fail calls.forbidden(duty.refusal) }
}
