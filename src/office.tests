// The people whom the scenes share, and short ways for them to move a file.
import calls { Edit, Seen }
import test_tabs { BrowserTab }
import time
import server/scenarios { TestClient, day, move_clock }
import ../share/cover { Cover }
import ../share/roles
import ./account { signed_in }
import ./dossier
import ./files
import ./moves
import ./moves { Sighting }
import ./people
import ./people { id_of, invited }
import ./roster
import ./roster { Booking, Terms }

pub data Colleague { client: TestClient, id: Text }

pub fn hire(name: Str, role: roles.Role = :officer) -> Colleague {
  (client, id) = invited(name, role)
  Colleague { client, id }
}

pub fn director() -> Colleague {
  client = signed_in("admin")
  Colleague { id: id_of(client, "admin"), client }
}

// Meena is the registry clerk, and Asha and Ravi are officers.
pub fn meena_asha_and_ravi() -> (Colleague, Colleague, Colleague) {
  (hire("Meena", :clerk), hire("Asha"), hire("Ravi"))
}

// Returns the file's id.
pub fn Colleague.open(self, subject: Str) -> Text {
  @client.send(Server.files.open(subject, "", :layout, none))
}

pub fn Colleague.correct(self, file: Str, make_edit: fn(edit Cover)) {
  was = @client.send(Server.dossier.get(file)).summary.cover
  var now = copy was
  make_edit(edit now)
  _ = @client.send(Server.files.correct(file, Edit.of(was, now)))
}

pub fn Colleague.look_at(self, file: Str) -> Seen<Sighting> {
  Seen.of(@client.send(Server.dossier.get(file)).summary.sighting)
}

pub fn Colleague.sightings(self, ids: [Text]) -> List<Sighting> {
  ids.map(id => copy @look_at(id).value)
}

pub fn Colleague.send(self, file: Str, to: Colleague, note: Str = "") {
  @client.send(Server.moves.send(@look_at(file), to.id, :comments, note))
}

pub fn Colleague.receive(self, file: Str) { @client.send(Server.moves.receive(@look_at(file))) }
pub fn Colleague.take_back(self, file: Str) { @client.send(Server.moves.take_back(@look_at(file))) }
pub fn Colleague.close(self, file: Str) { @client.send(Server.moves.close(@look_at(file))) }
pub fn Colleague.reopen(self, file: Str) { @client.send(Server.moves.reopen(@look_at(file))) }
pub fn Colleague.recover(self, file: Str) { @client.send(Server.moves.recover(@look_at(file))) }
pub fn Colleague.take_over(self, file: Str) { @client.send(Server.moves.take_over(@look_at(file))) }

pub fn Colleague.leave(self) { director().client.send(Server.people.set_left(@id, true)) }

// Scenes start on 1 March.
pub fn march(date: Int) -> time.Date { time.Date.of(2027, 3, date) else panic("March has 31 days") }

pub fn Colleague.grant_leave(self, to: Colleague, first: Int, back: Int, stand_in: Colleague) {
  @client.send(Server.roster.record(to.id, march(first), march(back), stand_in.id))
}

pub fn Colleague.booking(self, whose: Colleague) -> Booking {
  everyone = @client.send(Server.roster.list())
  copy (everyone.first_where(it => it.officer.id == whose.id) else panic("they have no leave"))
}

// Changes the earliest that's listed.
pub fn Colleague.change_leave(self, whose: Colleague, back: Int, stand_in: Colleague) {
  booking = @booking(whose)
  was = Terms { back: booking.back, stand_in: booking.stand_in.id }
  change = Edit.of(was, Terms { back: march(back), stand_in: stand_in.id })
  _ = @client.send(Server.roster.change(whose.id, booking.first, change))
}

pub fn Colleague.cancel_leave(self, whose: Colleague) {
  @client.send(Server.roster.cancel(Seen.of(@booking(whose))))
}

// Asha's leave is from 5 March, with her return on the 15th and Ravi standing in. `file` is
// TP/2027/0001, whose subject is "A", and is on her desk.
pub data Planned {
  boss: Colleague,
  meena: Colleague,
  asha: Colleague,
  ravi: Colleague,
  imran: Colleague,
  file: Text,
}

pub fn leave_planned() -> Planned {
  ((meena, asha, ravi), imran, boss) = (meena_asha_and_ravi(), hire("Imran"), director())
  boss.grant_leave(asha, 5, 15, ravi)
  file = meena.open("A")
  meena.hand(file, asha)
  Planned { boss, meena, asha, ravi, imran, file }
}

// A session lasts for 30 days.
pub fn Colleague.sign_in_again(self, name: Str) -> Colleague {
  Colleague { client: signed_in(name), id: @id }
}

// Sends a file, which is received at once.
pub fn Colleague.hand(self, file: Str, to: Colleague) {
  @send(file, to)
  to.receive(file)
}

pub fn send_by_form(tab: BrowserTab, number: Str, to: Str, purpose: Str = "comments") {
  tab.click("Send {number}")
  tab.type("To", to)
  tab.type("Purpose", purpose)
  tab.click("Send file")
}
