// The helpers that scenes share. One that only a single file needs stays in that file.
import calls { Edit, Seen }
import csv
import test_tabs { BrowserTab, css }
import time
import extra/data_table { Query }
import server/scenarios { Checkpoint, TestClient, anonymous, as_user, becomes_true, checkpoint }
import server/scenarios { day, last_as_reply, move_clock }
import ../share/cover { Cover }
import ../share/nameplate { Nameplate }
import ../share/roles { Role }
import ./account
import ./batches
import ./dossier
import ./files
import ./moves
import ./moves { Sighting }
import ./people
import ./register
import ./register_line { Line }
import ./reset
import ./roster
import ./roster { Booking, Terms }

// ## Accounts

// Returns the code in the newest mail to them, which starts with that or with a link that ends in
// it.
pub fn mailed_code(name: Str, since: Checkpoint) -> Text {
  to_them: Text = "MAIL {name.lower_ascii()}@example.com"
  expect becomes_true(20s, () => not since.outgoing_calls(to_them).is_empty())
  line = copy last_as_reply(since.outgoing_calls(to_them)).body.lines()[0]
  Text(line.cut('#').1 else line)
}

// The settings in `play` add a director, who is `signed_in("admin")`.
pub fn signed_in(name: Str) -> TestClient {
  signing_in = Server.account.sign_in("{name.lower_ascii()}@example.com", "a-password")
  as_user(name).with_login(anonymous().post_call(signing_in))
}

// Returns someone whom the director has invited, and their account's id.
pub fn invited(name: Str, role: Role = :officer) -> (TestClient, Text) {
  (admin, since) = (signed_in("admin"), checkpoint())
  admin.send(Server.people.invite(plate(name), "{name.lower_ascii()}@example.com", role))
  anonymous().send(Server.reset.set_password(mailed_code(name, since), "a-password"))
  (signed_in(name), id_of(admin, name))
}

pub fn plate(name: Str) -> Nameplate { Nameplate { name, post: "" } }

pub fn id_of(staff: TestClient, name: Str) -> Text {
  everyone = staff.send(Server.people.list())
  copy (everyone.first_where(it => it.email == "{name.lower_ascii()}@example.com")
    else panic("not listed")).id
}

// ## Colleagues

pub data Colleague { client: TestClient, id: Text }

pub fn hire(name: Str, role: Role = :officer) -> Colleague {
  (client, id) = invited(name, role)
  Colleague { client, id }
}

pub fn director() -> Colleague {
  client = signed_in("admin")
  Colleague { id: id_of(client, "admin"), client }
}

// Meena is the registry clerk, and Asha and Ravi are officers.
pub fn meena_asha_and_ravi() -> (Colleague, Colleague, Colleague) {
  (hire("Meena", :clerk), hire("Asha"), hire("Ravi"))
}

// A session lasts for 30 days.
pub fn Colleague.sign_in_again(self, name: Str) -> Colleague {
  Colleague { client: signed_in(name), id: @id }
}

// The director marks them as having left the office.
pub fn Colleague.quit(self) { director().client.send(Server.people.set_left(@id, true)) }

// ## Files

// Returns the file's id.
pub fn Colleague.open(self, subject: Str) -> Text {
  @client.send(Server.files.open(subject, "", :layout, none))
}

pub fn Colleague.correct(self, file: Str, make_edit: fn(edit Cover)) {
  was = @client.send(Server.dossier.get(file)).summary.cover
  var now = copy was
  make_edit(edit now)
  _ = @client.send(Server.files.correct(file, Edit.of(was, now)))
}

pub fn Colleague.look_at(self, file: Str) -> Seen<Sighting> {
  Seen.of(@client.send(Server.dossier.get(file)).summary.sighting)
}

pub fn Colleague.sightings(self, ids: [Text]) -> List<Sighting> {
  ids.map(id => copy @look_at(id).value)
}

pub fn Colleague.send(self, file: Str, to: Colleague, note: Str = "") {
  @client.send(Server.moves.send(@look_at(file), to.id, :comments, note))
}

pub fn Colleague.receive(self, file: Str) { @client.send(Server.moves.receive(@look_at(file))) }
pub fn Colleague.take_back(self, file: Str) { @client.send(Server.moves.take_back(@look_at(file))) }
pub fn Colleague.close(self, file: Str) { @client.send(Server.moves.close(@look_at(file))) }
pub fn Colleague.reopen(self, file: Str) { @client.send(Server.moves.reopen(@look_at(file))) }
pub fn Colleague.recover(self, file: Str) { @client.send(Server.moves.recover(@look_at(file))) }
pub fn Colleague.take_over(self, file: Str) { @client.send(Server.moves.take_over(@look_at(file))) }

// Sends a file, which is received at once.
pub fn Colleague.hand(self, file: Str, to: Colleague) {
  @send(file, to)
  to.receive(file)
}

// Opens more files, and puts them on that desk.
pub fn pile_up(count: Int, clerk: Colleague, holder: Colleague) -> List<Text> {
  ids = List.filled_by(count, i => clerk.open("Case {i + 1}"))
  clerk.client.send(Server.batches.send(clerk.sightings(ids), holder.id, :action))
  holder.client.send(Server.batches.receive(holder.sightings(ids)))
  ids
}

// ## Dates and leave

// Scenes start on 1 March.
pub fn march(date: Int) -> time.Date { time.Date.of(2027, 3, date) else panic("March has 31 days") }

// From just after 09:00, when scenes start, to 23:58. Three more minutes begin the next day.
pub const until_just_before_midnight = 14h + 58m

pub fn Colleague.grant_leave(self, to: Colleague, first: Int, back: Int, stand_in: Colleague) {
  @client.send(Server.roster.record(to.id, march(first), march(back), stand_in.id))
}

pub fn Colleague.booking(self, whose: Colleague) -> Booking {
  everyone = @client.send(Server.roster.list())
  copy (everyone.first_where(it => it.officer.id == whose.id) else panic("they have no leave"))
}

// Changes the earliest that's listed.
pub fn Colleague.change_leave(self, whose: Colleague, back: Int, stand_in: Colleague) {
  booking = @booking(whose)
  was = Terms { back: booking.back, stand_in: booking.stand_in.id }
  change = Edit.of(was, Terms { back: march(back), stand_in: stand_in.id })
  _ = @client.send(Server.roster.change(whose.id, booking.first, change))
}

pub fn Colleague.cancel_leave(self, whose: Colleague) {
  @client.send(Server.roster.cancel(Seen.of(@booking(whose))))
}

// ## Searching

data SheetRow { number: Text }
SheetRow is csv.Csv { number as "Number" }

// The register's lines, which have to agree with its count, the finder and the spreadsheet. So this
// is for a search that finds no more files than the finder shows.
pub fn lines_found(who: Colleague, search: Str) -> List<Line> {
  listed = who.client.send(Server.register.list(Query { search }))
  expect listed.total == listed.rows.size
  expect who.client.send(Server.register.find(search)).sorted_by(it => copy it.id)
    == listed.rows.sorted_by(it => copy it.id)
  sheet = who.client.get("/register.csv?search={search.percent_encode()}").body
  expect csv.decode<SheetRow>(sheet.trim_prefix("\u{feff}"), ',').map(it => copy it.number)
    == listed.rows.map(it => Text(it.cover.number))
  listed.rows
}

pub fn subjects_found(who: Colleague, search: Str) -> List<Text> {
  lines_found(who, search).map(it => Text(it.cover.subject))
}

// ## Offices to start from

// Asha's leave is from 5 March, with her return on the 15th and Ravi standing in. `file` is
// TP/2027/0001, whose subject is "A", and is on her desk.
pub data Planned {
  boss: Colleague,
  meena: Colleague,
  asha: Colleague,
  ravi: Colleague,
  imran: Colleague,
  file: Text,
}

pub fn leave_planned() -> Planned {
  ((meena, asha, ravi), imran, boss) = (meena_asha_and_ravi(), hire("Imran"), director())
  boss.grant_leave(asha, 5, 15, ravi)
  file = meena.open("A")
  meena.hand(file, asha)
  Planned { boss, meena, asha, ravi, imran, file }
}

// It's 4 March, and there are three files. The second, B, went from Meena to Asha on the 1st, and
// on to Ravi on the 3rd. Meena has sent the third, C, to Imran, and taken it back.
pub data Noted {
  meena: Colleague,
  asha: Colleague,
  ravi: Colleague,
  imran: Colleague,
  file_b: Text,
  file_c: Text,
}

pub fn notes_written() -> Noted {
  ((meena, asha, ravi), imran) = (meena_asha_and_ravi(), hire("Imran"))
  _ = meena.open("Stay of demolition")
  file_b =
    meena.client.send(Server.files.open("Layout at Kondapur", "Lakeview Estates", :layout, none))
  file_c = meena.open("Primary health centre")
  meena.send(file_b, asha, "High Court stay, WP 2291.")
  asha.receive(file_b)
  move_clock(day * 2)
  asha.send(file_b, ravi, "Stay vacated. Check the road width.")
  ravi.receive(file_b)
  move_clock(day)
  meena.send(file_c, imran, "Fire NOC awaited.")
  meena.take_back(file_c)
  Noted { meena, asha, ravi, imran, file_b, file_c }
}

// ## Screens

pub fn sign_in_by_form(tab: BrowserTab, name: Str, password: Str) {
  tab.type("Email", "{name}@example.com")
  tab.type("Password", password)
  tab.click("Sign in")
}

pub fn send_by_form(tab: BrowserTab, number: Str, to: Str, purpose: Str = "comments") {
  tab.click("Send {number}")
  tab.type("To", to)
  tab.type("Purpose", purpose)
  tab.click("Send file")
}

// The subjects of the files in one part of the screen, such as "#on-desk".
pub fn subjects(tab: BrowserTab, part: Str) -> List<Text> { tab.texts(css("{part} .subject")) }

// The totals on a file's screen, for each desk and then for transit.
pub fn lane_days(tab: BrowserTab) -> List<Text> { tab.texts(css("li.lane strong")) }

pub fn lanes_and_age(tab: BrowserTab) -> List<Text> {
  lane_days(tab) + tab.texts(css(".age .total"))
}

// The lines that divide the days in transit.
pub fn ways(tab: BrowserTab) -> List<Text> {
  (names, totals) = (tab.texts(css(".way > :first-child > span")), tab.texts(css(".way strong")))
  List.filled_by(names.size, i => Text("{names[i]}: {totals[i]}"))
}

// The lanes that say how many of their days were on leave.
pub fn on_leave(tab: BrowserTab) -> List<Text> {
  names = tab.texts(css("li:has(.on-leave) > :first-child > span"))
  counts = tab.texts(css(".on-leave"))
  List.filled_by(names.size, i => Text("{names[i]}: {counts[i]}"))
}
