// Four weeks in a directorate. It's also handy for looking at the screens:
//
//     stet eval src/main.stet 'busy_office().staff[2].client.open_tab("/").screenshot("tray")'
import calls { Edit }
import server/scenarios { day, move_clock }
import ../share/cover { Kind }
import ../share/nameplate { Nameplate }
import ./main { play }
import ./people
import ./account
import ./files
import ./dossier
import ./office { Colleague, director, hire }
import ./trays

// Everyone but the director, who comes first, and the registry clerk, who comes second, is an
// officer.
const nameplates: List<(Text, Text)> = [
  ("Kavita Rao", "Director of Town Planning"),
  ("Meena Pillai", "Registry"),
  ("Asha Verma", "Assistant Director, Layouts"),
  ("Ravi Shankar", "Legal Officer"),
  ("Imran Qureshi", "Town Surveyor"),
  ("Lalitha Narayanan", "Joint Director"),
]

// Each hop is the day that it's sent, the day that it's received, and who it goes to.
data Case { opened: Int, subject: Text, applicant: Text, kind: Kind, hops: List<(Int, Int, Int)> }

fn case(opened: Int, subject: Str, applicant: Str, kind: Kind, hops: [(Int, Int, Int)]) -> Case {
  Case { opened, subject, applicant, kind, hops }
}

const cases: List<Case> = [
  case(
    0,
    "Residential layout of 142 plots at Survey No. 88/2, Kondapur",
    "Lakeview Estates LLP",
    :layout,
    [(1, 2, 2), (7, 7, 3), (10, 11, 2), (15, 15, 3), (19, 21, 2), (24, 24, 3), (26, 27, 2)],
  ),
  case(1, "Agricultural to commercial use, NH-44 frontage", "S. Venkatesh", :land_use, [
    (2, 2, 4), (6, 7, 5), (9, 9, 4), (13, 14, 5), (16, 16, 4), (20, 21, 0),
  ]),
  case(3, "G+12 apartment block, Ward 17", "Sunrise Builders", :building, [
    (3, 4, 4), (12, 13, 2), (27, 27, 5),
  ]),
  case(
    4,
    "Writ petition 2291 of 2026, on the ring road alignment",
    "Residents' Welfare Association",
    :appeal,
    [(4, 5, 3), (20, 99, 2)],
  ),
  case(6, "Subdivision of Plot 41, Gandhi Nagar", "Farida Begum", :subdivision, [
    (7, 7, 2), (9, 9, 5), (12, 13, 1),
  ]),
  case(12, "Objections to the draft Master Plan 2041, north zone", "", :master_plan, [(14, 19, 2)]),
  case(18, "Primary health centre at Mallapur", "District Health Office", :building, [
    (19, 19, 2), (21, 22, 4), (26, 26, 2),
  ]),
  case(22, "Industrial park, phase II", "State Industries Corporation", :layout, [
    (23, 23, 2), (27, 99, 4),
  ]),
  case(25, "Regularisation of a school playground", "St. Mary's Trust", :other, [(26, 27, 2)]),
]

pub data Office { staff: List<Colleague>, files: List<Text> }

pub fn busy_office() -> Office {
  var staff: List<Colleague> = [director(), hire("meena", :clerk)]
  for name in ["asha", "ravi", "imran", "lalitha"] { staff.push(hire(name)) }
  for i, (name, post) in nameplates {
    was = staff[i].client.send(Server.account.me()).officer
    change = Edit.of(Nameplate { name: was.name, post: was.post }, Nameplate { name, post })
    _ = staff[0].client.send(Server.people.set_nameplate(staff[i].id, change))
  }

  var files = List<Text>()
  for today in 0..28 {
    for i, one in cases {
      if one.opened == today {
        files.push(
          staff[1].client.send(Server.files.open(one.subject, one.applicant, one.kind, none))
        )
      }

      if i < files.size { move_on(staff, files[i], one, today) }
    }

    move_clock(day)
  }

  Office { staff, files }
}

fn move_on(staff: [Colleague], file: Str, one: Case, today: Int) {
  var holder = 1
  for (sent, received, to) in one.hops {
    if sent == today { staff[holder].send(file, staff[to], note_on(today)) }
    if received == today { staff[to].receive(file) }
    holder = to
  }
}

table note_on(today: Int) -> Str {
  15   => "The 12 m access road crosses the tank bund. Please advise whether the 1987 order applies."
  20   => "Please put this up before the next hearing."
  26   => "Returned with my opinion, at page 34."
  else => ""
}

test "every file's lanes add up to its age, and agree with its holder's tray" with scenarios {
  play(() => {
    Office { staff, files } = busy_office()
    for i, id in files {
      file = staff[0].client.send(Server.dossier.get(id))
      expect file.desks.sum(desk => desk.lane.days) + file.transit.days == 28 - cases[i].opened
      expect file.summary.age == 28 - cases[i].opened
    }

    for colleague in staff {
      for item in colleague.client.send(Server.trays.get(none)).on_desk {
        desks = colleague.client.send(Server.dossier.get(item.file.id)).desks
        expect desks.first_where(desk => desk.officer.id == colleague.id)?.lane.days == item.days
      }
    }
  })
}
