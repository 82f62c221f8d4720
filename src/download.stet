// The register as a spreadsheet, with the search, filters and order that were on the screen.
import csv
import error
import extra/data_table { Query }
import server/backend { Request }
import server/http { SignedIn }
import server/sheets
import ./access
import ./calendar
import ./register
import ./register_line { Line }
import ./state { database }

pub data Asked { search: Text = "", filter: Text = "", sort: Text = "" }
pub Asked is http.Query

pub fn register_sheet(caller: SignedIn<Text>, request: Request, asked: Asked) -> http.Response {
  now = Clock.now()
  query = Query { search: asked.search, filter: asked.filter, sort: asked.sort }
  database.read(request, db => {
    var sheet = csv.Writer.for_people(',', [:words, :words, :words])
    sheet.write_row([
      "Number", "Subject", "Applicant", "Kind", "Status", "Desk", "Days there", "Age", "Opened",
    ])
    lines = register.lines(db, access.downloader(caller), query, calendar.day(db, now)) catch _ {
      fail error.bad_request("that's too much to search for")
    }

    for line in lines { sheet.write_row(cells(line)) }
    sheets.download("register.csv", sheet)
  })
}

fn cells(line: Line) -> List<Text> {
  [
    line.cover.number,
    line.cover.subject,
    line.cover.applicant,
    line.cover.kind.label,
    line.status.label,
    line.desk,
    line.days_there.map(days => "{days}") else "",
    "{line.age}",
    "{line.opened}",
  ]
}
