import test_tabs
import server/scenarios { anonymous }
import ./busy_office { busy_office }
import ./main { play }

data Row { number: Text, desk: Text, days_there: Int?, age: Int }

Row is csv.Csv {
  number as "Number", desk as "Desk", days_there as "Days there", age as "Age"
}

test "the spreadsheet has the rows that were asked for, and isn't for visitors"
    with scenarios, test_tabs {
  play(() => {
    asha = copy busy_office().staff[2].client
    tab = asha.open_tab("/files?filter=cover.kind:layout&sort=-age")
    reply = asha.get(tab.attribute("Download", "href") else panic("it's a link"))
    expect csv.decode<Row>(reply.body, ',') == [
      Row { number: "TP/2027/0001", desk: "Asha Verma", days_there: 13, age: 28 },
      Row { number: "TP/2027/0008", desk: "Imran Qureshi", days_there: none, age: 6 },
    ]

    expect anonymous().get("/register.csv").status() == 401
  })
}
