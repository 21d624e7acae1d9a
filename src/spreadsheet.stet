// A farm's findings as a CSV file, for its vet or its own records.
import csv
import extra/text_order
import server/backend { User }
import ../share/hooves { Foot }
import ../share/period { Period }
import ./access
import ./cases { Case }
import ./state { FarmId, State }
import ./survey

const header: List<Text> = [
  "Examined on", "Cow", "Problem", "Foot", "Case", "Look-back date", "Pen back then", "Note",
  "Not lifted",
]

// There's a row for each problem, and one for each sound cow.
export query findings(user: User, db: State, farm_id: FarmId, period: Period) -> Text {
  var gathered = survey.gather(db, access.viewer(db, user, farm_id), period, none)
  text_order.sort_by(edit gathered.herd, cow => cow.tag)
  var writer = csv.Writer.for_people(',')
  writer.write_row(header)

  // Excel needs this mark to read the file as UTF-8.
  var sheet = "\u{feff}{writer.take_text()}"
  for day in gathered.choices.covered_days {
    for cow in gathered.herd {
      examination = cow.examinations.first_where(it => it.date == day) else continue
      var rows = gathered.glossary.cases(cow, examination).map(cells)
      if rows.is_empty() { rows.push(["Sound", "", "", "", ""]) }
      for row in rows {
        writer.write_row(["{day}", cow.tag] + row + [examination.note])
        sheet.add(with_feet(writer.take_text(), examination.not_lifted))
      }
    }
  }

  sheet
}

// The writer would quote the whole row for this cell's semicolon. Nobody types the cell, so it
// needs no escaping.
fn with_feet(line: Str, feet: [Foot]) -> Text {
  others = line.strip_suffix("\r\n") else panic("the writer ends each row")
  "{others},{feet.map(foot => foot.label).join("; ")}\r\n"
}

fn cells(case: Case) -> List<Text> {
  [
    case.kind,
    case.foot.label,
    case.standing.label,
    "{case.look_back_date}",
    case.pen else "No known pen",
  ]
}
