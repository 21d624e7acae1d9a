// A problem is new only if her previous examination looked for it, as kinds come and go.
import server/scenarios
import ../share/tally { Tally }
import ./fixtures { day, new_farm, TestFarm }
import ./main { play }
import ./report
import ./spreadsheet
import ../share/period { Period }

// Cows 1 to 20 are in A and 21 to 40 in B, and all are sound in June. Corkscrew claw is added next,
// and in October cows 1 to 10 have it. Returns the farm, and that kind's id.
fn corkscrew_farm() -> (TestFarm, Text) {
  farm = new_farm()
  tags = List.filled_by(40, i => "{i + 1}")
  farm.move(tags[..20].join(" "), farm.add_pen("A"), "2026-01-01")
  farm.move(tags[20..].join(" "), farm.add_pen("B"), "2026-01-01")
  _ = farm.examine("2026-06-01", tags.map(tag => tag[..]))
  claw = farm.add_kind("Corkscrew claw", 60)
  for i, tag in tags {
    _ = farm.examine("2026-10-01", [if i < 10 { "{tag} {claw} LH" } else { tag }])
  }

  (farm, claw)
}

test "old cases of a kind that has just been added aren't new, and blame no pen" with scenarios {
  play(() => {
    (farm, claw) = corkscrew_farm()
    visits = each(Period.on(day("2026-10-01")), Period.all)
    shown = farm.farmer.send(Server.report.show(farm.id, visits, claw))
    expect shown.pens.map(pen => (pen.name[..], pen.tally))
      == [("A", Tally { examined: 20, with_first_exam: 10 }), ("B", Tally { examined: 20 })]
    expect shown.comparisons.filter(it => it.stands_out) == []
    expect shown.first_timers == (if visits is :all { 40 } else { 0 })
    expect farm.farmer.send(Server.spreadsheet.findings(farm.id, visits))
      .lines()
      .has("2026-10-01,1,Corkscrew claw,Left hind,First exam,2026-08-02,A,")
  })
}
