// A foot that the trimmer didn't lift.
import calls { Edit }
import server/scenarios { kill, start, stored_rows }
import ../share/hooves { Foot }
import ./examinations
import ./fixtures { examination, new_farm, TestFarm }
import ./main { play }
import ./visit_sheet

const hinds_only = "not-lifted LF not-lifted RF"

// The feet that weren't lifted, for the cow who was recorded last on that day.
fn saved_feet(farm: TestFarm, date: Str) -> List<Foot> {
  farm.farmer.send(Server.visit_sheet.rows(farm.id, farm.visit(date)))[0].details.not_lifted
}

test "the feet that weren't lifted are saved once each and in order, and can be corrected"
    with scenarios {
  play(() => {
    farm = new_farm()
    _ = farm.examine("2026-10-01", ["7 not-lifted RF not-lifted RF {hinds_only} sole-ulcer LH"])
    expect saved_feet(farm, "2026-10-01") == [Foot.left_front, Foot.right_front]
    farm.correct("2026-10-01", "7 foot-rot LF not-lifted RH not-lifted LH not-lifted RF")
    kill()
    start([])
    expect saved_feet(farm, "2026-10-01") == [Foot.right_front, Foot.left_hind, Foot.right_hind]
    farm.correct("2026-10-01", "7")
    expect saved_feet(farm, "2026-10-01").is_empty()
  })
}

test "the server refuses no foot lifted, or a problem on one that wasn't, and saves nothing"
    with scenarios {
  (marks, message) = each(
    ("{hinds_only} not-lifted LH not-lifted RH", "Lift at least one foot."),
    (
      "foot-rot RF sole-ulcer LH not-lifted LH",
      "Her left hind has a problem marked, so it can't be “Not lifted”.",
    ),
  )
  play(() => {
    farm = new_farm()
    visit = farm.examine("2026-10-01", ["7"])
    before = (stored_rows("examinations"), stored_rows("cows"))
    expect farm.examine("2026-10-01", ["8 {marks}"]) fails e and e.message == message
    for tag in ["7", "8"] {
      change = Edit.of(examination("7"), examination("{tag} {marks}"))
      correcting = Server.examinations.correct(farm.id, visit, farm.cow_id("7"), change)
      expect farm.trimmer.send(correcting) fails e and e.message == message
    }

    expect (stored_rows("examinations"), stored_rows("cows")) == before
  })
}

test "a correction from a screen that's out of date doesn't undo “Not lifted”" with scenarios {
  play(() => {
    farm = new_farm()
    visit = farm.examine("2026-10-01", ["7"])
    farm.correct("2026-10-01", "7 {hinds_only}")
    change = Edit.of(examination("7"), examination("7 foot-rot LF"))
    correcting = Server.examinations.correct(farm.id, visit, farm.cow_id("7"), change)
    expect farm.trimmer.send(correcting) fails _
    expect saved_feet(farm, "2026-10-01") == [Foot.left_front, Foot.right_front]
  })
}
