// A foot that the trimmer didn't lift.
import calls { Edit }
import csv
import test_tabs { BrowserTab, css, wait }
import server/scenarios { kill, start, stored_rows }
import ../share/hooves { Foot }
import ../share/tally { Tally }
import ./cow_record
import ./examinations
import ./fixtures { examination, new_farm, numbered, rows, TestFarm }
import ./main { play }
import ./report
import ./spreadsheet
import ./state { Note }
import ./visit_sheet

const hinds_only = "not-lifted LF not-lifted RF"

// The feet that weren't lifted, for the cow who was recorded last on that day.
fn saved_feet(farm: TestFarm, date: Str) -> List<Foot> {
  farm.farmer.send(Server.visit_sheet.rows(farm.id, farm.visit(date)))[0].details.not_lifted
}

test "the feet that weren't lifted are saved once each and in order, and can be corrected"
    with scenarios {
  play(() => {
    farm = new_farm()
    _ = farm.examine("2026-10-01", ["7 not-lifted RF not-lifted RF {hinds_only} sole-ulcer LH"])
    expect saved_feet(farm, "2026-10-01") == [Foot.left_front, Foot.right_front]
    farm.correct("2026-10-01", "7 foot-rot LF not-lifted RH not-lifted LH not-lifted RF")
    kill()
    start([])
    expect saved_feet(farm, "2026-10-01") == [Foot.right_front, Foot.left_hind, Foot.right_hind]
    farm.correct("2026-10-01", "7")
    expect saved_feet(farm, "2026-10-01").is_empty()
  })
}

test "the server refuses no foot lifted, or a problem on one that wasn't, and saves nothing"
    with scenarios {
  (marks, message) = each(
    ("{hinds_only} not-lifted LH not-lifted RH", "Lift at least one foot."),
    (
      "foot-rot RF sole-ulcer LH not-lifted LH",
      "Her left hind has a problem marked, so it can't be “Not lifted”.",
    ),
  )
  play(() => {
    farm = new_farm()
    visit = farm.examine("2026-10-01", ["7"])
    before = (stored_rows("examinations"), stored_rows("cows"))
    expect farm.examine("2026-10-01", ["8 {marks}"]) fails e and e.message == message
    for tag in ["7", "8"] {
      change = Edit.of(examination("7"), examination("{tag} {marks}"))
      correcting = Server.examinations.correct(farm.id, visit, farm.cow_id("7"), change)
      expect farm.trimmer.send(correcting) fails e and e.message == message
    }

    expect (stored_rows("examinations"), stored_rows("cows")) == before
  })
}

test "a correction from a screen that's out of date doesn't undo “Not lifted”" with scenarios {
  play(() => {
    farm = new_farm()
    visit = farm.examine("2026-10-01", ["7"])
    farm.correct("2026-10-01", "7 {hinds_only}")
    change = Edit.of(examination("7"), examination("7 foot-rot LF"))
    correcting = Server.examinations.correct(farm.id, visit, farm.cow_id("7"), change)
    expect farm.trimmer.send(correcting) fails _
    expect saved_feet(farm, "2026-10-01") == [Foot.left_front, Foot.right_front]
  })
}

// ## What's new, and what's a check

// All of cow 7's cases, oldest first.
fn cases_of_seven(farm: TestFarm) -> List<Text> {
  cow = farm.farmer.send(Server.cow_record.show(farm.id, farm.cow_id("7")))
  cow.examinations.flat_map(it => it.cases).map(it => "{it.foot.initials} {it.standing.name}")
}

test "a problem isn't new on a foot that wasn't lifted last time" with scenarios {
  play(() => {
    farm = new_farm()
    _ = farm.examine("2026-03-01", ["7 foot-rot LF"])
    _ = farm.examine("2026-06-01", ["7 {hinds_only}"])
    _ = farm.examine("2026-10-01", ["7 foot-rot LF foot-rot RF foot-rot LH"])
    expect cases_of_seven(farm) == ["LF first_exam", "LH new", "LF first_exam", "RF first_exam"]
    farm.correct("2026-06-01", "7 not-lifted LF")
    expect cases_of_seven(farm) == ["LF first_exam", "RF new", "LH new", "LF first_exam"]
  })
}

// Cows 1 to 10 are in A, and 11 to 20 in B.
fn two_pens() -> TestFarm {
  farm = new_farm()
  farm.move_all(numbered(1, 10), farm.add_pen("A"))
  farm.move_all(numbered(11, 20), farm.add_pen("B"))
  farm
}

test "a cow whose hinds alone were lifted counts as examined, and as a whole check"
    with scenarios, test_tabs {
  play(() => {
    farm = two_pens()
    farm.examine_all("2026-06-01", numbered(1, 20))
    for cow in 1..=10 {
      _ = farm.examine("2026-10-01", [
        "{cow} {hinds_only}{if cow <= 3 { " sole-ulcer LH" } else { "" }}",
      ])
    }

    farm.examine_all("2026-10-01", numbered(11, 20), lame: [("sole-ulcer", [11])])
    tab = farm.farmer.open_tab("/farms/{farm.id}/visits/{farm.visit("2026-10-01")}")
    expect tab.texts(css(".stats dd")) == ["20", "4", "0", "16"]
    tab.visit("/farms/{farm.id}?visits=2026-10-01&problem=sole-ulcer")
    expect rows(tab, "Pens") == [
      "A | 3 | 2.0 | +1.0 | 30% (3) | 0% (0) | 0 | 10",
      "B | 1 | 2.0 | -1.0 | 10% (1) | 0% (0) | 0 | 10",
    ]

    expect sheet_rows(farm).has("2026-10-01,4,Sound,,,,,,Left front; Right front")
  })
}

// Every cow has had foot rot on her left front all along, but only B's were lifted in June.
test "a pen isn't blamed for old cases on feet that weren't lifted last time" with scenarios {
  play(() => {
    farm = two_pens()
    for cow in 1..=20 {
      _ = farm.examine("2026-06-01", ["{cow} {if cow <= 10 { hinds_only } else { "foot-rot LF" }}"])
      _ = farm.examine("2026-10-01", ["{cow} foot-rot LF"])
    }

    shown = farm.farmer.send(Server.report.show(farm.id, :latest(1), "foot-rot"))
    expect shown.pens.map(pen => pen.tally)
      == [Tally { examined: 10, with_first_exam: 10 }, Tally { examined: 10, with_lingering: 10 }]
    expect shown.comparisons.filter(it => it.stands_out) == [] and shown.first_timers == 0
  })
}

test "an examination is only a check if it lifts a foot that was lifted last time" with scenarios {
  (june, checks) = each(("not-lifted LH not-lifted RH", 0), ("not-lifted LH", 1))
  play(() => {
    farm = two_pens()
    _ = farm.examine("2026-06-01", ["7 {june}"])
    _ = farm.examine("2026-10-01", ["7 {hinds_only}"])
    shown = farm.farmer.send(Server.report.show(farm.id, :latest(1), none))
    expect shown.comparisons.map(it => (it.tally.examined, it.checks.here.total))
      == List.filled(7, (1, checks))
  })
}

test "the report and the pen say why such a case isn't new, and only where there's one"
    with scenarios, test_tabs {
  play(() => {
    farm = two_pens()
    _ = farm.examine("2026-06-01", ["7 {hinds_only}", "8 {hinds_only}", "11 {hinds_only}"])
    _ = farm.examine("2026-09-01", ["8 foot-rot LH", "9 foot-rot LF"])
    _ = farm.examine("2026-10-01", ["7 foot-rot LF", "11 foot-rot LH"])
    why: List<Text> = [
      "Some problems are on a foot that wasn't lifted at the cow's previous exam. Such a case may be old, so it counts as “First exam”.",
    ]

    tab = farm.farmer.open_tab("/farms/{farm.id}")
    expect tab.texts(css(".newly-lifted")) == why and tab.count(css(".newly-covered")) == 0
    tab.click(css("a.row-link", text: "A"))
    expect tab.texts(css(".newly-lifted")) == why
    tab.back()
    tab.click(css("a.row-link", text: "B"))
    expect tab.count(css(".newly-lifted")) == 0
    tab.visit("/farms/{farm.id}?visits=2026-09-01")
    expect tab.count(css(".newly-lifted")) == 0
  })
}

// ## Where it's shown

fn sheet_rows(farm: TestFarm) -> List<Text> {
  sheet = farm.farmer.send(Server.spreadsheet.findings(farm.id, :all))
  sheet.lines()[1..].map(line => Text(line))
}

test "the visit's list, her screen and each of her rows in the spreadsheet name the feet"
    with scenarios, test_tabs {
  play(() => {
    farm = two_pens()
    _ = farm.examine("2026-06-01", ["7"])
    visit = farm.examine("2026-10-01", [
      "7 sole-ulcer LH foot-rot LH not-lifted RH not-lifted LF",
      "8",
      "9 {hinds_only}",
    ])
    tab = farm.farmer.open_tab("/farms/{farm.id}/visits/{visit}")
    expect tab.texts(css("tbody :is(.tag, .status, .not-lifted)")) == [
      "9", "Sound", "Not lifted: left front, right front",
      "8", "Sound",
      "7", "Not lifted: left front, right hind",
    ]

    tab.click(css("a.tag", text: "7"))
    expect tab.texts(css(".examinations :is(.day, .not-lifted)"))
      == ["Oct 1, 2026", "Not lifted: left front, right hind", "Jun 1, 2026"]
    expect sheet_rows(farm) == [
      "2026-06-01,7,Sound,,,,,,",
      "2026-10-01,7,Foot rot,Left hind,New,2026-09-24,A,,Left front; Right hind",
      "2026-10-01,7,Sole ulcer,Left hind,New,2026-07-23,A,,Left front; Right hind",
      "2026-10-01,8,Sound,,,,,,",
      "2026-10-01,9,Sound,,,,,,Left front; Right front",
    ]
  })
}

test "the spreadsheet's last column is still its own after a note that has to be escaped"
    with scenarios {
  (note, cell) = each(("Block, \"inner\"\r\n", "Block, \"inner\"\r\n"), ("=1;=2", "'=1;'=2"))
  play(() => {
    farm = new_farm()
    _ = farm.examine("2026-10-01", ["7"])
    farm.correct("2026-10-01", "7 {hinds_only}", note: Note(note))
    sheet = farm.farmer.send(Server.spreadsheet.findings(farm.id, :all))
    expect csv.rows(sheet, ',')[1][7..] == [cell, "Left front; Right front"]
  })
}

// ## At the chute

// The buttons that are pressed in one form.
fn marks(tab: BrowserTab, form: Str = "form.card") -> List<Text> {
  labels = ["Not lifted", "Foot rot", "Heel erosion", "Sole ulcer"].flat_map(
    row => Foot.all.map(foot => "{row}, {foot.label.lower_ascii()}")
  )
  pressed = labels.filter(it => tab.count(css("{form} [aria-label='{it}'][aria-pressed=true]")) > 0)
  expect tab.count(css("{form} [aria-pressed=true]")) == pressed.size
  pressed
}

test "the trimmer lifts a cow's hinds only, and then corrects that" with scenarios, test_tabs {
  play(() => {
    farm = two_pens()
    _ = farm.examine("2026-06-01", ["7"])
    tab = farm.open_chute("2026-10-01")
    tab.type("Cow's tag", "7")
    for label in ["Hinds only", "Sole ulcer, left hind", "Save 1 problem"] { tab.click(label) }
    expect tab.texts(css(".not-lifted")) == ["Not lifted: left front, right front"]
    expect marks(tab).is_empty()
    expect sheet_rows(farm) == [
      "2026-06-01,7,Sound,,,,,,",
      "2026-10-01,7,Sole ulcer,Left hind,New,2026-07-23,A,,Left front; Right front",
    ]

    tab.click("Correct cow 7")
    for foot in ["right hind", "left front", "right front"] {
      tab.click(css("dialog [aria-label='Not lifted, {foot}']"))
    }

    tab.click("Save correction")
    kill()
    start([])
    tab.reload()
    expect tab.texts(css("tbody :is(.badge, .not-lifted)")) == ["New", "Not lifted: right hind"]
  })
}

test "a foot is never both “Not lifted” and lame, and its mark outlasts a reload"
    with scenarios, test_tabs {
  play(() => {
    tab = new_farm().open_chute("2026-10-01")
    tab.type("Cow's tag", "30")
    tab.click("Foot rot, left front")
    expect tab.is_disabled("Not lifted, left front")
    for _ in 0..2 {
      tab.click("Hinds only")
      expect marks(tab) == ["Not lifted, right front", "Foot rot, left front"]
    }

    tab.click("Not lifted, right hind")
    wait(3s)
    tab.reload()
    expect marks(tab)
      == ["Not lifted, right front", "Not lifted, right hind", "Foot rot, left front"]
    tab.click("Heel erosion, right hind")
    expect marks(tab)
      == ["Not lifted, right front", "Foot rot, left front", "Heel erosion, right hind"]
    tab.click("Save 2 problems")
    expect tab.count(css(".case")) == 2
    expect tab.texts(css(".not-lifted")) == ["Not lifted: right front"]
  })
}

test "two people's corrections that clash on a foot aren't saved until one mark is taken off"
    with scenarios, test_tabs {
  play(() => {
    farm = new_farm()
    _ = farm.examine("2026-10-01", ["7"])
    tab = farm.open_chute("2026-10-01")
    tab.click("Correct cow 7")
    tab.click(css("dialog [aria-label='Foot rot, left front']"))
    farm.correct("2026-10-01", "7 {hinds_only}")
    wait(5s)
    for _ in 0..2 { tab.click("Save correction") }
    expect tab.has_text(css("dialog"), "Her left front has a problem marked")
    tab.click(css("dialog [aria-label='Not lifted, left front']"))
    tab.click("Save correction")
    expect cases_of_seven(farm) == ["LF first_exam"]
    expect saved_feet(farm, "2026-10-01") == [Foot.right_front]
  })
}

test "on a phone, no foot button moves as feet are marked, or when all four are refused"
    with scenarios, test_tabs {
  set_time_limit(2m)
  (form, save) = each(("form.card", "Save as sound"), ("dialog", "Save correction"))
  play(() => {
    farm = new_farm()
    _ = farm.examine("2026-10-01", ["7"])
    tab = farm.open_chute("2026-10-01")
    tab.resize(390, 1_200)
    if form == "dialog" { tab.click("Correct cow 7") } else { tab.type("Cow's tag", "8") }
    buttons = css("{form} .feet button")
    places = tab.bounding_boxes(buttons)
    expect places.size == 33
    for target in [
      ".hinds-only",
      "[aria-label='Not lifted, left hind']",
      "[aria-label='Not lifted, right hind']",
    ] {
      tab.click(css("{form} {target}"))
      expect tab.bounding_boxes(buttons) == places
    }

    tab.click(save)
    expect tab.is_visible("Lift at least one foot.") and stored_rows("examinations").size == 1
    expect tab.bounding_boxes(buttons) == places
    refusal = tab.bounding_box(css("{form} .field-error"))
    expect refusal.y + refusal.height <= places[0].y
    expect not tab.overflows_horizontally(css("html, {form}, {form} .feet"))
    tab.click(css("{form} [aria-label='Not lifted, left hind']"))
    expect tab.bounding_boxes(buttons) == places
    tab.click(save)
    expect saved_feet(farm, "2026-10-01") == [Foot.left_front, Foot.right_front, Foot.right_hind]
  })
}
