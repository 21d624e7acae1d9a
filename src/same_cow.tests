import test_tabs { BrowserTab, css }
import server/scenarios
import ./cow_record
import ./cows
import ./fixtures { day, new_farm, TestFarm }
import ./main { play }
import ./state

// Cow 7 is in A and sound in June. The farmer says that she left in July, though she didn't.
fn wrongly_left(is_moved_again: Bool = true) -> TestFarm {
  farm = new_farm()
  farm.move("7", farm.add_pen("A"), "2026-01-01")
  _ = farm.examine("2026-06-01", ["7"])
  leave(farm, "7", "2026-07-01")
  if is_moved_again { farm.move("7", farm.add_pen("B"), "2026-09-01") }
  farm
}

fn leave(farm: TestFarm, tag: Str, date: Str) {
  farm.farmer.send(Server.cows.leave(farm.id, farm.cow_id(tag), day(date)))
}

fn open_chute(farm: TestFarm, date: Str) -> BrowserTab {
  farm.trimmer.open_tab("/farms/{farm.id}/visits/{farm.visit(date)}")
}

fn choose_same_cow(tab: BrowserTab) {
  tab.click("Same cow")
  tab.click("Join them")
}

// A line for each cow, beginning with those in the herd.
fn herd_of(farm: TestFarm) -> List<Text> {
  listed =
    [false, true].flat_map(have_left => farm.farmer.send(Server.cows.list(farm.id, have_left)))
  listed.map(it => {
    cow = farm.farmer.send(Server.cow_record.show(farm.id, it.id))
    stays = cow.stays.map(stay => "{stay.pen} {stay.from}")
    examinations = cow.examinations.map(exam => {
      cases = exam.cases.map(
        case => " {case.standing.name} {case.pen else "nowhere"} {case.look_back_date}"
      )
      "seen {exam.date}{cases.join("")}"
    })

    left = cow.left_on.map(date => "; left {date}") else ""
    "{cow.tag}: {(stays + examinations).join("; ")}{left}"
  })
}

const whole_story =
  "7: A 2026-01-01; B 2026-09-01; seen 2026-06-01; seen 2026-10-01 new A 2026-07-23"

test "at the chute, the trimmer puts right a cow who never left, and her ulcer is new"
    with scenarios, test_tabs {
  is_moved_again = each(true, false)
  play(() => {
    farm = wrongly_left(is_moved_again)
    tab = open_chute(farm, "2026-10-01")
    tab.type("Cow's tag", "7")
    expect tab.has_text(css(".about"), "A cow 7 left on Jul 1, 2026.")
    tab.click("Sole ulcer, left hind")
    choose_same_cow(tab)
    expect tab.texts(css(".about"))
      == ["In {if is_moved_again { "B" } else { "A" }}. Sound on Jun 1, 2026."]
    tab.click("Save 1 problem")
    expect herd_of(farm)
      == [if is_moved_again { whole_story } else { whole_story.replace(" B 2026-09-01;", "") }]
  })
}

// ## Any run of wrong leavings

type Yard = a | b

// What happens to a cow on one day. At its end, the farmer may say that she has left.
data DiaryDay { moved_to: Yard?, has_ulcer: Bool?, is_said_to_leave: Bool }

type Diary = List<DiaryDay> where 4 <= it.size <= 8

// Cow 8 lives the same life, and the farmer makes no mistake about her.
test "however often a cow is said to have left, the trimmer can make her record whole" (
  diary: Diary,
) with scenarios, test_tabs {
  set_time_limit(2m)
  play(() => {
    farm = new_farm()
    pens = Yard.all.map(pen => farm.add_pen(state.Name(pen.name)))
    farm.move("7 8", pens[0], "2026-01-01")
    var is_listed = true
    for i, entry in diary {
      date = "2026-0{i + 2}-01"
      if entry.moved_to is some(pen) { farm.move("7 8", pens[Int(pen)], date) }
      if entry.has_ulcer is some(has_ulcer) {
        found = if has_ulcer { " sole-ulcer LH" } else { "" }
        _ = farm.examine(date, ["7{found}", "8{found}"])
      }

      is_listed = is_listed or entry.moved_to is not none or entry.has_ulcer is not none
      if is_listed and entry.is_said_to_leave {
        leave(farm, "7", date)
        is_listed = false
      }
    }

    _ = farm.examine("2026-12-01", ["7 sole-ulcer LH", "8 sole-ulcer LH"])
    truth = copy herd_of(farm)[1]
    tab = farm.trimmer.open_tab("/farms/{farm.id}/cows/{farm.cow_id("7")}")
    while tab.is_visible("Same cow") { choose_same_cow(tab) }

    expect herd_of(farm) == [truth.replace("8:", "7:"), truth]
  })
}
