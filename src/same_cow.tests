import test_tabs { BrowserTab, css }
import server/scenarios
import ./cow_record
import ./cows
import ./fixtures { day, new_farm, TestFarm }
import ./main { play }

// Cow 7 is in A and sound in June. The farmer says that she left in July, though she didn't.
fn wrongly_left(is_moved_again: Bool = true) -> TestFarm {
  farm = new_farm()
  farm.move("7", farm.add_pen("A"), "2026-01-01")
  _ = farm.examine("2026-06-01", ["7"])
  leave(farm, "7", "2026-07-01")
  if is_moved_again { farm.move("7", farm.add_pen("B"), "2026-09-01") }
  farm
}

fn leave(farm: TestFarm, tag: Str, date: Str) {
  farm.farmer.send(Server.cows.leave(farm.id, farm.cow_id(tag), day(date)))
}

fn open_chute(farm: TestFarm, date: Str) -> BrowserTab {
  farm.trimmer.open_tab("/farms/{farm.id}/visits/{farm.visit(date)}")
}

fn choose_same_cow(tab: BrowserTab) {
  tab.click("Same cow")
  tab.click("Join them")
}

// A line for each cow, beginning with those in the herd.
fn herd_of(farm: TestFarm) -> List<Text> {
  listed =
    [false, true].flat_map(have_left => farm.farmer.send(Server.cows.list(farm.id, have_left)))
  listed.map(it => {
    cow = farm.farmer.send(Server.cow_record.show(farm.id, it.id))
    stays = cow.stays.map(stay => "{stay.pen} {stay.from}")
    examinations = cow.examinations.map(exam => {
      cases = exam.cases.map(
        case => " {case.standing.name} {case.pen else "nowhere"} {case.look_back_date}"
      )
      "seen {exam.date}{cases.join("")}"
    })

    left = cow.left_on.map(date => "; left {date}") else ""
    "{cow.tag}: {(stays + examinations).join("; ")}{left}"
  })
}

const whole_story =
  "7: A 2026-01-01; B 2026-09-01; seen 2026-06-01; seen 2026-10-01 new A 2026-07-23"

test "at the chute, the trimmer puts right a cow who never left, and her ulcer is new"
    with scenarios, test_tabs {
  is_moved_again = each(true, false)
  play(() => {
    farm = wrongly_left(is_moved_again)
    tab = open_chute(farm, "2026-10-01")
    tab.type("Cow's tag", "7")
    expect tab.has_text(css(".about"), "A cow 7 left on Jul 1, 2026.")
    tab.click("Sole ulcer, left hind")
    choose_same_cow(tab)
    expect tab.texts(css(".about"))
      == ["In {if is_moved_again { "B" } else { "A" }}. Sound on Jun 1, 2026."]
    tab.click("Save 1 problem")
    expect herd_of(farm)
      == [if is_moved_again { whole_story } else { whole_story.replace(" B 2026-09-01;", "") }]
  })
}
