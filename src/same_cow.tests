import calls { Edit }
import tasks
import test_tabs { BrowserTab, css, wait }
import server/scenarios { kill, start }
import ./cow_record
import ./cows
import ./fixtures { day, new_farm, TestFarm }
import ./main { play }
import ./moves
import ./state

// Cow 7 is in A and sound in June. The farmer says that she left in July, though she didn't.
fn wrongly_left(is_moved_again: Bool = true) -> TestFarm {
  farm = new_farm()
  farm.move("7", farm.add_pen("A"), "2026-01-01")
  _ = farm.examine("2026-06-01", ["7"])
  farm.leave("7", "2026-07-01")
  if is_moved_again { farm.move("7", farm.add_pen("B"), "2026-09-01") }
  farm
}

fn choose_same_cow(tab: BrowserTab) {
  tab.click("Same cow")
  tab.click("Join them")
}

// A line for each cow, beginning with those in the herd.
fn herd_of(farm: TestFarm) -> List<Text> {
  listed =
    [false, true].flat_map(have_left => farm.farmer.send(Server.cows.list(farm.id, have_left)))
  listed.map(it => {
    cow = farm.farmer.send(Server.cow_record.show(farm.id, it.id))
    stays = cow.stays.map(stay => "{stay.pen} {stay.from}")
    examinations = cow.examinations.map(exam => {
      cases = exam.cases.map(
        case => " {case.standing.name} {case.pen else "nowhere"} {case.look_back_date}"
      )
      "seen {exam.date}{cases.join("")}"
    })

    left = cow.left_on.map(date => "; left {date}") else ""
    "{cow.tag}: {(stays + examinations).join("; ")}{left}"
  })
}

const whole_story =
  "7: A 2026-01-01; B 2026-09-01; seen 2026-06-01; seen 2026-10-01 new A 2026-07-23"

test "at the chute, the trimmer puts right a cow who never left, and her ulcer is new"
    with scenarios, test_tabs {
  is_moved_again = each(true, false)
  play(() => {
    farm = wrongly_left(is_moved_again)
    tab = farm.open_chute("2026-10-01")
    tab.type("Cow's tag", "7")
    expect tab.has_text(css(".about"), "A cow 7 left on Jul 1, 2026.")
    tab.click("Sole ulcer, left hind")
    choose_same_cow(tab)
    expect tab.texts(css(".about"))
      == ["In {if is_moved_again { "B" } else { "A" }}. Sound on Jun 1, 2026."]
    tab.click("Save 1 problem")
    expect herd_of(farm)
      == [if is_moved_again { whole_story } else { whole_story.replace(" B 2026-09-01;", "") }]
  })
}

fn offer_for(farm: TestFarm, cow_id: Text) -> Offer {
  cow = farm.trimmer.send(Server.cow_record.show(farm.id, cow_id))
  cow.earlier_wearer else panic("her tag had an earlier wearer")
}

test "ignoring the offer adds a cow, and only the trimmer can join them later"
    with scenarios, test_tabs {
  play(() => {
    farm = wrongly_left()
    tab = farm.open_chute("2026-10-01")
    tab.type("Cow's tag", "7")
    tab.click("Sole ulcer, left hind")
    tab.click("Save 1 problem")
    apart: List<Text> = [
      "7: B 2026-09-01; seen 2026-10-01 first_exam nowhere 2026-07-23",
      "7: A 2026-01-01; seen 2026-06-01; left 2026-07-01",
    ]

    expect herd_of(farm) == apart

    later = farm.cow_id("7")
    expect not farm.farmer.open_tab("/farms/{farm.id}/cows/{later}").is_visible("Same cow")
    expect farm.farmer.send(Server.same_cow.join(farm.id, Seen.of(offer_for(farm, later)))) fails e
      and e.kind is :forbidden
    tab.visit("/farms/{farm.id}/cows/{later}")
    tab.click("Same cow")
    tab.click("Cancel")
    expect herd_of(farm) == apart

    choose_same_cow(tab)
    expect not tab.is_visible("Same cow") and tab.has_text(css(".examinations"), "New Sole ulcer")
    expect tab.texts(css(".pen-history small")) == ["Recorded by ann", "Recorded by ann"]
    kill()
    start([])
    expect herd_of(farm) == [whole_story]
  })
}

test "two cows who were examined on one day, or moved apart, aren't joined"
    with scenarios, test_tabs {
  were_examined = each(true, false)
  play(() => {
    farm = new_farm()
    farm.move("7", farm.add_pen("A"), "2026-01-01")
    _ = farm.examine("2026-03-01", ["7"])
    if were_examined {
      _ = farm.examine("2026-06-01", ["7", "8"])
    } else {
      farm.move("7", farm.add_pen("B"), "2026-06-01")
      farm.move("8", farm.add_pen("C"), "2026-06-01")
    }

    farm.leave("7", "2026-07-01")
    _ = farm.trimmer.send(Server.cows.retag(farm.id, farm.cow_id("8"), Edit.of("8", "7")))
    before = herd_of(farm)
    tab = farm.trimmer.open_tab("/farms/{farm.id}/cows/{farm.cow_id("7")}")
    choose_same_cow(tab)
    why = if were_examined { "Both were examined" } else { "They moved to different pens" }
    expect tab.has_text(css("body"), "{why} on 2026-06-01, so they can't be one cow.")
    expect before.size == 2 and herd_of(farm) == before
  })
}

test "a move that both have is kept once, and so is the later cow's leaving" with scenarios {
  play(() => {
    farm = new_farm()
    farm.move("7 8", farm.add_pen("A"), "2026-01-01")
    later = farm.cow_id("8")
    farm.leave("7", "2026-07-01")
    _ = farm.trimmer.send(Server.cows.retag(farm.id, later, Edit.of("8", "7")))
    farm.leave("7", "2026-08-01")
    farm.trimmer.send(Server.same_cow.join(farm.id, Seen.of(offer_for(farm, later))))
    expect herd_of(farm) == ["7: A 2026-01-01; left 2026-08-01"]
  })
}

test "the chute offers the last to leave before the visit, until its cow has an earlier exam"
    with scenarios, test_tabs {
  play(() => {
    farm = wrongly_left()
    farm.leave("7", "2026-09-10")
    _ = farm.examine("2026-11-01", ["7"])
    offers = [
      ("2026-07-01", ""),
      ("2026-07-02", "A cow 7 left on Jul 1, 2026. Same cow"),
      ("2026-10-01", "A cow 7 left on Sep 10, 2026. Same cow"),
      ("2026-11-02", ""),
    ]

    for (date, offer) in offers {
      tab = farm.open_chute(date)
      tab.type("Cow's tag", "07")
      expect tab.texts(css(".same-cow")).join("") == offer
    }
  })
}

test "the marks at the chute outlast joining her and then a reload" with scenarios, test_tabs {
  play(() => {
    tab = wrongly_left().open_chute("2026-10-01")
    tab.type("Cow's tag", "7")
    tab.click("Sole ulcer, left hind")
    tab.type("Treatment or note", "Block")
    wait(3s)
    choose_same_cow(tab)
    tab.reload()
    expect tab.value("Cow's tag") == "7" and tab.value("Treatment or note") == "Block"
    expect tab.is_visible("Save 1 problem")
  })
}

test "an offer that a farmer's move has overtaken is refused" with scenarios, test_tabs {
  play(() => {
    farm = wrongly_left(is_moved_again: false)
    tab = farm.open_chute("2026-10-01")
    tab.type("Cow's tag", "7")
    tab.click("Same cow")
    farm.move("7", farm.add_pen("B"), "2026-09-01")
    wait(each(0s, 5s))
    tab.click("Join them")
    expect tab.has_text(css("body"), out_of_date) and herd_of(farm).size == 2
    choose_same_cow(tab)
    expect herd_of(farm) == ["7: A 2026-01-01; B 2026-09-01; seen 2026-06-01"]
  })
}

test "two trimmers join her while the farmer moves her, and nothing is lost" with scenarios {
  play(() => {
    farm = wrongly_left()
    joining = Server.same_cow.join(farm.id, Seen.of(offer_for(farm, farm.cow_id("7"))))
    moving = Server.moves.record(farm.id, [:wearer_of("7")], farm.add_pen("C"), day("2026-02-01"))
    simulate(only: [], () => {
      statuses = tasks.map_index(3, i => {
        if i == 0 {
          farm.farmer.post_call(moving).status()
        } else {
          farm.trimmer.post_call(joining).status()
        }
      })

      expect statuses.sorted() == [200, 200, 400]
      expect herd_of(farm) == ["7: A 2026-01-01; C 2026-02-01; B 2026-09-01; seen 2026-06-01"]
    })
  })
}

// ## Any run of wrong leavings

type Yard = a | b

// What happens to a cow on one day. At its end, the farmer may say that she has left.
data DiaryDay { moved_to: Yard?, has_ulcer: Bool?, is_said_to_leave: Bool }

type Diary = List<DiaryDay> where 4 <= it.size <= 8

// Cow 8 lives the same life, and the farmer makes no mistake about her.
test "however often a cow is said to have left, the trimmer can make her record whole" (
  diary: Diary,
) with scenarios, test_tabs {
  set_time_limit(2m)
  play(() => {
    farm = new_farm()
    pens = Yard.all.map(pen => farm.add_pen(state.Name(pen.name)))
    farm.move("7 8", pens[0], "2026-01-01")
    var is_listed = true
    for i, entry in diary {
      date = "2026-0{i + 2}-01"
      if entry.moved_to is some(pen) { farm.move("7 8", pens[Int(pen)], date) }
      if entry.has_ulcer is some(has_ulcer) {
        found = if has_ulcer { " sole-ulcer LH" } else { "" }
        _ = farm.examine(date, ["7{found}", "8{found}"])
      }

      is_listed = is_listed or entry.moved_to is not none or entry.has_ulcer is not none
      if is_listed and entry.is_said_to_leave {
        farm.leave("7", date)
        is_listed = false
      }
    }

    _ = farm.examine("2026-12-01", ["7 sole-ulcer LH", "8 sole-ulcer LH"])
    truth = copy herd_of(farm)[1]
    tab = farm.trimmer.open_tab("/farms/{farm.id}/cows/{farm.cow_id("7")}")
    while tab.is_visible("Same cow") { choose_same_cow(tab) }

    expect herd_of(farm) == [truth.replace("8:", "7:"), truth]
  })
}
