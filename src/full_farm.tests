// What people are told when a farm is full. test/full_farm.mjs also takes one to 200,000 moves.
import tasks
import test_tabs { css }
import server/scenarios
import ./farms
import ./fixtures { day, new_farm, TestFarm }
import ./main { play }
import ./move_import { import_moves }
import ./pens { PenDetails }
import ./state { Name }

const too_many_cows = "A farm can hold up to 20,000 cows, counting those who have left."

fn herd_size(farm: TestFarm) -> Int { farm.farmer.send(Server.farms.list())[0].cows }

test "a list or an import stops at 20,000 cows, and the trimmer doesn't" with scenarios {
  set_time_limit(3m)
  play(() => {
    farm = new_farm()
    dry = farm.add_pen("Dry")
    for tags in List.filled_by(19_999, i => "{i}").chunks(2_000) {
      farm.move(tags.join(" "), dry, "2027-01-01")
    }

    expect farm.move("a b", dry, "2027-01-01") fails e and e.message == too_many_cows
    expect import_moves(farm, "tag,pen,date\na,Dry,2027-01-01\nb,Dry,2027-01-01") fails e
      and e.message == "Line 3: {too_many_cows} Nothing was imported."
    expect herd_size(farm) == 19_999

    farm.move("a a", dry, "2027-01-01")
    _ = farm.examine("2027-02-01", ["b"])
    expect herd_size(farm) == 20_001
    farm.move("1 b", dry, "2027-02-01")
    expect import_moves(farm, "tag,pen,date\n1,Dry,2027-02-01\n2,Dry,2027-02-01") == 1
    expect farm.move("1 c", dry, "2027-02-02") fails e and e.message == too_many_cows
  })
}

test "two people add the 500th pen at once, and the page says why there's no more"
    with scenarios, test_tabs {
  set_time_limit(3m)
  play(() => {
    farm = new_farm()
    for number in 1..500 { _ = farm.add_pen(Name("Pen {number}")) }

    clients = [copy farm.farmer, copy farm.trimmer]
    statuses = tasks.map_index(2, i => {
      clients[i].post_call(Server.pens.add(farm.id, PenDetails { name: Name("Last {i}") })).status()
    })

    expect statuses.sorted() == [200, 400]
    tab = farm.farmer.open_tab("/farms/{farm.id}/setup")
    tab.type("New pen", "One more")
    tab.click("Add pen")
    expect tab.is_visible("A farm can hold up to 500 pens.") and tab.count(css(".pens li")) == 500
  })
}
