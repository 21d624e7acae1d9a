import tasks
import server/scenarios { kill, start }
import ./fixtures { day, new_farm, TestFarm }
import ./main { play }
import ./pens

test "a cow is in the pen of her latest move, in whatever order they're entered" with scenarios {
  play(() => {
    willow = new_farm()
    (dry, fresh) = (willow.add_pen("Dry"), willow.add_pen("Fresh"))
    willow.move("10", fresh, "2027-02-01")
    willow.move("010 9 b2", dry, "2027-01-01")
    expect willow.whereabouts() == ["9 Dry", "10 Fresh", "B2 Dry"]
  })
}

test "a move can't be in the future, or to another farm's pen" with scenarios {
  play(() => {
    (willow, ash) = (new_farm(), new_farm("Ash Hill", "bo"))
    (dry, theirs) = (willow.add_pen("Dry"), ash.add_pen("Dry"))
    expect willow.move("1", dry, "2027-03-02") fails e and e.message == "That day hasn't come yet."
    expect willow.move("1", dry, "0027-03-01") fails e and e.message == "Check the year."
    expect willow.move("1", theirs, "2027-03-01") fails e and e.kind is :not_found
    expect willow.whereabouts().is_empty()
  })
}

test "if one cow has already gone elsewhere that day, none is moved" with scenarios {
  play(() => {
    willow = new_farm()
    (dry, fresh) = (willow.add_pen("Dry"), willow.add_pen("Fresh"))
    willow.move("2 2", dry, "2027-02-01")
    expect willow.move("1 2", fresh, "2027-02-01") fails e
      and e.message == "Cow 2 already moved to Dry that day. If that's wrong, undo it first."
    expect willow.whereabouts() == ["2 Dry"]
  })
}

test "two people move a new cow at once, and she ends up in one pen" with scenarios {
  play(() => {
    willow = new_farm()
    (clients, pen_ids) =
      ([copy willow.farmer, copy willow.trimmer], [willow.add_pen("A"), willow.add_pen("B")])
    simulate(only: [], () => {
      statuses = tasks.map_index(2, i => {
        clients[i].post_call(
          Server.moves.record(willow.id, [:wearer_of("7")], pen_ids[i], day("2027-02-01"))
        ).status()
      })

      expect statuses.count(status => status == 400) == 1
      expect willow.whereabouts() == [if statuses[0] == 400 { "7 B" } else { "7 A" }]
    })
  })
}

test "undoing a move puts her back, and forgets a cow who has no other record" with scenarios {
  play(() => {
    willow = new_farm()
    (dry, fresh) = (willow.add_pen("Dry"), willow.add_pen("Fresh"))
    willow.move("1", dry, "2027-01-01")
    willow.move("1 2", fresh, "2027-02-01")
    ids = [willow.cow_id("1"), willow.cow_id("2")]
    expect willow.farmer.send(Server.moves.undo(willow.id, ids, dry, day("2027-02-01"))) fails e
      and e.message == "Someone has changed that move since you saw it."

    willow.farmer.send(Server.moves.undo(willow.id, ids, fresh, day("2027-02-01")))
    kill()
    start([])
    expect willow.whereabouts() == ["1 Dry"]
  })
}

test "a pen that cows have lived in can't be removed" with scenarios {
  play(() => {
    willow = new_farm()
    dry = willow.add_pen("Dry")
    willow.move("1", dry, "2027-01-01")
    expect willow.farmer.send(Server.pens.remove(willow.id, dry)) fails e
      and e.message == "Cows have lived in that pen, so the reports still need it."
  })
}
