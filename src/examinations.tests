import tasks
import server/scenarios { anonymous, power_loss, start, stored_rows }
import ./fixtures { examination, new_farm }
import ./main { play }
import ./moves

test "a farmer or a visitor can't record, correct or delete a finding" with scenarios {
  play(() => {
    willow = new_farm()
    visit = willow.examine("2027-02-01", ["1 sole-ulcer LH"])
    (cow, found, before) =
      (willow.cow_id("1"), examination("1 sole-ulcer LH"), stored_rows("examinations"))
    for (client, kind) in [
      (copy willow.farmer, calls.CallErrorKind.forbidden),
      (anonymous(), calls.CallErrorKind.signed_out),
    ] {
      expect client.send(Server.examinations.record(willow.id, visit, examination("2"))) fails e
        and e.kind == kind
      change = Edit.of(found, examination("1"))
      expect client.send(Server.examinations.correct(willow.id, visit, cow, change)) fails e
        and e.kind == kind
      expect client.send(Server.examinations.delete(willow.id, visit, cow, Seen.of(found))) fails e
        and e.kind == kind
    }

    expect before.size == 1 and stored_rows("examinations") == before
  })
}

test "two trimmers record one cow at once, and she's recorded once" with scenarios {
  play(() => {
    willow = new_farm()
    visit = willow.visit("2027-02-01")
    simulate(only: [], () => {
      replies = tasks.map_index(2, _ => {
        willow.trimmer.post_call(Server.examinations.record(willow.id, visit, examination("7")))
      })

      expect replies.count(reply => reply.contains("already recorded at this visit")) == 1
      expect stored_rows("examinations").size == 1 and stored_rows("cows").size == 1
    })
  })
}

test "a finding outlasts a power cut, and isn't refused when it's sent again" with scenarios {
  play(() => {
    willow = new_farm()
    recording = Server.examinations.record(willow.id, willow.visit("2027-02-01"), examination("7"))
    same_call = willow.trimmer.with_header("idempotency-key", "k1")
    same_call.send(recording)
    power_loss()
    start([])
    expect stored_rows("examinations").size == 1
    same_call.send(recording)
    expect stored_rows("examinations").size == 1
  })
}

test "correcting a mistyped tag hands the findings over, and leaves no stray cow" with scenarios {
  play(() => {
    willow = new_farm()
    visit = willow.examine("2027-02-01", ["1402 foot-rot RF", "5"])
    (cow, typed) = (willow.cow_id("1402"), examination("1402 foot-rot RF"))
    to_five = Edit.of(typed, examination("5 foot-rot RF"))
    expect willow.trimmer.send(Server.examinations.correct(willow.id, visit, cow, to_five)) fails e
      and e.message.contains("already recorded")

    change = Edit.of(typed, examination("01042 foot-rot RF"))
    saved = willow.trimmer.send(Server.examinations.correct(willow.id, visit, cow, change))
    expect saved == examination("1042 foot-rot RF")
    expect willow.farmer.send(Server.cows.list(willow.id)).map(it => it.tag) == ["5", "1042"]
  })
}

test "an examination isn't deleted or corrected from a screen that's out of date" with scenarios {
  play(() => {
    willow = new_farm()
    visit = willow.examine("2027-02-01", ["1 foot-rot RF"])
    (cow, stale) = (willow.cow_id("1"), examination("1"))
    expect willow.trimmer.send(
      Server.examinations.delete(willow.id, visit, cow, Seen.of(stale))
    ) fails e and e.message.contains("changed since you saw it")
    change = Edit.of(stale, examination("1 thin-sole LF"))
    expect willow.trimmer.send(Server.examinations.correct(willow.id, visit, cow, change)) fails _
  })
}

test "a finding has to be of a known kind, at one of this farm's visits" with scenarios {
  play(() => {
    (willow, ash) = (new_farm(), new_farm("Ash Hill", "bo"))
    expect willow.examine("2027-02-01", ["1 sunburn LF"]) fails e
      and e.message == "There's no such kind of problem."
    elsewhere = Server.examinations.record(willow.id, ash.visit("2027-02-01"), examination("1"))
    expect willow.trimmer.send(elsewhere) fails e and e.kind is :not_found
  })
}

test "undoing an examined cow's only move doesn't remove her" with scenarios {
  play(() => {
    willow = new_farm()
    dry = willow.add_pen("Dry")
    willow.move("1", dry, "2027-01-01")
    _ = willow.examine("2027-02-01", ["1 foot-rot RF"])
    cow = willow.cow_id("1")
    willow.farmer.send(Server.moves.undo(willow.id, [copy cow], dry, fixtures.day("2027-01-01")))
    expect willow.cow_id("1") == cow
  })
}
