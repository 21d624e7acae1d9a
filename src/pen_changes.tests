import tasks
import test_tabs { css }
import server/scenarios { stored_rows }
import ./farms
import ./fixtures { day, new_farm, TestFarm }
import ./main { play }
import ./pen_report
import ./pens

fn change(date: Str, text: ChangeText = "New mats") -> ChangeDetails {
  ChangeDetails { date: day(date), text }
}

fn saved() -> List<Text> {
  stored_rows("pen_changes").map(row => "{row.key} {row.value}")
}

test "a pen has one change a day, which isn't in the future or before 2000" with scenarios {
  play(() => {
    farm = new_farm()
    (a, b) = (farm.add_pen("A"), farm.add_pen("B"))
    mats = farm.record_change(a, "2026-04-22", "New mats")
    _ = farm.record_change(a, "2026-08-01", "Sand beds")
    _ = farm.record_change(b, "2026-08-01", "Sand beds")
    before = saved()
    for (date, why) in [
      ("2026-08-01", "This pen already has a change on that day."),
      ("2027-03-02", "That day hasn't come yet."),
      ("1999-12-31", "Check the year."),
    ] {
      expect farm.record_change(a, date, "Fans") fails e and e.message == why
      correction = Edit.of(change("2026-04-22"), change(date))
      expect farm.farmer.send(Server.pen_changes.correct(farm.id, a, mats, correction)) fails e
        and e.message == why
    }

    expect farm.record_change("nowhere", "2026-01-01", "Fans") fails e and e.kind is :not_found
    expect saved() == before and before.size == 3

    reworded = change("2026-04-22", "Rubber mats")
    correction = Edit.of(change("2026-04-22"), reworded)
    expect farm.trimmer.send(Server.pen_changes.correct(farm.id, a, mats, correction)) == reworded
    listed = farm.farmer.send(Server.pen_report.show(farm.id, a, :all, none)).changes
    expect listed.map(it => it.details) == [change("2026-08-01", "Sand beds"), reworded]
  })
}

test "a change has 1 to 200 characters" with scenarios {
  play(() => {
    farm = new_farm()
    pen = farm.add_pen("A")
    for (text, status) in [("", 400), ("  ", 400), ("é".repeat(201), 400), ("é".repeat(200), 200)] {
      details = "\{\"date\":\"2026-04-22\",\"text\":\"{text}\"}"
      body = "\{\"farm_id\":\"{farm.id}\",\"pen_id\":\"{pen}\",\"details\":{details}}"
      expect farm.farmer.post("/_calls/pen_changes/record", body).status() == status
      expect saved().size == (if status == 200 { 1 } else { 0 })
    }
  })
}

test "two people record a pen's 20th change, or one day's, at once" with scenarios {
  play(() => {
    farm = new_farm()
    (full, other) = (farm.add_pen("Full"), farm.add_pen("Other"))
    first = farm.record_change(full, "2026-01-01", "New mats")
    for number in 2..20 {
      _ = farm.record_change(full, "2026-01-{number.zero_pad(2)}", "Fans")
    }

    clients = [copy farm.farmer, copy farm.trimmer]
    for (pen, dates) in [
      (full, ["2026-02-01", "2026-02-02"]),
      (other, ["2026-02-01", "2026-02-01"]),
    ] {
      statuses = tasks.map_index(2, i => {
        clients[i].post_call(Server.pen_changes.record(farm.id, pen, change(dates[i]))).status()
      })

      expect statuses.sorted() == [200, 400]
    }

    expect farm.record_change(full, "2026-03-01", "Fans") fails e
      and e.message == "A pen can have up to 20 changes."
    expect saved().size == 21

    // A full pen's changes can still be corrected, and removing one makes room.
    moved = change("2025-12-31")
    correction = Edit.of(change("2026-01-01"), moved)
    _ = farm.farmer.send(Server.pen_changes.correct(farm.id, full, first, correction))
    stale = Seen.of(change("2026-01-01"))
    expect farm.trimmer.send(Server.pen_changes.remove(farm.id, full, first, stale)) fails e
      and e.message.contains("changed since you saw it")
    farm.trimmer.send(Server.pen_changes.remove(farm.id, full, first, Seen.of(moved)))
    _ = farm.record_change(full, "2026-03-01", "Fans")
  })
}

test "to another farm's farmer, a pen's changes are those of a farm that doesn't exist"
    with scenarios {
  play(() => {
    (willow, ash) = (new_farm(), new_farm("Ash Hill", "bo"))
    pen = willow.add_pen("A")
    (id, was) = (willow.record_change(pen, "2026-04-22", "New mats"), change("2026-04-22"))
    (before, bo, now) = (saved(), copy ash.farmer, change("2026-05-01"))
    refusals = [copy willow.id, "nowhere"].map(farm => {
      replies = [
        bo.post_call(Server.pen_report.show(farm, pen, :all, none)),
        bo.post_call(Server.pen_changes.record(farm, pen, now)),
        bo.post_call(Server.pen_changes.correct(farm, pen, id, Edit.of(was, now))),
        bo.post_call(Server.pen_changes.remove(farm, pen, id, Seen.of(was))),
      ]

      replies.map(reply => (reply.status(), copy reply.body))
    })

    expect refusals[0] == refusals[1] and refusals[0].all(((status, _)) => status == 404)
    expect saved() == before
  })
}

test "changes go when their pen or their farm does, and no others" with scenarios {
  play(() => {
    (willow, ash) = (new_farm(), new_farm("Ash Hill", "bo"))
    (spare, kept) = (willow.add_pen("Spare"), willow.add_pen("Kept"))
    for pen in [spare, kept] { _ = willow.record_change(pen, "2026-04-22", "New mats") }
    _ = ash.record_change(ash.add_pen("Spare"), "2026-04-22", "Fans")

    willow.farmer.send(Server.pens.remove(willow.id, spare))
    expect saved().size == 2 and not saved().any(row => row.contains(spare))
    willow.trimmer.send(Server.farms.delete(willow.id))
    expect saved().size == 1 and saved()[0].contains("Fans")
  })
}

test "on a pen's screen, a farmer or the trimmer records, corrects and removes changes"
    with scenarios, test_tabs {
  play(() => {
    farm = new_farm()
    _ = farm.add_pen("Spare")
    tab = each(copy farm.farmer, copy farm.trimmer).open_tab("/farms/{farm.id}/setup")
    tab.click(css(".pens a"))
    expect tab.is_visible("No change has been recorded yet.") and tab.is_visible("No visits yet")
    for (text, date) in [
      ("Sand beds", "2026-08-01"), ("Mats", "2026-04-22"), ("Fans", "2026-08-01"),
    ] {
      tab.type("What changed", text)
      tab.type("Day of the change", date)
      tab.click("Record change")
    }

    expect tab.is_visible("This pen already has a change on that day.")
    expect tab.texts(css(".change hgroup > *"))
      == ["Sand beds", "Aug 1, 2026", "Mats", "Apr 22, 2026"]

    tab.click("Correct the change of Apr 22, 2026")
    tab.type("What was done", "New mats")
    tab.type("Day it was done", "2026-09-01")
    tab.click("Save change")
    expect tab.texts(css(".change hgroup > *"))
      == ["New mats", "Sep 1, 2026", "Sand beds", "Aug 1, 2026"]

    tab.click("Remove the change of Aug 1, 2026")
    tab.click("Remove change")
    expect tab.texts(css(".change h3")) == ["New mats"]

    tab.back()
    tab.click("Remove Spare")
    tab.click("Remove pen")
    expect tab.is_visible("There are no pens yet.") and saved() == []
  })
}
