// Forms that are left open for days. A scene starts on 2027-03-01.
import test_tabs { BrowserTab, css }
import server/scenarios { wait }
import ./cow_record
import ./fixtures { day, new_farm }
import ./main { play }
import ./pen_report
import ./visits

fn open_pen() -> BrowserTab {
  farm = new_farm()
  pen = farm.add_pen("A")
  farm.farmer.open_tab("/farms/{farm.id}/pens/{pen}")
}

// Returns the days of the pen's changes.
fn record_mats(tab: BrowserTab) -> List<Text> {
  tab.type("What changed", "Mats")
  tab.click("Record change")
  tab.texts(css(".change hgroup > p"))
}

test "a change on a screen that was left open is dated today, and can't be later"
    with scenarios, test_tabs {
  set_time_limit(2m)
  is_entered = each(false, true)
  play(() => {
    tab = open_pen()
    wait(48h)
    if is_entered {
      tab.type("Day of the change", "2027-03-05")
      expect record_mats(tab).is_empty() and tab.count(css(".field-error")) == 1
      tab.type("Day of the change", "2027-03-03")
    }

    expect tab.value("Day of the change") == "2027-03-03"
    expect record_mats(tab) == ["Mar 3, 2027"]
  })
}

test "a day that was entered stays, and the next change starts at today" with scenarios, test_tabs {
  set_time_limit(2m)
  (entered, shown) = each(("2027-02-20", "Feb 20, 2027"), ("2027-03-01", "Mar 1, 2027"))
  play(() => {
    tab = open_pen()
    tab.type("Day of the change", "2027-01-01")
    tab.type("Day of the change", entered)
    wait(48h)
    expect record_mats(tab) == [shown]
    expect record_mats(tab) == ["Mar 3, 2027", shown]
  })
}

// Every form that has a date. `opener` is the button that shows it.
table DatedForm | opener: Str                         | field: Str          | saver: Str      | starts_at_today: Bool {
  new_change    | ""                                  | "Day of the change" | "Record change" | true
  old_change    | "Correct the change of Jan 1, 2027" | "Day it was done"   | "Save change"   | false
  new_visit     | "Start a visit"                     | "Day of the visit"  | "Start"         | true
  old_visit     | "Edit visit"                        | "Day of the visit"  | "Save visit"    | false
  leaving       | "She has left"                      | "Day that she left" | "Save"          | true
  one_move      | "Move her"                          | "Day of the move"   | "Save move"     | true
  list_of_moves | "Move 1 cow"                        | "Day of the move"   | "Save move"     | true
}

// The scene starts just after 23:00 in Kiribati, so each form is left open until just past
// midnight.
test "every form accepts today, and one that's left alone saves it, but for a list of cows"
    with scenarios, test_tabs {
  set_time_limit(2m)
  (form, is_entered) = (each(DatedForm.all), each(true, false))
  today = "2027-03-02"
  if not is_entered and not form.starts_at_today { return }
  play(() => {
    farm = new_farm()
    pen = farm.add_pen("A")
    farm.move("7", pen, "2027-01-01")
    _ = farm.record_change(pen, "2027-01-01", "Fans")
    cow = farm.cow_id("7")
    screen = match form {
      :new_change | :old_change => "pens/{pen}"
      :new_visit => "visits"
      :old_visit => "visits/{farm.visit("2027-01-01")}"
      :leaving | :one_move => "cows/{cow}"
      :list_of_moves => "cows"
    }

    test_tabs.open_blank_tab(browser: "island").set_time_zone("Pacific/Kiritimati")
    tab = farm.trimmer.open_tab("/farms/{farm.id}/{screen}", browser: "island")
    if form is :list_of_moves { tab.click("Select 7") }
    if form is not :new_change { tab.click(form.opener) }
    wait(1h, jumps: 20)
    if form is :new_change { tab.type("What changed", "Mats") }
    if form is :one_move | :list_of_moves { tab.type("To pen", "A") }
    if is_entered { tab.type(form.field, today) }
    saved = if form is :list_of_moves and not is_entered { "2027-03-01" } else { today }
    expect tab.value(form.field) == saved
    tab.click(form.saver)
    hers = farm.farmer.send(Server.cow_record.show(farm.id, cow))
    days = match form {
      :new_change | :old_change => farm.farmer.send(
        Server.pen_report.show(farm.id, pen, :all, none)
      ).changes.map(it => it.details.date)
      :new_visit | :old_visit =>
        farm.farmer.send(Server.visits.list(farm.id)).map(it => it.details.date)
      :leaving => [hers.left_on].filter_map(it => it)
      :one_move | :list_of_moves => hers.stays.map(stay => stay.from)
    }

    expect days.max() == day(saved)
  })
}
