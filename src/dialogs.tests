// The buttons at the end of each dialog's form.
import test_tabs { css }
import server/scenarios
import ./fixtures { new_farm }
import ./main { play }
import ./pen_report { one_cow_farm }

type Screen = farms | look_back | setup | pen | visits | visit | cows | cow

// `opener` is the button that shows the form.
table DialogForm | screen: Screen | opener: Str                         | buttons: Str {
  new_farm       | :farms         | "Add a farm"                        | "Cancel, Add farm"
  new_kind       | :look_back     | "Add a problem"                     | "Cancel, Save"
  old_kind       | :look_back     | "Edit Foot rot"                     | "Cancel, Save"
  old_pen        | :setup         | "Edit A"                            | "Cancel, Save pen"
  old_change     | :pen           | "Correct the change of Jul 1, 2026" | "Cancel, Save change"
  new_visit      | :visits        | "Start a visit"                     | "Cancel, Start"
  old_visit      | :visit         | "Edit visit"                        | "Delete visit, Cancel, Save visit"
  correction     | :visit         | "Correct cow 7"                     | "Delete, Cancel, Save correction"
  list_of_moves  | :cows          | "Move cows"                         | "Cancel, Save move"
  one_move       | :cow           | "Move her"                          | "Cancel, Save move"
  leaving        | :cow           | "She has left"                      | "Cancel, Save"
  new_tag        | :cow           | "Change tag"                        | "Cancel, Save"
}

test "each form has its own buttons in order, and Cancel closes it" with scenarios, test_tabs {
  form = each(DialogForm.all)
  play(() => {
    (farm, pen) = one_cow_farm()
    visit = farm.examine("2026-06-01", ["7"])
    _ = farm.record_change(pen, "2026-07-01", "Mats")
    tab = farm.trimmer.open_tab(match form.screen {
      :farms => "/"
      :look_back => "/look-back"
      :pen => "/farms/{farm.id}/pens/{pen}"
      :visit => "/farms/{farm.id}/visits/{visit}"
      :cow => "/farms/{farm.id}/cows/{farm.cow_id("7")}"
      :setup | :visits | :cows => "/farms/{farm.id}/{form.screen.name}"
    })

    tab.click(form.opener)
    expect tab.texts(css("dialog form > footer > button")).join(", ") == form.buttons
    expect tab.count(css("dialog footer > .primary:last-child")) == 1
    expect tab.count(css("footer [autofocus]")) == (if form is :new_visit { 1 } else { 0 })
    tab.click("Cancel")
    expect tab.count(css("dialog")) == 0
  })
}

test "Enter starts today's visit as soon as its form opens" with scenarios, test_tabs {
  play(() => {
    farm = new_farm()
    tab = farm.trimmer.open_tab("/farms/{farm.id}/visits")
    tab.click("Start a visit")
    expect tab.is_focused("Start")
    tab.press("enter")
    expect tab.texts(css("h1")) == ["Visit on Mar 1, 2027"]
  })
}
