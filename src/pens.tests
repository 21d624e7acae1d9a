import test_tabs { css }
import server/scenarios
import ./fixtures { new_farm }
import ./main { play }

test "a farmer adds, renames and removes pens" with scenarios, test_tabs {
  play(() => {
    willow = new_farm()
    tab = willow.farmer.open_tab("/farms/{willow.id}/setup")
    for name in ["Pen 10", "Pen 2", "Dry"] {
      tab.type("New pen", name)
      tab.click("Add pen")
    }

    expect tab.texts(css(".pens strong")) == ["Dry", "Pen 2", "Pen 10"]
    tab.click("Edit Dry")
    tab.type("Pen name", "Straw yard")
    tab.click("Save pen")
    tab.click("Remove Pen 2")
    tab.click("Remove pen")
    expect tab.texts(css(".pens strong")) == ["Pen 10", "Straw yard"]

    willow.move("1", willow.add_pen("Used"), "2027-01-01")
    tab.reload()
    expect tab.is_visible("Edit Used") and not tab.is_visible("Remove Used")
  })
}

test "two pens of one farm can't share a name" with scenarios {
  play(() => {
    (willow, ash) = (new_farm(), new_farm("Ash Hill", "bo"))
    (_, _, fresh) = (willow.add_pen("Dry"), ash.add_pen("Dry"), willow.add_pen("Fresh"))
    expect willow.add_pen("dry ") fails e and e.message == "There's already a pen called Dry."

    change = Edit.of(PenDetails { name: "Fresh" }, PenDetails { name: "DRY" })
    expect willow.farmer.send(Server.pens.update(willow.id, fresh, change)) fails e
      and e.message == "There's already a pen called Dry."
  })
}
