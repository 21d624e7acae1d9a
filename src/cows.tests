import test_tabs { css }
import server/scenarios
import ./fixtures { new_farm, rows }
import ./main { play }

test "a farmer pastes a list of tags into a pen, and moves the ones that she ticks"
    with scenarios, test_tabs {
  play(() => {
    willow = new_farm()
    _ = (willow.add_pen("Dry"), willow.add_pen("Fresh"))
    tab = willow.farmer.open_tab("/farms/{willow.id}/cows")
    expect tab.is_visible("No cows yet")
    tab.click("Move cows")
    tab.paste(css("#moved-cows"), "10, 09 11\n10\n")
    expect tab.is_visible("New to the herd: 10, 9, 11")
    tab.type("To pen", "Dry")
    tab.type("Day of the move", "2027-01-05")
    tab.click("Save move")

    tab.click("Select 9")
    tab.click("Select 11")
    tab.click("Move 2 cows")
    expect tab.count(css(".newcomers")) == 0
    tab.type("To pen", "Fresh")
    tab.click("Save move")
    expect rows(tab, "Cows")
      == ["9 | Fresh | Mar 1, 2027", "10 | Dry | Jan 5, 2027", "11 | Fresh | Mar 1, 2027"]
    expect tab.is_visible("3 cows in the herd") and tab.is_visible("Move cows")
  })
}

test "the form says what's wrong with a move" with scenarios, test_tabs {
  play(() => {
    willow = new_farm()
    _ = willow.add_pen("Dry")
    tab = willow.farmer.open_tab("/farms/{willow.id}/cows")
    tab.click("Move cows")
    tab.type("To pen", "Dry")
    tab.click("Save move")
    expect tab.is_visible("Choose from 1 to 2,000 cows.")
    tab.paste(css("#moved-cows"), "12?,")
    tab.click("Save move")
    expect tab.has_text(css("dialog"), "A tag is up to 20 letters, digits or hyphens.")
  })
}
