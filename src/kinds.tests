import test_tabs { css }
import server/scenarios
import ./account { signed_in, signed_up }
import ./main { play }

const ulcer = KindDetails { name: "Sole ulcer", look_back: 70 }

test "a trimmer changes a period and adds a kind, and a farmer reads them"
    with scenarios, test_tabs {
  play(() => {
    tab = signed_in("admin").open_tab("/look-back")
    tab.click("Edit Sole ulcer")
    tab.type("Days to look back", "400")
    tab.click("Save")
    expect tab.is_visible("Enter from 0 to 365 days.")
    tab.type("Days to look back", "60")
    tab.click("Save")

    tab.click("Add a problem")
    tab.type("Name", "Corn")
    tab.type("Days to look back", "84")
    tab.click("Save")

    anns_tab = signed_up("ann").open_tab("/look-back")
    expect anns_tab.texts(css(".kinds strong")).first() == "Corn"
    expect anns_tab.texts(css(".period"))
      == ["12 weeks", "3 weeks", "1 week", "6 weeks", "6 weeks", "60 days", "4 weeks", "8 weeks"]
    expect not anns_tab.is_visible("Add a problem") and not anns_tab.is_visible("Edit Corn")
  })
}

test "a farmer can't set a period" with scenarios {
  play(() => {
    (ann, shorter) = (signed_up("ann"), KindDetails { ..ulcer, look_back: 1 })
    expect ann.send(Server.kinds.update("sole-ulcer", Edit.of(ulcer, shorter))) fails e
      and e.kind is :forbidden
    expect ann.send(Server.kinds.add(shorter)) fails e and e.kind is :forbidden
  })
}

test "a period isn't saved over one that the trimmer hasn't seen" with scenarios {
  play(() => {
    trimmer = signed_in("admin")
    (first, second) =
      (KindDetails { ..ulcer, look_back: 60 }, KindDetails { ..ulcer, look_back: 80 })
    _ = trimmer.send(Server.kinds.update("sole-ulcer", Edit.of(ulcer, first)))
    expect trimmer.send(Server.kinds.update("sole-ulcer", Edit.of(ulcer, second))) fails _
    expect trimmer.send(Server.kinds.list()).any(kind => kind.details == first)
  })
}

test "two kinds can't share a name" with scenarios {
  play(() => {
    adding = Server.kinds.add(KindDetails { name: "sole ULCER", look_back: 7 })
    expect signed_in("admin").send(adding) fails e
      and e.message == "Sole ulcer is already on the list."
  })
}
