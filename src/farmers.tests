import test_tabs { becomes_true, css, wait }
import server/scenarios { anonymous, checkpoint }
import ./account { mailed_code, signed_in }
import ./fixtures { add_farmer, new_farm }
import ./main { play }
import ./reset
import ./farms
import ./people { invited }

test "a farmer who is invited to a farm chooses a password and finds it" with scenarios, test_tabs {
  play(() => {
    willow = new_farm()
    (tab, since) = (willow.trimmer.open_tab("/farms/{willow.id}/setup"), checkpoint())
    tab.type("Their name", "Cy")
    tab.type("Their email", "cy@example.com")
    tab.click("Add farmer")
    expect tab.texts(css(".farmers li > div")) == ["ann", "Cy"]

    anonymous().send(Server.reset.set_password(mailed_code("cy", since), "a-password"))
    expect signed_in("cy").send(Server.farms.list()).map(farm => farm.name) == ["Willow Bank"]
  })
}

test "a farmer sees each of their farms, and no other" with scenarios {
  play(() => {
    (willow, ash, oak) = (new_farm(), new_farm("Ash Hill", "bo"), new_farm("Oak Lane", "cy"))
    add_farmer(ash.trimmer, ash.id, "ann")
    listed = willow.farmer.send(Server.farms.list())
    expect listed.map(farm => farm.name) == ["Ash Hill", "Willow Bank"]
    for id in [copy oak.id, "no-such-farm"] {
      expect willow.farmer.send(Server.farms.details(id)) fails e
        and e.message == "We can't find that farm."
    }
  })
}

test "a farmer can't add anyone, and nobody is added twice" with scenarios {
  play(() => {
    willow = new_farm()
    expect willow.farmer.send(Server.farmers.add(willow.id, "Bo", "bo@example.com")) fails e
      and e.kind is :forbidden
    expect willow.trimmer.send(Server.farmers.add(willow.id, "Ann", " ANN@example.com")) fails e
      and e.message == "They're already on this farm."
  })
}

test "a farmer who is removed loses the farm, even on an open screen" with scenarios, test_tabs {
  play(() => {
    willow = new_farm()
    anns_tab = willow.farmer.open_tab("/farms/{willow.id}/setup")
    expect not anns_tab.is_visible("Remove ann") and not anns_tab.is_visible("Add farmer")

    tab = willow.trimmer.open_tab("/farms/{willow.id}/setup")
    tab.click("Remove ann")
    tab.click("Remove farmer")
    expect becomes_true(10s, () => anns_tab.is_visible("We can't find that farm."))
    expect willow.farmer.send(Server.farms.list()).is_empty()
  })
}

test "withdrawing an invitation takes them off the farm" with scenarios {
  play(() => {
    willow = new_farm()
    add_farmer(willow.trimmer, willow.id, "cy")
    cy = copy willow.trimmer.send(Server.farmers.list(willow.id))[1]
    willow.trimmer.send(Server.people.withdraw(cy.id))
    expect willow.trimmer.send(Server.farmers.list(willow.id)).map(it => it.name) == ["ann"]
  })
}

test "adding someone whose invitation has expired sends a new one" with scenarios, test_tabs {
  play(() => {
    (willow, ash) = (new_farm(), new_farm("Ash Hill", "bo"))
    add_farmer(willow.trimmer, willow.id, "cy")
    wait(200h)
    since = checkpoint()
    expect ash.trimmer.send(Server.farmers.add(ash.id, "Cy", "cy@example.com")) is :invited
    anonymous().send(Server.reset.set_password(mailed_code("cy", since), "a-password"))
    expect signed_in("cy").send(Server.farms.list()).size == 2
  })
}

type Account = missing | invited | expired | active

test "whoever the trimmer is told has been added can get to the farm" with scenarios, test_tabs {
  (account, is_disabled, is_on_farm) = (each(Account.all), each(false, true), each(false, true))
  if account is :missing and (is_disabled or is_on_farm) { return }
  play(() => {
    (willow, ash) = (new_farm(), new_farm("Ash Hill", "bo"))
    if account is :active { _ = invited("cy") }
    if account is not :missing {
      add_farmer(willow.trimmer, if is_on_farm { willow.id } else { ash.id }, "cy")
    }

    wait(if account is :expired { 200h } else { 1h })
    for person in willow.trimmer.send(Server.people.list()) {
      if is_disabled and person.name == "cy" {
        willow.trimmer.send(Server.people.set_disabled(person.id, true))
      }
    }

    (adding, since) = (Server.farmers.add(willow.id, "Cy", "cy@example.com"), checkpoint())
    if is_disabled or (account is :active and is_on_farm) {
      expect willow.trimmer.send(adding) fails e and e.kind is :invalid
      return
    }

    if willow.trimmer.send(adding) is :invited {
      anonymous().send(Server.reset.set_password(mailed_code("cy", since), "a-password"))
    }

    expect signed_in("cy").send(Server.farms.details(willow.id)).name == "Willow Bank"
  })
}
