// How a farm is set up: its pens, its farmers and its name.
import editing { Draft }
import router
import widgets/dialog
import widgets/toasts
import ../../src/account
import ../../src/farmers
import ../../src/farms { FarmDetails }
import ../../src/pens
import ./farm_layout { FarmLayout }
import ./farmers_section { FarmersSection }
import ./form_parts { Field }
import ./pens_section { PensSection }

view SetupScreen(farm: Text) at "/farms/{farm}/setup" in FarmLayout {
  live me = await Server.account.me()
  live details = await Server.farms.details(farm)
  live farm_pens = await Server.pens.list(farm)
  live team = await Server.farmers.list(farm)

  <title>"Farm · {@details.name}"</title>
  <header>
    <hgroup><h1>{@details.name}</h1><p>{@details.place}</p></hgroup>
  </header>
  <PensSection farm={farm} listed={@farm_pens}/>
  <FarmersSection farm={farm} team={@team} may_change={@me.is_trimmer}/>
  if @me.is_trimmer { <DetailsSection farm={farm} details={@details}/> }
  if @me.is_admin { <DeleteSection farm={farm} name={@details.name}/> }
}

view DetailsSection(farm: Text, details: FarmDetails) {
  var draft = Draft.of(details)

  <section>
    <h2>"Details"</h2>
    <form
      class="inline-form"
      edits={edit @draft}
      key={farm}
      on.submit={
        await Server.farms.update(farm, form)
        toasts.show("The farm has been saved.", kind: :success)
      }
    >
      <Field label="Farm name" value={edit @draft.name} required/>
      <Field label="Where it is" value={edit @draft.place}/>
      <button>"Save farm"</button>
    </form>
  </section>
}

view DeleteSection(farm: Text, name: Text) {
  fn delete() {
    is_sure = await dialog.confirm(
      "Delete {name}?",
      detail: "All of its cows, moves, visits and findings will be erased. That can't be undone.",
      accept: "Delete everything",
      is_destructive: true,
    )

    if is_sure {
      await Server.farms.delete(farm)
      router.replace("/")
    }
  }

  <section>
    <div><button class="ghost danger" on.click={await delete()}>"Delete this farm"</button></div>
  </section>
}
