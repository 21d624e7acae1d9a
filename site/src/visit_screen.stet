// One visit. The trimmer records each cow here, and the farmer reads what was found.
import editing { Draft }
import locale
import widgets/dialog
import ../../src/account
import ../../src/visits { ListedVisit }
import ./farm_layout { FarmLayout }
import ./layout { Field }

view VisitScreen(farm: Text, id: Text) at "/farms/{farm}/visits/{id}" in FarmLayout {
  live me = await Server.account.me()
  live visit = await Server.visits.one(farm, id)
  live heading = "Visit on {locale.date(@visit.details.date)}"
  var is_editing = false

  <title>{@heading}</title>
  <header>
    <h1>{@heading}</h1>
    if @me.is_trimmer {
      <button on.click={@is_editing = true}>"Edit visit"</button>
    }
  </header>
  if not @visit.details.advice.is_blank() {
    <blockquote class="advice">
      <strong>"Trimmer's advice"</strong>{@visit.details.advice}
    </blockquote>
  }
  if @is_editing {
    <VisitEditor farm={farm} visit={@visit} on.close={@is_editing = false}/>
  }
}

view VisitEditor(farm: Text, visit: ListedVisit, on.close) {
  var draft = Draft.of(visit.details)

  <dialog.Dialog aria-label="Visit details" on.close={on.close()}>
    <form
      edits={edit @draft}
      key={visit.id}
      on.submit={
        await Server.visits.update(farm, visit.id, form)
        await on.close()
      }
    >
      <h2>"Visit details"</h2>
      <Field label="Day of the visit" type="date" value={edit @draft.date} required/>
      <label>
        "Advice for the farmer" <textarea rows="4" value={edit @draft.advice}></textarea>
      </label>
      <footer>
        <button type="button" on.click={on.close()}>"Cancel"</button>
        <button class="primary">"Save visit"</button>
      </footer>
    </form>
  </dialog.Dialog>
}
