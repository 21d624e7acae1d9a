// One visit. The trimmer records each cow here, and the farmer reads what was found.
import calls
import editing { Draft }
import locale
import router
import widgets/dialog
import ../../src/account
import ../../src/kinds { ListedKind }
import ../../src/visit_sheet { ExaminedCow }
import ../../src/visits { ListedVisit }
import ./advice { Advice }
import ./exam_forms { ExamEditor, NewExamForm }
import ./examined_table { ExaminedTable }
import ./farm_layout { FarmLayout }
import ./form_parts { DialogFooter, Field }

view VisitScreen(farm: Text, id: Text) at "/farms/{farm}/visits/{id}" in FarmLayout {
  live me = await Server.account.me()
  live visit = await Server.visits.one(farm, id)
  live examined = await Server.visit_sheet.rows(farm, id)
  live known_kinds = await Server.kinds.list()
  live heading = "Visit on {locale.date(@visit.details.date)}"
  var is_editing = false

  <title>{@heading}</title>
  <header>
    <h1>{@heading}</h1>
    if @me.is_trimmer {
      <button on.click={@is_editing = true}>"Edit visit"</button>
    }
  </header>
  if @me.is_trimmer {
    <Chute farm={farm} visit={@visit} known_kinds={@known_kinds} examined={@examined}/>
  } else {
    <Summary visit={@visit}/>
    <ExaminedTable farm={farm} examined={@examined}/>
  }
  if @is_editing {
    <VisitEditor farm={farm} visit={@visit} on.close={@is_editing = false}/>
  }
}

view Summary(visit: ListedVisit) {
  <dl class="stats">
    <div><dt>"Examined"</dt><dd>{visit.examined}</dd></div>
    <div><dt>"New problem"</dt><dd>{visit.with_new}</dd></div>
    <div><dt>"Lingering"</dt><dd>{visit.with_lingering}</dd></div>
    <div><dt>"Sound"</dt><dd>{visit.sound}</dd></div>
  </dl>
  <Advice text={visit.details.advice}/>
}

// The form comes first, since the trimmer goes back to it for every cow.
view Chute(
  farm: Text,
  visit: ListedVisit,
  known_kinds: List<ListedKind>,
  examined: List<ExaminedCow>,
) {
  var corrected_id: Text? = none

  <div class="at-the-chute">
    <NewExamForm farm={farm} visit={visit.id} known_kinds={known_kinds}/>
    <div class="stack so-far">
      <Summary visit={visit}/>
      <ExaminedTable
        farm={farm}
        examined={examined}
        may_correct={true}
        on.correct={@corrected_id = value}
      />
    </div>
  </div>
  if examined.first_where(cow => cow.id == @corrected_id) is some(cow) {
    <ExamEditor
      farm={farm}
      visit={visit.id}
      known_kinds={known_kinds}
      cow={cow}
      on.close={@corrected_id = none}
    />
  }
}

view VisitEditor(farm: Text, visit: ListedVisit, on.close) {
  var draft = Draft.of(visit.details)
  live decision = calls.deciding_on(visit)

  fn delete() {
    is_sure = await dialog.confirm(
      "Delete this visit?",
      detail: "The findings for {visit.examined.with_noun("cow", "cows")} will go with it.",
      accept: "Delete it",
      is_destructive: true,
    )

    if is_sure {
      await Server.visits.delete(farm, @decision.seen)
      router.replace("/farms/{farm}/visits")
    }
  }

  <dialog.Dialog aria-label="Visit details" on.close={on.close()}>
    <form
      edits={edit @draft}
      key={visit.id}
      on.submit={
        await Server.visits.update(farm, visit.id, form)
        await on.close()
      }
    >
      <h2>"Visit details"</h2>
      <Field label="Day of the visit" type="date" value={edit @draft.date} required/>
      <label>
        "Advice for the farmer" <textarea rows="4" value={edit @draft.advice}></textarea>
      </label>
      <DialogFooter save="Save visit" on.cancel={on.close()}>
        <button type="button" class="ghost danger aside" on.click={await delete()}>
          "Delete visit"
        </button>
      </DialogFooter>
    </form>
  </dialog.Dialog>
}
