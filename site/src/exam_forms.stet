// The forms that record an examination, and that correct or delete one.
import calls
import drafts
import editing { Draft }
import widgets/dialog
import widgets/toasts
import ../../share/tags
import ../../src/examinations { ExamDetails }
import ../../src/kinds { ListedKind }
import ../../src/visit_sheet { ExaminedCow }
import ./exam_fields { ExamFields }
import ./form_parts { DialogFooter }

pub view NewExamForm(farm: Text, visit: Text, known_kinds: List<ListedKind>) {
  var draft = Draft<ExamDetails>.blank()
  live count = @draft.findings.size
  live in_use = known_kinds.filter(kind => not kind.details.is_retired).map(kind => kind.id)

  <form
    class="card"
    aria-label="Next cow"
    edits={edit @draft}
    key={visit}
    on.submit={
      tag = tags.tidy(@draft.tag.text())
      await Server.examinations.record(farm, visit, form, in_use: @in_use)
      toasts.show("Saved cow {tag}.", kind: :success, duration: 2s)
      form.reset()
      Window.focus("next-cow")
    }
  >
    <ExamFields
      id="next-cow"
      farm={farm}
      visit={visit}
      known_kinds={known_kinds}
      exam={edit @draft}
    />
    <drafts.Autosave name="next cow"/>
    <button class="primary save">
      if @count == 0 { "Save as sound" } else { "Save {@count.with_noun("problem", "problems")}" }
    </button>
  </form>
}

pub view ExamEditor(
  farm: Text,
  visit: Text,
  known_kinds: List<ListedKind>,
  cow: ExaminedCow,
  on.close,
) {
  var draft = Draft.of(cow.details)
  live decision = calls.deciding_on(cow.details)

  fn delete() {
    question = "Delete cow {cow.details.tag}'s examination?"
    if await dialog.confirm(question, accept: "Delete it", is_destructive: true) {
      await Server.examinations.delete(farm, visit, cow.id, @decision.seen)
      await on.close()
    }
  }

  <dialog.Dialog aria-label="Correct an examination" on.close={on.close()}>
    <form
      edits={edit @draft}
      key={cow.id}
      on.submit={
        await Server.examinations.correct(farm, visit, cow.id, form)
        await on.close()
      }
    >
      <h2>"Correct cow {cow.details.tag}"</h2>
      <ExamFields
        id="corrected-cow"
        farm={farm}
        visit={visit}
        known_kinds={known_kinds}
        corrected={cow.id}
        exam={edit @draft}
      />
      <DialogFooter save="Save correction" on.cancel={on.close()}>
        <button type="button" class="ghost danger aside" on.click={await delete()}>"Delete"</button>
      </DialogFooter>
    </form>
  </dialog.Dialog>
}
