// What has been done to a pen, with the forms that record and correct it.
import calls
import editing { Draft }
import locale
import widgets/dialog
import ../../src/change_report { ListedChange }
import ../../src/pen_changes
import ./change_effects { ChangeEffects }
import ./form_parts { DateField, DialogFooter, Field }

pub view ChangesSection(farm: Text, pen: Text, listed: List<ListedChange>) {
  <section>
    <hgroup>
      <h2>"Changes to this pen"</h2>
      <p>
        "How many checks found a new case, at any visit, in cows who were here before and after each change. A check is an exam that looked for the problem, as her previous one did. If the other pens went the same way, it may be the weather."
      </p>
    </hgroup>
    <form
      class="inline-form"
      on.submit={
        _ = await Server.pen_changes.record(farm, pen, form)
        form.reset()
      }
    >
      <Field label="What changed" name="text" placeholder="New mats" required autocomplete="off"/>
      <DateField label="Day of the change"/>
      <button class="primary">"Record change"</button>
    </form>
    if listed.is_empty() {
      <p class="muted">"No change has been recorded yet."</p>
    } else {
      <ul class="changes">
        for change in listed { <ChangeCard farm={farm} pen={pen} change={change}/> }
      </ul>
    }
  </section>
}

view ChangeCard(farm: Text, pen: Text, change: ListedChange) {
  live day = locale.date(change.details.date)
  live decision = calls.deciding_on(change.details)
  var is_editing = false

  fn remove() {
    is_sure = await dialog.confirm(
      "Remove the change of {@day}?",
      detail: change.details.text,
      accept: "Remove change",
      is_destructive: true,
    )

    if is_sure {
      await Server.pen_changes.remove(farm, pen, change.id, @decision.seen)
    }
  }

  <li class="card change">
    <div class="what">
      <hgroup><h3>{change.details.text}</h3><p>{@day}</p></hgroup>
      <button
        class="ghost small"
        aria-label="Correct the change of {@day}"
        on.click={@is_editing = true}
      >
        "Correct"
      </button>
      <button
        class="ghost small"
        aria-label="Remove the change of {@day}"
        on.click={await remove()}
      >
        "Remove"
      </button>
    </div>
    <ChangeEffects change={change}/>
    if @is_editing {
      <ChangeEditor farm={farm} pen={pen} change={change} on.close={@is_editing = false}/>
    }
  </li>
}

view ChangeEditor(farm: Text, pen: Text, change: ListedChange, on.close) {
  var draft = Draft.of(change.details)

  <dialog.Dialog aria-label="Correct a change" on.close={on.close()}>
    <form
      edits={edit @draft}
      key={change.id}
      on.submit={
        await Server.pen_changes.correct(farm, pen, change.id, form)
        await on.close()
      }
    >
      <h2>"Correct a change"</h2>
      <Field label="What was done" value={edit @draft.text} required autofocus/>
      <Field label="Day it was done" type="date" value={edit @draft.date} required/>
      <DialogFooter save="Save change" on.cancel={on.close()}/>
    </form>
  </dialog.Dialog>
}
