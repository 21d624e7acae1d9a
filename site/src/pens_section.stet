// A farm's pens, with the forms that add and edit them.
import editing { Draft }
import widgets/dialog
import ../../src/pens { ListedPen }
import ./form_parts { DialogFooter, Field }

const note_hint = "Grooved concrete, sand cubicles"

pub view PensSection(farm: Text, listed: List<ListedPen>) {
  <section>
    <hgroup>
      <h2>"Pens"</h2>
      <p>"Every place that cows live in, including yards and paddocks."</p>
    </hgroup>
    if listed.is_empty() { <p class="muted">"There are no pens yet."</p> }
    <ul class="list pens">
      for pen in listed { <PenRow farm={farm} pen={pen}/> }
    </ul>
    <form
      class="inline-form"
      on.submit={
        _ = await Server.pens.add(farm, form)
        form.reset()
      }
    >
      <Field label="New pen" name="name" required autocomplete="off"/>
      <Field label="What's underfoot" name="note" placeholder={note_hint} autocomplete="off"/>
      <button class="primary">"Add pen"</button>
    </form>
  </section>
}

view PenRow(farm: Text, pen: ListedPen) {
  live name = pen.details.name
  var is_editing = false

  fn remove() {
    is_sure = await dialog.confirm(
      "Remove {@name}?",
      detail: "Any changes that were recorded for it will go too.",
      accept: "Remove pen",
      is_destructive: true,
    )

    if is_sure { await Server.pens.remove(farm, pen.id) }
  }

  <li>
    <div>
      <strong><a href="/farms/{farm}/pens/{pen.id}">{@name}</a></strong>
      <small>{pen.details.note}</small>
    </div>
    if not pen.has_housed_cows {
      <button class="ghost small" aria-label="Remove {@name}" on.click={await remove()}>
        "Remove"
      </button>
    }
    <button class="ghost small" aria-label="Edit {@name}" on.click={@is_editing = true}>
      "Edit"
    </button>
    if @is_editing {
      <PenEditor farm={farm} pen={pen} on.close={@is_editing = false}/>
    }
  </li>
}

view PenEditor(farm: Text, pen: ListedPen, on.close) {
  var draft = Draft.of(pen.details)

  <dialog.Dialog aria-label="Edit pen" on.close={on.close()}>
    <form
      edits={edit @draft}
      key={pen.id}
      on.submit={
        await Server.pens.update(farm, pen.id, form)
        await on.close()
      }
    >
      <h2>"Edit {pen.details.name}"</h2>
      <Field label="Pen name" value={edit @draft.name} required autofocus/>
      <Field label="Floor and bedding" value={edit @draft.note} placeholder={note_hint}/>
      <DialogFooter save="Save pen" on.cancel={on.close()}/>
    </form>
  </dialog.Dialog>
}
