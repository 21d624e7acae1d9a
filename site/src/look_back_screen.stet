// The look-back period for each kind of problem. A trimmer sets them, and farmers can read them.
import editing { Draft }
import icons { Icon }
import widgets/dialog
import ../../src/account
import ../../src/kinds { KindDetails, ListedKind }
import ./form_parts { DialogFooter, Field }
import ./layout { PracticeLayout }
import ./words { days_in_words }

view LookBackScreen() at "/look-back" in PracticeLayout {
  live me = await Server.account.me()
  live listed = await Server.kinds.list()
  live longest = max(1, @listed.map(kind => kind.details.look_back).max() else 0)
  var is_adding = false

  <title>"Look-back periods"</title>
  <header>
    <hgroup>
      <h1>"Look-back periods"</h1>
      <p>
        "How long each problem takes to show. A case is traced to the pen she was in that long before."
      </p>
    </hgroup>
    if @me.is_trimmer {
      <button class="primary" on.click={@is_adding = true}>
        <Icon name={icons.plus}/>"Add a problem"
      </button>
    }
  </header>
  <ul class="list kinds">
    for kind in @listed {
      <KindRow kind={kind} longest={@longest} may_edit={@me.is_trimmer}/>
    }
  </ul>
  <p class="muted">
    if @me.is_trimmer {
      "The periods that came with the app are only a starting point. A change applies to every farm's report, including those of past visits."
    } else {
      "Your trimmer sets these."
    }
  </p>
  if @is_adding { <NewKindDialog on.close={@is_adding = false}/> }
}

view KindRow(kind: ListedKind, longest: Int, may_edit: Bool) {
  live details = kind.details
  var is_editing = false

  <li>
    <div class="name">
      <strong>{@details.name}</strong>
      if @details.is_retired { <span class="badge">"Retired"</span> }
    </div>
    <div class="track wide-only" aria-hidden="true">
      <div style.width="{@details.look_back * 100 / longest}%"></div>
    </div>
    <span class="period">{days_in_words(@details.look_back)}</span>
    if may_edit {
      <button class="ghost small" aria-label="Edit {@details.name}" on.click={@is_editing = true}>
        "Edit"
      </button>
    }
    if @is_editing { <KindEditor kind={kind} on.close={@is_editing = false}/> }
  </li>
}

view NewKindDialog(on.close) {
  var draft = Draft<KindDetails>.blank()

  <dialog.Dialog aria-label="New problem" on.close={on.close()}>
    <form
      edits={edit @draft}
      key={1}
      on.submit={
        await Server.kinds.add(form)
        await on.close()
      }
    >
      <h2>"New problem"</h2>
      <KindFields kind={edit @draft}/>
      <DialogFooter on.cancel={on.close()}/>
    </form>
  </dialog.Dialog>
}

view KindEditor(kind: ListedKind, on.close) {
  var draft = Draft.of(kind.details)

  <dialog.Dialog aria-label="Edit problem" on.close={on.close()}>
    <form
      edits={edit @draft}
      key={kind.id}
      on.submit={
        await Server.kinds.update(kind.id, form)
        await on.close()
      }
    >
      <h2>{kind.details.name}</h2>
      <KindFields kind={edit @draft}/>
      <DialogFooter on.cancel={on.close()}/>
    </form>
  </dialog.Dialog>
}

view KindFields(edit kind: Draft<KindDetails>) {
  <Field label="Name" value={edit @kind.name} required/>
  <Field label="Days to look back" inputmode="numeric" value={edit @kind.look_back} required/>
  <label>
    <input type="checkbox" checked={edit @kind.is_retired}/>
    "Retired: leave it off the examination form"
  </label>
}
