// The buttons at the top of a cow's screen, and the forms that they open.
import editing { Draft }
import icons { Icon }
import router
import widgets/dialog
import ../../share/tags { Tag }
import ../../src/cow_record { CowRecord }
import ../../src/cows
import ./form_parts { DateField, DialogFooter, Field }
import ./move_one_dialog { MoveOneDialog }

type Action = move | leave | retag

// She's forgotten when that's taken away, and her screen then has nothing to show.
pub fn has_one_record(cow: CowRecord) -> Bool {
  cow.stays.size + cow.examinations.size + (if cow.left_on is none { 0 } else { 1 }) == 1
}

pub view CowActions(farm: Text, id: Text, cow: CowRecord, may_retag: Bool) {
  var chosen: Action? = none

  fn bring_back() {
    is_forgotten = has_one_record(cow)
    await Server.cows.bring_back(farm, id)
    if is_forgotten { router.replace("/farms/{farm}/cows") }
  }

  <div class="row">
    if cow.left_on is not none {
      <button class="ghost" on.click={await bring_back()}>"Bring her back"</button>
    } else {
      if may_retag {
        <button class="ghost" on.click={@chosen = :retag}>"Change tag"</button>
      }
      <button class="ghost" on.click={@chosen = :leave}>"She has left"</button>
    }
    <button class="primary" on.click={@chosen = :move}>
      <Icon name={icons.arrow_right_left}/>"Move her"
    </button>
  </div>
  match @chosen {
    some(:move) => <MoveOneDialog farm={farm} cow_id={id} tag={cow.tag} on.close={@chosen = none}/>
    some(:leave) => <LeaveDialog farm={farm} id={id} on.close={@chosen = none}/>
    some(:retag) => <RetagDialog farm={farm} id={id} tag={cow.tag} on.close={@chosen = none}/>
    none => {}
  }
}

view LeaveDialog(farm: Text, id: Text, on.close) {
  <dialog.Dialog aria-label="She has left the herd" on.close={on.close()}>
    <form
      on.submit={
        await Server.cows.leave(farm, id, form)
        await on.close()
      }
    >
      <h2>"She has left the herd"</h2>
      <p class="muted">"Her records stay in the reports, and her tag can go to another cow."</p>
      <DateField label="Day that she left"/>
      <DialogFooter on.cancel={on.close()}/>
    </form>
  </dialog.Dialog>
}

view RetagDialog(farm: Text, id: Text, tag: Tag, on.close) {
  var draft = Draft.of(tag)

  <dialog.Dialog aria-label="Change her tag" on.close={on.close()}>
    <form
      edits={edit @draft}
      key={id}
      on.submit={
        await Server.cows.retag(farm, id, form)
        await on.close()
      }
    >
      <h2>"Change her tag"</h2>
      <Field label="New tag" value={edit @draft} required autocomplete="off"/>
      <DialogFooter on.cancel={on.close()}/>
    </form>
  </dialog.Dialog>
}
