// The form that moves one cow, from her own screen.
import editing { Draft }
import widgets/dialog
import ../../src/moves
import ./destination_fields { Destination, DestinationFields }
import ./form_parts { DialogFooter }
import ./today { current_day }

pub view MoveOneDialog(farm: Text, cow_id: Text, tag: Str, on.close) {
  live today = current_day()
  var draft = Draft<Destination>.blank().preset((edit new) => new.date.set(@today.date))

  fn save(to: Destination) {
    await Server.moves.record(farm, [:cow(cow_id)], to.pen_id, to.date)
  }

  <dialog.Dialog aria-label="Move a cow" on.close={on.close()}>
    <form
      edits={edit @draft}
      key={cow_id}
      on.submit={
        await save(form)
        await on.close()
      }
    >
      <h2>"Move cow {tag}"</h2>
      <DestinationFields farm={farm} to={edit @draft}/>
      <DialogFooter save="Save move" on.cancel={on.close()}/>
    </form>
  </dialog.Dialog>
}
