// The form that moves a group of cows.
import drafts
import editing { Draft }
import widgets/dialog
import widgets/toasts
import ../../src/cows { ListedCow }
import ../../src/moves
import ./cow_choice { movers_in }
import ./cow_picker { CowPicker }
import ./destination_fields { DestinationFields }
import ./form_parts { DialogFooter }
import ./move_list { ListKeeper, MoveList }
import ./today { current_day }

// `ticked` has the cows who are chosen when it opens.
pub view MoveDialog(farm: Text, ticked: List<ListedCow> = [], on.saved, on.close) {
  live herd = Server.cows.list(farm)
  live today = current_day()
  var opened_on = @today.date  // A list keeps its date, however long it waits.
  var draft =
    Draft<MoveList>.blank().preset((edit new) => move_list.begin(edit new, ticked, @opened_on))

  fn save(list: MoveList) {
    movers = movers_in(list.cows)
    await Server.moves.record(farm, movers, list.to.pen_id, list.to.date)
    toasts.show("Moved {movers.size.with_noun("cow", "cows")}.", kind: :success)
  }

  <dialog.Dialog aria-label="Move cows" on.close={on.close()}>
    <form
      edits={edit @draft}
      key={farm}
      on.submit={
        await save(form)
        form.reset()
        await on.saved()
        await on.close()
      }
    >
      <h2>"Move cows"</h2>
      <CowPicker herd={@herd else []} cows={edit @draft.cows}/>
      <ListKeeper list={edit @draft} ticked={ticked}/>
      <DestinationFields farm={farm} to={edit @draft.to}/>
      <drafts.Autosave name="move"/>
      <DialogFooter save="Save move" discards_draft={true} on.cancel={on.close()}/>
    </form>
  </dialog.Dialog>
}
