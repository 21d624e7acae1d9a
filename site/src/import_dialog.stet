// Takes a spreadsheet of moves.
import icons { Icon }
import uploads
import widgets/dialog
import widgets/toasts
import ../../src/move_import

const example = "Tag,Pen,Date\n412,Dry cows,2027-01-31\n415,Fresh cows,2027-02-02"

pub view ImportDialog(farm: Text, on.close) {
  // These are about the latest drop, and any that was still being sent when it came.
  var not_imported = 0
  var were_several = false

  fn receive(files: [File]) {
    if files.is_empty() { return }
    if not send.running { (@not_imported, @were_several) = (0, false) }
    @not_imported += files.size
    if files is [file] { send(file) } else { @were_several = true }
  }

  action send(file: File) {
    queue if running

    count = await uploads.send(file, () => await Server.move_import.upload(farm, file)) else return
    toasts.show("Imported {count.with_noun("new move", "new moves")}.", kind: :success)
    @not_imported -= 1
    if @not_imported == 0 { await on.close() }
  }

  <dialog.Dialog aria-label="Import moves" on.close={on.close()}>
    <div class="stack">
      <h2>"Import moves"</h2>
      <p>
        "Save a CSV file with these three columns. Any others are ignored, and so are moves that you've already recorded."
      </p>
      <pre>{example}</pre>
      <uploads.DropZone class="empty" on.files={receive(value)}>
        <uploads.FileButton
          class="primary"
          accept=".csv,text/csv"
          multiple={false}
          autofocus
          on.files={receive(value)}
        >
          <Icon name={icons.upload}/>"Choose a file"
        </uploads.FileButton>
        <p>"or drop it here"</p>
      </uploads.DropZone>
      if @were_several {
        <p class="alert danger" role="alert">"Drop one file at a time. Nothing was imported."</p>
      }
      <uploads.UploadList/>
      <button on.click={on.close()}>"Close"</button>
    </div>
  </dialog.Dialog>
}
