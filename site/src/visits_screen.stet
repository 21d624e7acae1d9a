// The trimmer's visits to one farm.
import icons { Icon }
import locale
import router
import extra/data_table { column }
import widgets/dialog
import ../../src/account
import ../../src/visits
import ./empty { Empty }
import ./farm_layout { FarmLayout }
import ./form_parts { DateField, DialogFooter }
import ./table_footer { TableFooter }

view VisitsScreen(farm: Text) at "/farms/{farm}/visits" in FarmLayout {
  live me = await Server.account.me()
  live listed = await Server.visits.list(farm)
  live columns = [
    column("details.date", "Day"),
    column("examined", "Cows examined"),
    column("with_new", "With new problems"),
    column("with_lingering", "With lingering ones"),
    column("details.advice", "Advice", sortable: false, cell_class: "wrap"),
  ]
  live table = data_table.table(@listed, visit => visit.id, @columns)
  var is_starting = false

  <title>"Visits"</title>
  <header>
    <h1>"Visits"</h1>
    if @me.is_trimmer {
      <button class="primary" on.click={@is_starting = true}>
        <Icon name={icons.plus}/>"Start a visit"
      </button>
    }
  </header>
  if @listed.is_empty() {
    <Empty title="No visits yet">
      <p>"The trimmer's findings will be here, a visit at a time."</p>
    </Empty>
  } else {
    <data_table.Table table={@table} label="Visits">
      view cell(visit, field) {
        if field == "details.date" {
          <a class="row-link" href="/farms/{farm}/visits/{visit.id}">
            {locale.date(visit.details.date)}
          </a>
        } else {
          "{@table.cell_text(visit, field)}"
        }
      }
    </data_table.Table>
    <TableFooter table={@table}/>
  }
  if @is_starting {
    <StartDialog farm={farm} on.close={@is_starting = false}/>
  }
}

view StartDialog(farm: Text, on.close) {
  <dialog.Dialog aria-label="New visit" on.close={on.close()}>
    <form
      on.submit={
        visit = await Server.visits.start(farm, form)
        router.push("/farms/{farm}/visits/{visit}")
      }
    >
      <h2>"New visit"</h2>
      <DateField label="Day of the visit"/>
      <DialogFooter save="Start" autofocus on.cancel={on.close()}/>
    </form>
  </dialog.Dialog>
}
