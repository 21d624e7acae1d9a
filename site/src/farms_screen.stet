// The first screen: every farm for a trimmer, and their own for a farmer.
import icons { Icon }
import locale
import router
import widgets/dialog
import ../../src/account
import ../../src/farms { ListedFarm }
import ../../src/sample_farm
import ./empty { Empty }
import ./form_parts { DialogFooter, Field }
import ./layout { PracticeLayout }

view FarmsScreen() at "/" in PracticeLayout {
  live me = await Server.account.me()
  live listed = await Server.farms.list()
  var is_adding = false

  // A farmer with one farm who opens the app goes straight to its report.
  task skip_list {
    if not @me.is_trimmer and router.arrival is :loaded and @listed is [only] {
      router.replace("/farms/{only.id}")
    }
  }

  <title>"Farms"</title>
  <header>
    <h1>"Farms"</h1>
    if @me.is_trimmer {
      <button class="primary" on.click={@is_adding = true}>
        <Icon name={icons.plus}/>"Add a farm"
      </button>
    }
  </header>
  if not @listed.is_empty() {
    <ul class="farm-cards">
      for farm in @listed { <FarmCard farm={farm}/> }
    </ul>
  } else if @me.is_trimmer {
    <Empty title="No farms yet">
      <p>"Add the first farm that you visit, or look around a made-up one."</p>
      <button
        on.click={
          id = await Server.sample_farm.add()
          router.push("/farms/{id}")
        }
      >
        "Add a sample farm"
      </button>
    </Empty>
  } else {
    <Empty title="You aren't on a farm yet">
      <p>"Give your trimmer the email address that you signed in with, and they'll add you."</p>
    </Empty>
  }
  if @is_adding { <NewFarmDialog on.close={@is_adding = false}/> }
}

view FarmCard(farm: ListedFarm) {
  <li class="card farm-card">
    <h2><a class="card-link" href="/farms/{farm.id}">{farm.name}</a></h2>
    <p class="muted">{farm.place}</p>
    <ul class="facts">
      <li><Icon name={icons.tag}/>{farm.cows.with_noun("cow", "cows")}</li>
      <li>
        <Icon name={icons.clipboard_list}/>
        if farm.last_visit is some(day) {
          "Last visited {locale.date(day)}"
        } else {
          "Not visited yet"
        }
      </li>
      <li>
        <Icon name={icons.users}/>
        if farm.farmers.is_empty() { "No farmer yet" } else { "{locale.list(farm.farmers)}" }
      </li>
    </ul>
  </li>
}

view NewFarmDialog(on.close) {
  <dialog.Dialog aria-label="New farm" on.close={on.close()}>
    <form
      on.submit={
        id = await Server.farms.add(form)
        router.push("/farms/{id}/setup")
      }
    >
      <h2>"New farm"</h2>
      <Field label="Farm name" name="name" required autocomplete="off" autofocus/>
      <Field label="Where it is" name="place" autocomplete="off"/>
      <DialogFooter save="Add farm" on.cancel={on.close()}/>
    </form>
  </dialog.Dialog>
}
