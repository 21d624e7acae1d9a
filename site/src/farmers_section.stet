// The people who can see a farm, whom a trimmer adds and removes.
import avatar { Avatar }
import widgets/dialog
import widgets/toasts
import ../../src/farmers { Farmer }
import ./form_parts { Field }

pub view FarmersSection(farm: Text, team: List<Farmer>, may_change: Bool) {
  <section>
    <hgroup>
      <h2>"Farmers"</h2>
      <p>"They see this herd and record its moves. They can't change the trimmer's findings."</p>
    </hgroup>
    if team.is_empty() { <p class="muted">"No farmer can see this farm yet."</p> }
    <ul class="list farmers">
      for farmer in team {
        <FarmerRow farm={farm} farmer={farmer} may_change={may_change}/>
      }
    </ul>
    if may_change { <NewFarmerForm farm={farm}/> }
  </section>
}

view FarmerRow(farm: Text, farmer: Farmer, may_change: Bool) {
  fn remove() {
    is_sure = await dialog.confirm(
      "Remove {farmer.name}?",
      detail: "They won't see this farm any more. The moves that they recorded will stay.",
      accept: "Remove farmer",
      is_destructive: true,
    )

    if is_sure { await Server.farmers.remove(farm, farmer.id) }
  }

  <li>
    <Avatar name={farmer.name}/>
    <div>{farmer.name}</div>
    if may_change {
      <button class="ghost small" aria-label="Remove {farmer.name}" on.click={await remove()}>
        "Remove"
      </button>
    }
  </li>
}

view NewFarmerForm(farm: Text) {
  <form
    class="inline-form"
    on.submit={
      news = match await Server.farmers.add(farm, form) {
        :added => "They already had an account, and can see this farm now."
        :invited => "We've emailed them a link to choose a password."
      }

      toasts.show(news, kind: :success)
      form.reset()
    }
  >
    <Field label="Their name" name="name" required autocomplete="off"/>
    <Field label="Their email" name="email" type="email" required autocomplete="off"/>
    <button>"Add farmer"</button>
  </form>
}
