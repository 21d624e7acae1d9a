// One cow: where she has lived, and what the trimmer found.
import locale
import router
import widgets/dialog
import ../../src/account
import ../../src/cow_record { CowExamination, CowRecord, Stay }
import ../../src/moves
import ./case_list { CaseList, NotLifted }
import ./cow_actions { CowActions, has_one_record }
import ./cow_timeline { CowTimeline }
import ./farm_layout { FarmLayout }
import ./same_cow_offer { SameCowOffer }
import ./today { current_day }

view CowScreen(farm: Text, id: Text) at "/farms/{farm}/cows/{id}" in FarmLayout {
  live me = await Server.account.me()
  live cow = await Server.cow_record.show(farm, id)
  live today = current_day()

  <title>"Cow {@cow.tag}"</title>
  <header>
    <hgroup><h1>"Cow {@cow.tag}"</h1><p class="whereabouts">{whereabouts(@cow)}</p></hgroup>
    <CowActions farm={farm} id={id} cow={@cow} may_retag={@me.is_trimmer}/>
  </header>
  if @me.is_trimmer and @cow.earlier_wearer is some(offer) {
    <SameCowOffer farm={farm} offer={offer}/>
  }
  if not @cow.stays.is_empty() or not @cow.examinations.is_empty() {
    <CowTimeline cow={@cow} today={@today.date}/>
  }
  <div class="columns">
    <section>
      <h2>"Examinations"</h2>
      if @cow.examinations.is_empty() { <p class="muted">"She hasn't been examined yet."</p> }
      <ul class="list examinations">
        for examination in @cow.examinations.reversed() {
          <ExaminationRow farm={farm} examination={examination}/>
        }
      </ul>
    </section>
    <section>
      <h2>"Pens"</h2>
      if @cow.stays.is_empty() { <p class="muted">"No move has been recorded for her."</p> }
      <ul class="list pen-history">
        for stay in @cow.stays.reversed() key stay.from.day_number() {
          <StayRow farm={farm} cow_id={id} stay={stay} is_only_record={has_one_record(@cow)}/>
        }
      </ul>
    </section>
  </div>
}

fn whereabouts(cow: CowRecord) -> Text {
  if cow.left_on is some(day) { return "Left the herd on {locale.date(day)}" }
  stay = cow.stays.last() else return "No known pen"
  "In {stay.pen} since {locale.date(stay.from)}"
}

view ExaminationRow(farm: Text, examination: CowExamination) {
  <li>
    <a class="day" href="/farms/{farm}/visits/{examination.visit_id}">
      {locale.date(examination.date)}
    </a>
    <div>
      <CaseList cases={examination.cases}/>
      <NotLifted feet={examination.not_lifted}/>
      if not examination.note.is_blank() { <p class="note">{examination.note}</p> }
    </div>
  </li>
}

view StayRow(farm: Text, cow_id: Text, stay: Stay, is_only_record: Bool) {
  live description = "the move to {stay.pen} on {locale.date(stay.from)}"

  fn undo() {
    pen_id = copy stay.pen_id
    if await dialog.confirm("Undo {@description}?", accept: "Undo move", is_destructive: true) {
      is_forgotten = is_only_record
      await Server.moves.undo(farm, [cow_id], pen_id, stay.from)
      if is_forgotten { router.replace("/farms/{farm}/cows") }
    }
  }

  <li>
    <span class="day">{locale.date(stay.from)}</span>
    <div>{stay.pen}<small>"Recorded by {stay.recorded_by}"</small></div>
    <button class="ghost small" aria-label="Undo {@description}" on.click={await undo()}>
      "Undo"
    </button>
  </li>
}
