// A made-up farm for a trimmer to try the app on. Two of its pens really do hurt feet, and a third
// did until it was given mats.
import random { Rng }
import time { Date }
import server/backend { Staff, Tx, User }
import ../share/hooves { Finding, Foot }
import ../share/tags { Tag }
import ./dates
import ./examinations { ExamDetails }
import ./history { History }
import ./kinds
import ./moves
import ./pen_changes { ChangeDetails }
import ./state { Farm, FarmId, Findings, Name, Note, Pen, State, Visit }
import ./visits

// A cow goes round these pens in order, once for each calf. A pen's id is its case's name.
table Stage | title: Str       | days: Int | underfoot: Str {
  dry       | "Dry cows"       | 70        | "Straw yard, wet around the trough"
  fresh     | "Fresh cows"     | 56        | "Rubber matting, deep sand beds"
  high      | "High yielders"  | 91        | "Worn concrete, short cubicles"
  mid       | "Mid lactation"  | 84        | "Grooved concrete, mattresses"
  late      | "Late lactation" | 77        | "Slats, mattresses"
}

// The chance that a problem begins between two visits.
table risk(kind_id: Str, stage: Str, has_mats: Bool) -> F64 {
  "sole-ulcer"         | "high"  | _     => 0.2
  "sole-bruising"      | "high"  | _     => 0.19
  "digital-dermatitis" | "dry"   | _     => 0.17
  "white-line"         | "fresh" | false => 0.45
  _                    | _       | _     => 0.012
}

const herd_size = 180
const bought_in = 5  // These have no moves from before they arrived.
const visit_count = 6
const visits_before_mats = 3  // So the usual report, of the last three, is all after them.
const days_between_visits = 56
const days_recorded = 650  // enough for the longest look-back period from the first visit
const advice = "Ulcers are still coming from the high yielders. Could you look at their cubicles?"

export mutation add(staff: Staff, edit db: State, edit tx: Tx) -> FarmId {
  (farm_id, today) = (tx.new_id(), time.date(tx.now))
  db.farms.insert(farm_id, Farm { name: "Sample farm", place: "Made-up cows, to try things on" })
  for stage in Stage.all {
    db.pens.insert((farm_id, stage.name), Pen {
      name: Name(stage.title),
      note: Note(stage.underfoot),
    })
  }

  days =
    List.filled_by(visit_count, i => before(today, 3 + (visit_count - 1 - i) * days_between_visits))
  user = User.of_staff(staff)
  for day in days {
    invariant if (old db).is_consistent() { db.is_consistent() }
    invariant db.has_no_new_dates_after(dates.latest_today(tx.now), old db)

    visit_id = visits.start(user, edit db, edit tx, farm_id, day)
    if day == days.last() {
      db.visits.put((farm_id, visit_id), Visit { date: day, advice })
    }
  }

  mats_show_from = days[visits_before_mats]
  laid_on = history.look_back_date(mats_show_from, kinds.find(db, "white-line").look_back)
  mats = ChangeDetails { date: laid_on, text: "Laid rubber matting" }
  _ = pen_changes.record(user, edit db, edit tx, farm_id, Stage.fresh.name, mats)

  var rng = random.new(7)
  for number in 0..herd_size {
    invariant if (old db).is_consistent() { db.is_consistent() }
    invariant db.has_no_new_dates_after(dates.latest_today(tx.now), old db)

    var cow = History { cow_id: "", tag: "{101 + number * 3 + rng.below(3)}" }
    add_moves(edit cow, edit rng, today, if number < bought_in { 40 } else { days_recorded })
    days_here = days.filter(day => cow.pen_on(day) is not none)
    add_examinations(edit cow, edit rng, db, days_here, mats_show_from)
    save(user, edit db, edit tx, farm_id, cow)
  }

  farm_id
}

fn before(today: Date, days: Int) -> Date { today.plus_days(-days) else panic("that's recent") }

fn add_moves(edit cow: History, edit rng: Rng, today: Date, days_on_farm: Int) {
  var days_ago = days_on_farm + 7 * rng.below(1 + days_on_farm / 50)
  var turn = rng.below(Stage.all.size)
  while days_ago >= 0 {
    stage = Stage.all[turn % Stage.all.size]
    cow.moves.push(history.Move { date: before(today, days_ago), pen_id: stage.name })
    days_ago -= stage.days + 7 * rng.between(-2, 2)
    turn += 1
  }
}

fn add_examinations(
  edit cow: History,
  edit rng: Rng,
  db: State,
  days: [Date],
  mats_show_from: Date,
) {
  offered = kinds.all(db).map(((id, _)) => id)  // The sample has cases of retired kinds too.
  var findings = List<Finding>()
  for date in days {
    if not cow.examinations.is_empty() and findings.is_empty() and rng.chance(0.3) { continue }
    findings.retain(_ => rng.chance(0.3))
    for (kind_id, kind) in kinds.all(db) {
      pen_id = cow.pen_back_then(date, kind.look_back) else "high"
      finding = Finding {
        kind_id,
        foot: if rng.chance(0.85) { Foot.all[2 + rng.below(2)] } else { Foot.all[rng.below(2)] },
      }

      if rng.chance(risk(kind_id, pen_id, date >= mats_show_from)) and not findings.has(finding) {
        findings.push(finding)
      }
    }

    cow.examinations.push(history.Examination { date, findings, offered })
  }
}

// This uses the same mutations as the screens, so the sample follows the same rules.
fn save(user: User, edit db: State, edit tx: Tx, farm_id: FarmId, cow: History) {
  claim tx.now == old tx.now
  claim if succeeds and (old db).is_consistent() { db.is_consistent() }
  claim if succeeds {
    db.has_no_new_dates_after(dates.latest_today(tx.now), old db)
  }

  tag = Tag(cow.tag)
  for move in cow.moves {
    invariant if (old db).is_consistent() { db.is_consistent() }
    invariant db.has_no_new_dates_after(dates.latest_today(tx.now), old db)

    moves.record(user, edit db, edit tx, farm_id, [:wearer_of(tag)], move.pen_id, move.date)
  }

  for examination in cow.examinations {
    invariant if (old db).is_consistent() { db.is_consistent() }
    invariant db.has_no_new_dates_after(dates.latest_today(tx.now), old db)

    details = ExamDetails { tag, findings: Findings(examination.findings) }
    visit_id = visits.start(user, edit db, edit tx, farm_id, examination.date)
    examinations.record(
      user,
      edit db,
      edit tx,
      farm_id,
      visit_id,
      details,
      in_use: examination.offered,
    )
  }
}
