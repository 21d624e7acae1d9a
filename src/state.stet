// What the server saves, and the rules that every change has to follow. Rows are held in memory,
// and each change is synced to a log on disk before the reply is sent.
part consistency
part herd
part indexes

import time { Date }
import server/members
import server/private_rows { Private }
import server/saved_state
import server/store
import ../share/hooves { Finding, Foot }
import ../share/tags { Tag }
import ./dates
import ./roles { Role }

// A form shows the message that follows each `where`.
pub type UserName = Text
  where not it.is_blank() and it.char_count() <= 100, "Enter a name of up to 100 characters."

pub type Name = Text
  where not it.is_blank() and it.char_count() <= 60, "Enter a name of up to 60 characters."

pub type Place = Text where it.char_count() <= 100, "Keep this to 100 characters."

pub type Note = Text where it.char_count() <= 1_000, "Keep the note to 1,000 characters."

pub type ChangeText = Text
  where not it.is_blank() and it.char_count() <= 200, "Say what changed, in up to 200 characters."

pub type LookBack = Int where 0 <= it <= 365, "Enter from 0 to 365 days."

// What one farm may hold. Its cows include those who have left.
pub const max_cows = 20_000
pub const max_moves = 200_000
pub const max_pens = 500

pub const max_pen_changes = 20  // for each pen

pub type UserId = Text
pub type FarmId = Text
pub type PenId = Text
pub type CowId = Text
pub type VisitId = Text
pub type KindId = Text
pub type ChangeId = Text

// A kind of problem, such as a sole ulcer. It `is_added_later` if it joined the list once
// examinations had begun to save what they were `offered`.
pub data Kind {
  name: Name,
  look_back: LookBack,
  is_retired: Bool = false,
  is_added_later: Bool = false,
}

pub data Farm { name: Name, place: Place }

pub data Pen { name: Name, note: Note }

// Something that was done to a pen, such as laying new mats.
pub data PenChange { date: Date, text: ChangeText }

// A farm may give a tag to another cow once its first wearer has left.
pub data Cow { tag: Tag, left_on: Date? = none }

// Whether she hadn't left by that day. The day that she left is her last, so it counts. The claims
// and invariants that check its callers say this in their own words, and mustn't call it.
pub fn Cow.was_still_there(self, day: Date) -> Bool {
  claim result == (@left_on is none or @left_on == day or (@left_on is some(last) and day < last))

  last_day = @left_on else return true
  day <= last_day
}

pub data Move { pen_id: PenId, recorded_by: UserId }

pub data Visit { date: Date, advice: Note }

pub type Findings = List<Finding>
  where it.size <= 100 and Set.of(it).size == it.size, "Mark each problem once on each foot."

// `offered` has the kinds that were on the form when this was first saved. An earlier release saved
// none, which stands for every kind that wasn't added later. A problem is only found on a foot
// that was lifted, and at least one was.
pub data Examination {
  findings: Findings,
  note: Note,
  recorded_at: Moment,
  offered: List<KindId>? = none,
  not_lifted: List<Foot> = [],  // in the order of the chute's columns
}
  where findings.all(finding => not not_lifted.has(finding.foot))
    and Foot.all.any(foot => not not_lifted.has(foot))

// A farm has one visit a day, so a cow can't be examined twice on one day.
pub type ExaminationKey = (FarmId, CowId, VisitId)

// With the date in the key, a cow can't be in two pens on one day.
pub type MoveKey = (FarmId, CowId, Date)

pub type ChangeKey = (FarmId, PenId, ChangeId)

pub type PenChanges = store.Table<ChangeKey, PenChange, store.InMemory, PenChangeIndexes>

pub type Examinations =
  store.Table<ExaminationKey, Private<Examination>, store.InMemory, ExaminationIndexes>

// A farm's rows have keys that begin with its id, and it's the owner of those that are private.
pub type State {
  // Show these to others, and not email addresses.
  pub names: store.Table<UserId, UserName> = store.Table(),
  pub kinds: store.Table<KindId, Kind> = store.Table(),  // besides the usual ones in kinds.stet
  pub farms: store.Table<FarmId, Farm> = store.Table(),

  // Who farms where, and when they were added.
  pub farmers: store.Table<(FarmId, UserId), Moment, store.InMemory, FarmerIndexes> = store.Table(),

  pub pens: store.Table<(FarmId, PenId), Pen> = store.Table(),

  // Written only by the methods in herd.stet.
  pub readonly cows: store.Table<(FarmId, CowId), Cow, store.InMemory, CowIndexes> = store.Table(),
  pub moves: store.Table<MoveKey, Private<Move>, store.InMemory, MoveIndexes> = store.Table(),
  pub visits: store.Table<(FarmId, VisitId), Visit, store.InMemory, VisitIndexes> = store.Table(),
  pub examinations: Examinations = store.Table(),
  pub pen_changes: PenChanges = store.Table(),
}

pub State is store.Tables

pub const database = saved_state.Database<State>.new()

// Users sign in with an email address that they've shown is theirs. Their session is in a cookie.
pub const store_options: saved_state.Options = saved_state.Options {
  members: members.Options {
    token_transport: :cookie,
    names: :confirmed_emails,
    // So that an admin who leaves can be removed by another.
    top_role: Role.admin.rank(),
  },
}

pub State is saved_state.Stored {
  keeps_members = true
  keeps_jobs = true
  staff_role = Role.trimmer.rank()  // The lowest rank for an export that takes `Staff`.

  // This runs after every change, whichever mutation, job or sign-up made it. If a rule is broken,
  // nothing is saved.
  fn rules(before: State, after: State, edit tx: saved_state.Tx) {
    State { names, kinds, farms, farmers, pens, cows, moves, visits, examinations, pen_changes } =
      after
    is_trimmer = roles.is_trimmer(tx.role)

    only_own_name = names.all_changes(before.names, (member_id, _, _) => member_id == tx.user_id)
    tx.guard_rule("only a trimmer sets someone else's name", is_trimmer or only_own_name)

    same_kinds = kinds.all_changes(before.kinds, (_, _, _) => false)
    kept_kinds = tx.keeps_rule("only a trimmer sets a look-back period", is_trimmer or same_kinds)
    proved require kept_kinds

    // Findings refer to kinds, and a report needs each one's look-back period.
    none_removed = kinds.all_changes(before.kinds, (_, _, kind) => kind is not none)
    kept_listed = tx.keeps_rule("a kind of problem is never removed", none_removed)
    proved require kept_listed

    same_farms = farms.all_changes(before.farms, (_, _, _) => false)
      and farmers.all_changes(before.farmers, (_, _, _) => false)
    kept_farms =
      tx.keeps_rule("only a trimmer changes a farm or its farmers", is_trimmer or same_farms)
    proved require kept_farms

    none_deleted = farms.all_changes(before.farms, (_, _, farm) => farm is not none)
    kept_deleting =
      tx.keeps_rule("only an admin deletes a farm", tx.role >= Role.admin.rank() or none_deleted)
    proved require kept_deleting

    same_findings = visits.all_changes(before.visits, (_, _, _) => false)
      and examinations.all_changes(before.examinations, (_, _, _) => false)
      and cows.all_changes(before.cows, (key, old_cow, new_cow) => {
        old_cow is none or old_cow?.tag == new_cow?.tag or examinations.count_under(key) == 0
      })

    kept_findings =
      tx.keeps_rule("a farmer can't alter the trimmer's findings", is_trimmer or same_findings)
    proved require kept_findings

    only_own_herd = pens.all_changes(before.pens, (key, _, _) => before.farms_at(tx.user_id, key.0))
      and cows.all_changes(before.cows, (key, _, _) => before.farms_at(tx.user_id, key.0))
      and moves.all_changes(before.moves, (key, _, _) => before.farms_at(tx.user_id, key.0))
      and pen_changes.all_changes(
        before.pen_changes,
        (key, _, _) => before.farms_at(tx.user_id, key.0),
      )
    kept_herds = tx.keeps_rule("a farmer changes only their own herd", is_trimmer or only_own_herd)
    proved require kept_herds

    // This is only about rows that are added, since a farm may be over a limit already.
    have_room = cows.all_changes(
      before.cows,
      (key, was, _) => was is not none or cows.count_under(key.0) <= max_cows,
    )
      and moves.all_changes(
        before.moves,
        (key, was, _) => was is not none or moves.count_under(key.0) <= max_moves,
      )
      and pens.all_changes(
        before.pens,
        (key, was, _) => was is not none or pens.count_under(key.0) <= max_pens,
      )
    kept_limits =
      tx.keeps_rule("a farmer doesn't take a farm past a limit", is_trimmer or have_room)
    proved require kept_limits

    have_few_changes = pen_changes.all_changes(before.pen_changes, (key, was, _) => {
      was is not none or pen_changes.count_under((key.0, key.1)) <= max_pen_changes
    })

    kept_few_changes = tx.keeps_rule("no pen is given too many changes", have_few_changes)
    proved require kept_few_changes

    today = dates.latest_today(tx.now)
    have_come = visits.all_new_values(before.visits, visit => visit.date, date => date <= today)
      and moves.all_changes(before.moves, (key, _, move) => move is none or key.2 <= today)
      and cows.all_new_values(before.cows, cow => cow.left_on, date => (date else today) <= today)
      and pen_changes.all_new_values(
        before.pen_changes,
        change => change.date,
        date => date <= today,
      )
    kept_dates =
      tx.keeps_rule("no visit, move, leaving or change to a pen is in the future", have_come)
    proved require kept_dates

    // So no mutation or job ever needs the invariants below to stop it.
    if not tx.skips_proof {
      proved require if before.is_consistent() { after.is_consistent() }
    }
  }

  // These hold of all the rows, and a release tests them on the rows that it starts with.
  fn invariants(before: State, after: State, edit checks: saved_state.Checks) {
    State { pens, cows, moves, visits, examinations, pen_changes, .. } = after

    are_attached = examinations.all_changes(before.examinations, (key, _, row) => {
      (farm_id, cow_id, visit_id) = key
      row is none
        or (row?.owner == farm_id
          and cows.has((farm_id, cow_id))
          and visits.has((farm_id, visit_id)))
    })

    checks.guard_rule("an examination has a cow and a visit of its own farm", are_attached)

    are_placed = moves.all_changes(before.moves, (key, _, row) => {
      (farm_id, cow_id, _) = key
      stored = row else return true
      move = stored.read(private_rows.read_as(farm_id)) else return false
      cows.has((farm_id, cow_id)) and pens.has((farm_id, move.pen_id))
    })

    checks.guard_rule("a move has a cow and a pen of its own farm", are_placed)

    none_stranded = cows.all_changes(before.cows, (key, _, cow) => {
      cow is not none or (moves.count_under(key) == 0 and examinations.count_under(key) == 0)
    })
      and pens.all_changes(
        before.pens,
        (key, _, pen) => pen is not none or moves.count_by(it => it.pen, key) == 0,
      )
      and visits.all_changes(before.visits, (key, _, visit) => {
        visit is not none or examinations.count_by(it => it.visit, key) == 0
      })

    checks.guard_rule("no cow, pen or visit goes while a record refers to it", none_stranded)

    have_pens = pen_changes.all_changes(before.pen_changes, (key, _, change) => {
      change is none or pens.has((key.0, key.1))
    })
      and pens.all_changes(before.pens, (key, _, pen) => {
        pen is not none or pen_changes.count_under(key) == 0
      })

    checks.guard_rule("a change is to a pen of its own farm, and goes with it", have_pens)

    // A new record can break this, and so can a new date for her leaving or for a visit.
    were_there = moves.all_changes(before.moves, (key, _, row) => {
      row is none or after.was_there_to_move(key)
    })
      and examinations.all_changes(before.examinations, (key, _, row) => {
        row is none or after.was_there_to_examine(key)
      })
      and cows.all_changes(before.cows, (key, _, _) => {
        moves.all().under(key).keys().all(it => after.was_there_to_move(it))
          and examinations.all().under(key).keys().all(it => after.was_there_to_examine(it))
      })
      and visits.all_changes(before.visits, (key, _, _) => {
        keys = examinations.all_with_key(it => it.visit, key).keys()
        keys.all(it => after.was_there_to_examine(it))
      })

    checks.guard_rule("no cow is moved or examined after she has left", were_there)

    // So the rows that a server starts with are consistent too. It's the unique index of their
    // dates that refuses two visits on one day.
    spec have_passed = before.is_consistent() and checks.have_passed()
    proved require if have_passed { after.has_consistent_moves() }
    proved require if have_passed { after.has_consistent_examinations() }
    proved require if have_passed { after.has_consistent_pen_changes() }
  }
}

fn State.farms_at(self, user_id: UserId, farm_id: FarmId) -> Bool {
  @farmers.has((farm_id, user_id))
}

pub spec fn State.differs_only_in_pen_changes(self, before: State) -> Bool {
  identical(self, State { ..before, pen_changes: @pen_changes })
}

// ## What a loop that edits moves states, for the proofs of the rules

pub spec fn State.has_same_moves_outside(self, farm_id: FarmId, before: State) -> Bool {
  every key: MoveKey {
    key.0 == farm_id or identical(@moves.row(key), before.moves.row(key))
  }
}

pub spec fn State.has_no_new_moves(self, before: State) -> Bool {
  every key: MoveKey { not @has_new_move(key, before) }
}

pub spec fn State.has_no_new_dates_after(self, today: Date, before: State) -> Bool {
  (every key: MoveKey { key.2 <= today or not @has_new_move(key, before) })
    and (every key: (FarmId, VisitId) {
      date = @visits.row(key)?.date
      (date else today) <= today or date == before.visits.row(key)?.date
    })
    and (every key: (FarmId, CowId) {
      date = @cows.row(key)?.left_on
      (date else today) <= today or date == before.cows.row(key)?.left_on
    })
}

pub spec fn State.has_kept_limits(self, farm_id: FarmId, before: State) -> Bool {
  (every key: (FarmId, CowId) { key.0 == farm_id or @cows.row(key) == before.cows.row(key) })
    and (identical(@cows, before.cows) or @cows.count_in(:under(farm_id)) <= max_cows)
    and (identical(@moves, before.moves) or @moves.count_in(:under(farm_id)) <= max_moves)
}

spec fn State.has_new_move(self, key: MoveKey, before: State) -> Bool {
  @moves.row(key) is not none and not identical(@moves.row(key), before.moves.row(key))
}
