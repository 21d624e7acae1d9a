// These tests break each rule in `State.rules` on purpose. The mutations never do, so nothing else
// would notice if a rule were weakened or removed.

import sim
import tasks
import ./fixtures { day }

pub fn empty_state() -> State { State {} }

fn starting_state() -> State {
  var state = State {}
  state.farms.insert("willow", Farm { name: "Willow Bank", place: "" })
  state.farmers.insert(("willow", "ann"), Moment.epoch())
  state.pens.insert(("willow", "dry"), Pen { name: "Dry", note: "" })
  state.cows.insert(("willow", "daisy"), Cow { tag: "1" })
  state.visits.insert(("willow", "february"), Visit { date: day("2027-02-01"), advice: "" })
  add_move(edit state, "2026-12-01")
  add_examination(edit state, [Finding { kind_id: "sole-ulcer", foot: :left_hind }])
  state
}

fn add_examination(edit state: State, findings: Findings, visit_id: Str = "february") {
  examination = Examination { findings, note: "", recorded_at: Moment.epoch() }
  state.examinations.put(("willow", "daisy", visit_id), Private("willow", examination))
}

// Returns whether the rules let someone make this edit. Tom is the trimmer, Ann farms at Willow
// Bank, and Bo doesn't.
fn is_allowed(user_id: Str, make_edit: fn(edit State)) -> Bool {
  is_allowed_from(starting_state(), user_id, make_edit)
}

fn is_allowed_from(before: State, user_id: Str, make_edit: fn(edit State)) -> Bool {
  role = match user_id {
    "admin" => Role.admin
    "tom" => Role.trimmer
    else => Role.farmer
  }

  now = day("2027-03-01").start_of_day()
  var after = copy before, tx = saved_state.fake_tx(user_id, now, role.rank())
  make_edit(edit after)
  saved_state.run_rules(before, after, edit tx)
  tx.broken_rule is none
}

fn is_only_for_trimmers(make_edit: fn(edit State)) -> Bool {
  is_allowed("tom", make_edit) and not is_allowed("ann", make_edit)
}

test "only a trimmer sets someone else's name" {
  expect is_allowed("ann", state => state.names.put("ann", "Ann"))
  expect is_only_for_trimmers(state => state.names.put("bo", "Bo"))
}

test "only a trimmer sets a look-back period" {
  kind = Kind { name: "Sole ulcer", look_back: 1 }
  expect is_only_for_trimmers(state => state.kinds.put("sole-ulcer", kind))
}

test "a kind of problem is never removed" {
  var before = starting_state()
  before.kinds.insert("corn", Kind { name: "Corn", look_back: 1 })
  expect not is_allowed_from(before, "admin", state => state.kinds.remove("corn"))
}

test "only a trimmer changes a farm or its farmers" {
  farm = Farm { name: "Ash Hill", place: "" }
  id = each("willow", "new")
  expect is_only_for_trimmers(state => state.farms.put(id, farm))
  expect is_only_for_trimmers(state => state.farmers.put((id, "bo"), Moment.epoch()))
  expect is_only_for_trimmers(state => state.farmers.remove(("willow", "ann")))
}

test "a farmer changes only their own herd" {
  (user, is_theirs) = each(("ann", true), ("tom", true), ("bo", false))
  pen = Pen { name: "Dry", note: "" }
  expect is_allowed(user, state => state.pens.put(("willow", "new"), pen)) == is_theirs
  expect is_allowed(user, state => state.cows.put(("willow", "new"), Cow { tag: "2" })) == is_theirs
  expect is_allowed(user, state => add_move(edit state, "2027-03-01")) == is_theirs
  expect is_allowed(user, state => add_change(edit state, "2027-03-01")) == is_theirs
}

fn add_change(edit state: State, date: Str, pen_id: Str = "dry") {
  state.pen_changes.put(("willow", pen_id, date), PenChange { date: day(date), text: "New mats" })
}

test "a pen has one change a day, up to 20, and none in the future" {
  user = each("ann", "tom")
  var farm = starting_state()
  expect not is_allowed(user, state => add_change(edit state, "2027-03-02"))
  for number in 1..20 { add_change(edit farm, "2027-01-{number.zero_pad(2)}") }

  expect is_allowed_from(farm, user, state => add_change(edit state, "2027-02-01"))
  add_change(edit farm, "2027-02-01")
  expect not is_allowed_from(farm, user, state => add_change(edit state, "2027-02-02"))

  (pen_id, clashes) = each(("dry", true), ("fresh", false))
  again = PenChange { date: day("2027-02-01"), text: "Fans" }
  expect farm.pen_changes.has_conflict(("willow", pen_id, "again"), again) == clashes
}

test "a change needs a pen, and goes with it" {
  var farm = starting_state()
  expect not is_allowed("tom", state => add_change(edit state, "2027-02-01", pen_id: "spare"))
  farm.pens.insert(("willow", "spare"), Pen { name: "Spare", note: "" })
  expect is_allowed_from(farm, "tom", state => state.pens.remove(("willow", "spare")))
  add_change(edit farm, "2027-02-01", pen_id: "spare")
  expect not is_allowed_from(farm, "tom", state => state.pens.remove(("willow", "spare")))
}

fn add_move(edit state: State, date: Str) {
  move = Private("willow", Move { pen_id: "dry", recorded_by: "ann" })
  state.moves.put(("willow", "daisy", day(date)), move)
}

test "a farmer can't alter the trimmer's findings" {
  visit = Visit { date: day("2027-03-01"), advice: "" }
  id = each("february", "new")
  expect is_only_for_trimmers(state => state.visits.put(("willow", id), visit))
  expect is_only_for_trimmers(state => add_examination(edit state, []))
  expect is_only_for_trimmers(state => state.examinations.remove(("willow", "daisy", "february")))
  expect is_only_for_trimmers(state => state.cows.put(("willow", "daisy"), Cow { tag: "2" }))
  expect not is_allowed("ann", state => state.cows.remove(("willow", "daisy")))
}

type Stock = cows | moves | pens

// Willow Bank starts with one of each, which this counts as number 1.
fn add_numbered(edit state: State, stock: Stock, number: Int) {
  match stock {
    :cows => state.cows.put(("willow", "{number}"), Cow { tag: "2", left_on: day("2026-01-01") })
    :moves => {
      (cow_id, days) = ("{number / 1_000}", number % 1_000)
      date = day("2020-01-01").plus_days(days) else panic("it's near")
      state.cows.put(("willow", cow_id), Cow { tag: Tag("T{cow_id}") })
      state.moves.put(("willow", cow_id, date), Private("willow", Move {
        pen_id: "dry",
        recorded_by: "ann",
      }))
    }
    :pens => state.pens.put(("willow", "{number}"), Pen { name: "Wet", note: "" })
  }
}

test "a farmer doesn't take a farm past a limit, but can still work on one that's over it" {
  set_time_limit(2m)
  (stock, limit) = each((Stock.cows, 20_000), (Stock.moves, 200_000), (Stock.pens, 500))
  var farm = starting_state()
  for number in 2..limit { add_numbered(edit farm, stock, number) }

  expect is_allowed_from(farm, "ann", state => add_numbered(edit state, stock, limit))
  add_numbered(edit farm, stock, limit)
  expect not is_allowed_from(farm, "ann", state => add_numbered(edit state, stock, limit + 1))
  add_numbered(edit farm, stock, limit + 1)
  expect is_allowed_from(farm, "ann", state => {
    state.moves.remove(("willow", "daisy", day("2026-12-01")))
    state.pens.put(("willow", "dry"), Pen { name: "Straw", note: "" })
    leave(edit state, "2027-03-01")
  })
}

test "no visit, move or leaving is in the future" {
  visit = Visit { date: day("2027-03-02"), advice: "" }
  expect not is_allowed("tom", state => state.visits.put(("willow", "new"), visit))
  expect not is_allowed(each("ann", "tom"), state => add_move(edit state, "2027-03-02"))
  expect is_allowed("ann", state => leave(edit state, "2027-03-01"))
  expect not is_allowed("ann", state => leave(edit state, "2027-03-02"))
}

fn leave(edit state: State, date: Str) {
  state.cows.put(("willow", "daisy"), Cow { tag: "1", left_on: day(date) })
}

test "no cow is moved or examined after she has left" {
  // She was moved on December 1, and examined on February 1.
  expect is_allowed("ann", state => leave(edit state, "2027-02-01"))
  expect not is_allowed("ann", state => leave(edit state, "2027-01-31"))

  var left = starting_state()
  leave(edit left, "2027-02-10")
  (date, was_there) = each(("2027-02-10", true), ("2027-02-11", false))
  visit = Visit { date: day(date), advice: "" }
  expect is_allowed_from(left, "ann", state => add_move(edit state, date)) == was_there
  expect is_allowed_from(left, "tom", state => state.visits.put(("willow", "february"), visit))
    == was_there

  left.visits.put(("willow", "later"), visit)
  expect is_allowed_from(left, "tom", state => add_examination(edit state, [], visit_id: "later"))
    == was_there

  var moved = starting_state()
  add_move(edit moved, date)
  expect is_allowed_from(moved, "ann", state => leave(edit state, "2027-02-10")) == was_there
}

// The type's `where` panics at one that breaks its rule.
fn can_be_made(findings: Findings, not_lifted: List<Foot>) -> Bool {
  _ = tasks.isolated(() => Examination {
    findings,
    note: "",
    recorded_at: Moment.epoch(),
    not_lifted,
  }) catch _ {
    return false
  }

  true
}

test "no examination has a problem on a foot that wasn't lifted, or no foot lifted" {
  sim.allow_panics(2)
  ulcer: Findings = [Finding { kind_id: "sole-ulcer", foot: :left_hind }]
  expect can_be_made(ulcer, [:left_front, :right_front, :right_hind])
  expect not can_be_made(ulcer, [:left_hind]) and not can_be_made([], Foot.all)
}

test "a farm has one visit a day" {
  (farm_id, clashes) = each(("willow", true), ("ash", false))
  visit = Visit { date: day("2027-02-01"), advice: "" }
  expect starting_state().visits.has_conflict((farm_id, "again"), visit) == clashes
}

test "only an admin deletes a farm" {
  expect is_allowed("admin", state => state.farms.remove("willow"))
  expect not is_allowed(each("tom", "ann"), state => state.farms.remove("willow"))
}

test "a record can't refer to what isn't there, or to another farm's" {
  examination = Examination { findings: [], note: "", recorded_at: Moment.epoch() }
  for (owner, cow, visit) in [
    ("ash", "daisy", "february"), ("willow", "x", "february"), ("willow", "daisy", "x"),
  ] {
    expect not is_allowed(
      "tom",
      state => state.examinations.put(("willow", cow, visit), Private(owner, examination)),
    )
  }

  for (owner, cow, pen_id) in [
    ("ash", "daisy", "dry"), ("willow", "x", "dry"), ("willow", "daisy", "x"),
  ] {
    move = Private(owner, Move { pen_id, recorded_by: "tom" })
    expect not is_allowed("tom", state => state.moves.put(("willow", cow, day("2027-01-01")), move))
  }
}

test "no cow, pen or visit goes while a record refers to it" {
  expect not is_allowed("tom", state => state.cows.remove(("willow", "daisy")))
  expect not is_allowed("tom", state => state.visits.remove(("willow", "february")))
  expect not is_allowed("tom", state => state.pens.remove(("willow", "dry")))
}
