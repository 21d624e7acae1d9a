// Compares the server with a plain list of cows. The proofs say that no change breaks a rule, which
// would be as true of a server that refused everything, or that saved a move for the wrong cow.
import calls { Edit, Seen }
import test_tabs { css }
import server/scenarios
import ../share/tags { Tag }
import ./cow_record
import ./cows
import ./farms
import ./fixtures { day, examination, new_farm, TestFarm }
import ./main { play }
import ./moves
import ./same_cow
import ./visits

// With so few of each, steps often collide. Day 4 is tomorrow.
type Day = Int where 0 <= it <= 4
type EarTag = a | b
type Yard = dry | fresh
type Which = first | second | third

type Step =
  | move(EarTag, Yard, Day)
  | move_her(Which, Yard, Day)
  | undo(Which, Day)
  | examine(EarTag, Day, Bool)
  | redate(Day, Day)
  | delete_visit(Day)
  | leave(Which, Day)
  | bring_back(Which)
  | retag(Which, EarTag)
  | join(Which)

type Steps = List<Step> where 12 <= it.size <= 24

fn date_of(number: Day) -> Date { day("2027-02-26").plus_days(number) else panic("it's near") }

// `exams` says whether she had an ulcer.
data ModelCow {
  tag: EarTag,
  left: Day? = none,
  moves: Map<Day, Yard> = Map(),
  exams: Map<Day, Bool> = Map(),
}

// The cows are oldest first.
data Model { cows: List<ModelCow> = [], visits: Set<Day> = Set() }

// Returns whether the step is accepted. If it isn't, the caller puts the model back.
fn Model.apply(edit self, step: Step) -> Bool {
  match step {
    :move(tag, pen, on) => return @move(@wearer(tag, on), pen, on)
    :move_her(which, pen, on) => return @move(@pick(which), pen, on)
    :undo(which, on) => _ = @cows[@pick(which)].moves.swap_remove(on)
    :examine(tag, on, has_ulcer) => {
      at = @wearer(tag, on)
      if on == 4 or @cows[at].exams.has(on) { return false }
      @visits.add(on)
      @cows[at].exams[on] = has_ulcer
    }
    :redate(from, to) => {
      _ = @visits.swap_remove(from)
      if to == 4 or @visits.has(to) { return false }
      @visits.add(to)
      for at, cow in @cows {
        if cow.exams.has(from) and @wore_her_tag(at, from) and not @wore_her_tag(at, to) {
          return false
        }
      }

      for edit cow in @cows {
        has_ulcer = cow.exams.swap_remove(from) else continue
        if (cow.left else to) < to { return false }
        cow.exams[to] = has_ulcer
      }
    }
    :delete_visit(on) => {
      _ = @visits.swap_remove(on)
      for edit cow in @cows { _ = cow.exams.swap_remove(on) }
    }
    :leave(which, on) => {
      cow = copy @cows[@pick(which)]
      if on == 4 or cow.left is not none { return false }
      if (cow.moves.keys() + cow.exams.keys()).any(it => it > on) { return false }
      if @cows.any(other => other.tag == cow.tag and (other.left else -1) >= on) { return false }
      @cows[@pick(which)].left = on
    }
    :bring_back(which) => {
      cow = copy @cows[@pick(which)]
      left = cow.left else return true
      if @cows.any(other => other.tag == cow.tag and (other.left else 9) > left) { return false }
      @cows[@pick(which)].left = none
    }
    :retag(which, tag) => {
      cow = copy @cows[@pick(which)]
      is_taken = tag != cow.tag and @cows.any(other => other.tag == tag and other.left is none)
      if cow.left is not none or is_taken { return false }
      @cows[@pick(which)].tag = tag
    }
    :join(which) => {
      from = @earlier_wearer(@pick(which)) else panic("it was offered")
      earlier = copy @cows[from]
      edit later = @cows[@pick(which)]
      if earlier.exams.any((on, _) => later.exams.has(on)) { return false }
      if earlier.moves.any((on, pen) => (later.moves.get(on) else pen) != pen) { return false }
      for on, has_ulcer in earlier.exams { later.exams[on] = has_ulcer }
      for on, pen in earlier.moves { later.moves[on] = pen }
      _ = @cows.remove(from)
    }
  }

  @cows.retain(cow => not cow.moves.is_empty() or not cow.exams.is_empty() or cow.left is not none)
  true
}

fn Model.pick(self, which: Which) -> Int { Int(which) % @cows.size }

// Goes forward a day at a time until a cow leaves with this tag, or else takes whoever has it now.
fn Model.wearer(edit self, tag: EarTag, on: Day) -> Int {
  for left in on..4 {
    if @cows.find_where(cow => cow.tag == tag and cow.left == left) is some(at) { return at }
  }

  if @cows.find_where(cow => cow.tag == tag and cow.left is none) is some(at) { return at }
  @cows.push(ModelCow { tag })
  @cows.size - 1
}

// Goes back a day at a time until a cow leaves with her tag.
fn Model.earlier_wearer(self, at: Int) -> Int? {
  for left in reverse 0..(@cows[at].left else 4) {
    found = @cows.find_where(cow => cow.tag == @cows[at].tag and cow.left == left)
    if found is not none { return found }
  }

  none
}

fn Model.wore_her_tag(self, at: Int, on: Day) -> Bool {
  var asked = copy self
  asked.wearer(@cows[at].tag, on) == at
}

fn Model.move(edit self, at: Int, pen: Yard, on: Day) -> Bool {
  edit cow = @cows[at]
  if on == 4 or (cow.left else on) < on or (cow.moves.get(on) else pen) != pen { return false }
  cow.moves[on] = pen
  true
}

// Whether the screens would offer this step.
fn Model.offers(self, step: Step) -> Bool {
  match step {
    :move(_, _, _) | :examine(_, _, _) => true
    :redate(on, _) | :delete_visit(on) => @visits.has(on)
    :join(which) => not @cows.is_empty() and @earlier_wearer(@pick(which)) is not none
    else => not @cows.is_empty()
  }
}

fn ModelCow.describe(self) -> Text {
  stays = @moves.keys().sorted().map(on => "{date_of(on)} {@moves[on].name}")
  var exams = List<Text>(), previous: Bool? = none
  for on in @exams.keys().sorted() {
    standing = match (@exams[on], previous) {
      (false, _) => ""
      (true, none) => "first_exam"
      (true, some(false)) => "new"
      (true, some(true)) => "lingering"
    }

    exams.push("{date_of(on)} {standing}")
    previous = @exams[on]
  }

  line(@tag.name.upper_ascii(), @left.map(on => date_of(on)), stays, exams)
}

fn line(tag: Str, left_on: Date?, stays: [Text], exams: [Text]) -> Text {
  "{tag}; left {left_on.map(it => "{it}") else "-"}; {stays.join(", ")}; {exams.join(", ")}"
}

// Ids sort in the order that they were made.
fn cow_ids(farm: TestFarm) -> List<Text> {
  listed =
    [false, true].flat_map(have_left => farm.farmer.send(Server.cows.list(farm.id, have_left)))
  listed.map(cow => copy cow.id).sorted()
}

fn describe(farm: TestFarm, cow_id: Text) -> Text {
  cow = farm.farmer.send(Server.cow_record.show(farm.id, cow_id))
  exams = cow.examinations.map(
    it => "{it.date} {it.cases.map(case => Text(case.standing.name)).join(" ")}"
  )
  line(cow.tag, cow.left_on, cow.stays.map(stay => "{stay.from} {stay.pen}"), exams)
}

fn send(farm: TestFarm, pens: [Text], ids: [Text], model: Model, step: Step) {
  (farmer, trimmer) = (farm.farmer, farm.trimmer)
  match step {
    :move(tag, pen, on) => farm.move(tag.name, pens[Int(pen)], "{date_of(on)}")
    :move_her(which, pen, on) => farmer.send(
      Server.moves.record(farm.id, [:cow(ids[model.pick(which)])], pens[Int(pen)], date_of(on))
    )
    :undo(which, on) => {
      at = model.pick(which)
      pen = model.cows[at].moves.get(on) else Yard.dry
      farmer.send(Server.moves.undo(farm.id, [copy ids[at]], pens[Int(pen)], date_of(on)))
    }
    :examine(tag, on, has_ulcer) => _ =
      farm.examine("{date_of(on)}", [if has_ulcer { "{tag.name} sole-ulcer LH" } else { tag.name }])
    :redate(from, to) =>
      farm.redate(farm.visit("{date_of(from)}"), "{date_of(from)}", "{date_of(to)}")
    :delete_visit(on) => {
      visit = trimmer.send(Server.visits.one(farm.id, farm.visit("{date_of(on)}")))
      trimmer.send(Server.visits.delete(farm.id, Seen.of(visit)))
    }
    :leave(which, on) =>
      farmer.send(Server.cows.leave(farm.id, ids[model.pick(which)], date_of(on)))
    :bring_back(which) => farmer.send(Server.cows.bring_back(farm.id, ids[model.pick(which)]))
    :retag(which, tag) => {
      at = model.pick(which)
      change = Edit.of(Tag(model.cows[at].tag.name.upper_ascii()), Tag(tag.name))
      _ = trimmer.send(Server.cows.retag(farm.id, ids[at], change))
    }
    :join(which) => {
      shown = trimmer.send(Server.cow_record.show(farm.id, ids[model.pick(which)]))
      offer = shown.earlier_wearer else panic("her screen has no offer")
      trimmer.send(Server.same_cow.join(farm.id, Seen.of(offer)))
    }
  }
}

// Takes the steps on both, and returns the list as they leave it.
fn follow(farm: TestFarm, steps: [Step]) -> Model {
  pens = Yard.all.map(pen => farm.add_pen(state.Name(pen.name)))
  var model = Model {}, ids = List<Text>()
  for step in steps {
    if not model.offers(step) { continue }
    var next = copy model
    if next.apply(step) {
      send(farm, pens, ids, model, step)
      model = next
    } else {
      expect send(farm, pens, ids, model, step) fails e and e.kind is :invalid
    }

    ids = cow_ids(farm)
    expect ids.map(id => describe(farm, id)) == model.cows.map(cow => cow.describe())
  }

  model
}

test "the server accepts and saves what a plain list of cows does" (steps: Steps) with scenarios {
  set_time_limit(2m)
  play(() => {
    farm = new_farm()
    model = follow(farm, steps)
    visit_days = farm.farmer.send(Server.visits.list(farm.id)).map(visit => visit.details.date)
    expect visit_days.reversed() == model.visits.map(on => date_of(on)).sorted()
    expect farm.farmer.send(Server.farms.list())[0].cows == model.cows.count(it => it.left is none)
  })
}

// Drawn steps seldom leave a sold cow with one move or examination, so these start with two such.
test "the server and the list agree on cows who have left with little else on record" (steps: Steps)
    with scenarios {
  set_time_limit(2m)
  opening: List<Step> = [
    :move(:a, :dry, 0), :leave(:first, 1), :examine(:b, 0, false), :leave(:second, 1),
  ]
  last: List<Step> = [:undo(:first, 0), :delete_visit(0)]
  play(() => _ = follow(new_farm(), opening + steps[..6] + last + steps[6..]))
}

// The examinations that would go to another cow if they were typed in again, by tag and day.
fn Model.count_strays(self) -> Int {
  var strays = 0
  for at, cow in @cows {
    strays += cow.exams.keys().count(on => not @wore_her_tag(at, on))
  }

  strays
}

// The test above would pass if the list shared a mistake with the server.
test "only a new tag can part an examination from the cow that its tag means" (steps: Steps) {
  var model = Model {}
  for step in steps {
    var next = copy model
    if not model.offers(step) or not next.apply(step) { continue }
    expect step is :retag(_, _) or next.count_strays() <= model.count_strays()
    model = next
  }
}

// ## Through the page

test "a screen that shows a cow is about her, whoever else has had her tag" (steps: Steps)
    with scenarios, test_tabs {
  set_time_limit(2m)
  play(() => {
    farm = new_farm()
    var model = follow(farm, steps)
    ids = cow_ids(farm)
    tab = farm.trimmer.open_tab("/")
    for at, id in ids {
      tab.visit("/farms/{farm.id}/cows/{id}")
      expect tab.is_visible("Same cow") == (model.earlier_wearer(at) is not none)
      for on in model.cows[at].exams.keys() {
        tab.visit("/farms/{farm.id}/visits/{farm.visit("{date_of(on)}")}")
        tab.click(css("tr:has(a[href$='{id}']) button"))
        expect tab.texts(css("dialog .about")) == [model.cows[at].about(on)]
      }
    }

    // The first day is the likeliest to be one when her tag was another's.
    for at, id in ids {
      if model.cows[at].left is not none or not model.move(at, :fresh, 0) { continue }
      tab.visit("/farms/{farm.id}/cows")
      tab.click(css("tr:has(a[href$='{id}']) input"))
      tab.click("Move 1 cow")
      tab.type("To pen", "fresh")
      tab.type("Day of the move", "{date_of(0)}")
      tab.click("Save move")
      expect cow_ids(farm).map(it => describe(farm, it)) == model.cows.map(cow => cow.describe())
    }
  })
}

// What the trimmer should be told of her at that day's visit.
fn ModelCow.about(self, on: Day) -> Text {
  pen = @moves.keys().filter(it => it <= on).max().map(it => "In {@moves[it].name}")
  last_time = @exams.keys().filter(it => it < on).max().map(it => {
    found = if @exams[it] { "1 problem" } else { "Sound" }
    "{found} on {["Feb 26", "Feb 27", "Feb 28"][it]}, 2027"
  })

  "{pen else "No known pen"}. {last_time else "This is her first exam"}."
}
