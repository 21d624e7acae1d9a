import calls { Edit, Seen }
import server/access_test { Customer }
import server/request_search
import server/scenarios { anonymous, Reply }
import server/two_worlds
import ./account { signed_in, signed_up }
import ./cows
import ./examinations
import ./farmers
import ./farms { FarmDetails }
import ./fixtures { add_farmer, day, examination, new_farm, TestFarm }
import ./main { play }
import ./move_import { csv_file, import_moves }
import ./pen_changes { ChangeDetails }
import ./pens { PenDetails }
import ./people { invited }
import ./state { ChangeText, Name, Note }
import ./visits { VisitDetails }
import ./moves
import ./chute
import ./pen_report
import ./same_cow { Offer }
import ./visit_sheet
import ./cow_record

// This finds each export by itself, and fails if a farmer can use it to see or change another farm,
// or to do what's only for a trimmer.
test "each route keeps farms apart" with scenarios {
  set_time_limit(5m)
  access_test.run(play, set_up_farm, [
    :shared("/_calls/account/join"),
    :shared("/_calls/reset/*"),
    :shared("/_calls/kinds/list"),
  ])
}

// The test above lets a `:shared` route send anything. This one plays a scene twice, changing only
// a secret, and fails if any route then sends an outsider something different.
test "only a trimmer can tell what a member's email address is" with scenarios {
  set_time_limit(5m)
  two_worlds.run(play, worlds => {
    (admin, (bo, _)) = (signed_in("admin"), invited("bo"))
    _ = worlds.secretly_either(
      owner: admin,
      outsiders: [bo, anonymous()],
      () => admin.post_call(Server.people.invite("Ann", "ann@example.com", :farmer)),
      () => admin.post_call(Server.people.invite("Ann", "amy@example.com", :farmer)),
    )
  })
}

type Secret =
  | farm
  | farm_name
  | farmer
  | farmer_name
  | pen
  | pen_change
  | cow
  | leaving
  | move
  | visit
  | advice
  | finding

test "a neighbor can't tell anything about a farm" with scenarios {
  set_time_limit(5m)
  secret = each(Secret.all)
  two_worlds.run(play, worlds => {
    (willow, ash) = (new_farm(), new_farm("Ash Hill", "bo"))
    (pen, visit) = (willow.add_pen("Dry"), willow.visit("2027-02-01"))
    willow.move("7", pen, "2026-12-01")
    cow = willow.cow_id("7")
    _ = signed_up("cy")

    // The neighbor has records too, or a query that mixed up the farms might have nothing to show.
    own_pen = ash.add_pen("Dry")
    ash.move("7", own_pen, "2026-12-01")
    own_visit = ash.examine("2027-02-01", ["7"])
    fans = ChangeDetails { date: day("2026-12-01"), text: "Fans" }
    own_change = ash.record_change(own_pen, "2026-12-01", fans.text)

    owner = if secret is :farm { copy willow.trimmer } else { copy willow.farmer }
    _ = worlds.secretly(owner: owner, outsiders: [copy ash.farmer], () => {
      make_secret(secret, willow, pen, visit, cow)
    })

    // There are too many combinations of these arguments for the test to try them all.
    _ = willow.farmer.post_call(Server.pen_report.show(willow.id, pen, :all, none))
    bo = copy ash.farmer
    for farm_id in [copy willow.id, copy ash.id] {
      for visit_id in [copy visit, copy own_visit] {
        for tag in ["7", "8"] {
          _ = bo.post_call(Server.chute.look_up(farm_id, visit_id, tag))
          _ = bo.post_call(Server.same_cow.at_chute(farm_id, visit_id, tag))
        }

        _ = bo.post_call(Server.visit_sheet.rows(farm_id, visit_id))
        _ = bo.post_call(Server.visits.one(farm_id, visit_id))
      }

      for pen_id in [copy pen, copy own_pen] {
        _ = bo.post_call(Server.pen_report.show(farm_id, pen_id, :all, none))
        change = ChangeDetails { ..fans, date: day("2027-01-01") }
        _ = bo.post_call(Server.pen_changes.record(farm_id, pen_id, change))
        _ = bo.post_call(
          Server.pen_changes.correct(farm_id, pen_id, own_change, Edit.of(fans, change))
        )
      }

      _ = bo.post_call(Server.cow_record.show(farm_id, cow))
      offer = Offer { tag: "7", earlier_id: cow, left_on: day("2027-01-01"), later_id: none }
      _ = bo.post_call(Server.same_cow.join(farm_id, Seen.of(offer)))
      for pen_name in ["Dry", "Fresh"] {
        file = csv_file("tag,pen,date\n7,{pen_name},2027-01-01")
        _ = bo.post_call(Server.move_import.upload(farm_id, file))
      }

      // A refusal would give away that the other farm has this name.
      was = PenDetails { name: "Dry" }
      _ = bo.post_call(Server.pens.update(farm_id, own_pen, Edit.of(was, PenDetails {
        name: "Fresh",
      })))
    }
  })
}

fn make_secret(secret: Secret, farm: TestFarm, pen: Text, visit: Text, cow: Text) -> Reply {
  (farmer, trimmer, id, date) = (farm.farmer, farm.trimmer, farm.id, day("2027-01-01"))
  match secret {
    :farm => trimmer.post_call(Server.farms.add(FarmDetails { name: "Elm Court" }))
    :farm_name => {
      change = Edit.of(FarmDetails { name: "Willow Bank" }, FarmDetails { name: "Elm Court" })
      trimmer.post_call(Server.farms.update(id, change))
    }
    :farmer => trimmer.post_call(Server.farmers.add(id, "Cy", "cy@example.com"))
    :farmer_name => farmer.post_call(Server.account.rename(Edit.of("ann", "Annie")))
    :pen => farmer.post_call(Server.pens.add(id, PenDetails { name: "Fresh" }))
    :pen_change =>
      farmer.post_call(Server.pen_changes.record(id, pen, ChangeDetails { date, text: "New mats" }))
    :cow => farmer.post_call(Server.moves.record(id, [:wearer_of("8")], pen, date))
    :leaving => farmer.post_call(Server.cows.leave(id, cow, date))
    :move => farmer.post_call(Server.moves.record(id, [:wearer_of("7")], pen, date))
    :visit => trimmer.post_call(Server.visits.start(id, date))
    :advice => {
      was = VisitDetails { date: day("2027-02-01") }
      change = Edit.of(was, VisitDetails { ..was, advice: "Mend the yard." })
      trimmer.post_call(Server.visits.update(id, visit, change))
    }
    :finding =>
      trimmer.post_call(Server.examinations.record(id, visit, examination("7 foot-rot LH")))
  }
}

test "no request breaks a rule" (seed: request_search.Seed) with scenarios {
  set_time_limit(5m)
  request_search.run(play, seed, set_up_farm)
}

// List what a lower role may use after `except`, so that a route that's added later is refused too.
const only_for_admins = """
  /_calls/farms/delete /_calls/people/* except /_calls/people/list /_calls/people/invite /_calls/people/withdraw
  /_calls/people/set_disabled
  """

const only_for_trimmers: List<Text> = [
  "/_calls/people/*",
  "/_calls/farms/add",
  "/_calls/farms/delete",
  "/_calls/farms/update",
  "/_calls/farmers/add",
  "/_calls/farmers/remove",
  "/_calls/cows/retag",
  "/_calls/examinations/*",
  "/_calls/kinds/add",
  "/_calls/kinds/update",
  "/_calls/same_cow/*",
  "/_calls/sample_farm/add",
  "/_calls/visits/delete",
  "/_calls/visits/start",
  "/_calls/visits/update",
]

// This is called for each of two farms, on one server. If the test can't make an export work, it
// prints a line to add here, and a release waits for that.
fn set_up_farm(name: Str) -> Customer {
  farm = new_farm(Name("{name} farm"), name)
  (admin, signed_out) = (copy farm.trimmer, signed_up("old-{name}"))
  expect signed_out.post("/_calls/sign_out", "").status() == 204
  (trimmer, _) = invited("trimmer-{name}", :trimmer)
  (retired, retired_id) = invited("retired-{name}", :trimmer)
  (former_farmer, former_id) = invited("former-{name}")
  add_farmer(admin, farm.id, "former-{name}")
  add_records(farm, name)
  admin.send(Server.people.invite("Invitee", "invitee-{name}@example.com", :farmer))
  Customer {
    people: [copy farm.farmer],
    staff: [copy admin, copy trimmer],  // They may see every farm.
    staff_only: only_for_trimmers,
    refused: [(signed_out, "/_calls/account/me"), (trimmer, only_for_admins)],
    leavers: [
      (retired, admin.new_call(Server.people.set_disabled(retired_id, true))),
      (former_farmer, admin.new_call(Server.farmers.remove(farm.id, former_id))),
    ],
  }
}

// The test copies these calls, since it can't make up an edit by itself.
fn add_records(farm: TestFarm, name: Str) {
  pen = PenDetails { name: Name("{name} pen") }
  pen_id = farm.add_pen(pen.name)
  _ = farm.farmer.send(Server.pens.update(farm.id, pen_id, Edit.of(pen, pen)))
  farm.move(name, pen_id, "2027-01-01")
  _ = import_moves(farm, "tag,pen,date\n{name},{name} pen,2027-01-02")

  mats = ChangeDetails { date: day("2027-01-01"), text: ChangeText("{name} mats") }
  removed = farm.record_change(pen_id, "2027-01-01", mats.text)
  farm.farmer.send(Server.pen_changes.remove(farm.id, pen_id, removed, Seen.of(mats)))
  change_id = farm.record_change(pen_id, "2027-01-01", mats.text)
  _ = farm.farmer.send(Server.pen_changes.correct(farm.id, pen_id, change_id, Edit.of(mats, mats)))

  line = "{name} sole-ulcer LH"
  (visit_id, cow_id) = (farm.examine("2027-02-01", [line]), farm.cow_id(name.upper_ascii()))
  farm.farmer.send(Server.moves.record(farm.id, [:cow(cow_id)], pen_id, day("2027-01-03")))
  visit = VisitDetails { date: day("2027-02-01") }
  advised = VisitDetails { ..visit, advice: Note("{name} advice") }
  _ = farm.trimmer.send(Server.visits.update(farm.id, visit_id, Edit.of(visit, advised)))
  found = examination(line.replace(name, name.upper_ascii()))
  _ = farm.trimmer.send(
    Server.examinations.correct(farm.id, visit_id, cow_id, Edit.of(found, found))
  )

  // A cow who left on the day of a visit, so that almost any other date is too late or too soon.
  _ = farm.examine("2027-02-01", ["8"])
  _ = farm.trimmer.send(Server.cows.retag(farm.id, farm.cow_id("8"), Edit.of("8", "9")))
  farm.leave("9", "2027-02-01")

  // Two cows who are each said to have left and then seen again. One is still to be joined.
  for tag in ["5", "6"] {
    farm.move(tag, pen_id, "2027-01-01")
    farm.leave(tag, "2027-01-01")
    farm.move(tag, pen_id, "2027-01-02")
  }

  offers = ["5", "6"].filter_map(
    tag => farm.trimmer.send(Server.same_cow.at_chute(farm.id, visit_id, tag))
  )
  farm.trimmer.send(Server.same_cow.join(farm.id, Seen.of(offers[0])))
  farm.farmer.send(Server.pens.remove(farm.id, farm.add_pen(Name("{name} spare"))))
}
