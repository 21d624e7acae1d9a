// Puts right a wrong "She has left", after which her tag began the record of a second cow.
import calls { Seen }
import time { Date }
import server/backend { Tx, User }
import server/private_rows { Private }
import ../share/tags
import ./access { Viewer }
import ./cows
import ./dates
import ./records
import ./state { CowId, ExaminationKey, FarmId, MoveKey, State, VisitId }

// A cow who's said to have left, and the next one who wore her tag, if any has.
pub data Offer { tag: Text, earlier_id: CowId, left_on: Date, later_id: CowId? }

// For the tag that's typed at the chute, unless its wearer has been examined before.
export query at_chute(
  user: User,
  db: State,
  farm_id: FarmId,
  visit_id: VisitId,
  tag: Text,
) -> Offer? {
  viewer = access.trimmer(db, user, farm_id)
  date = viewer.visit(db, visit_id).date
  cow_id = viewer.cow_wearing(db, tag, date) else return for_free_tag(db, viewer, tags.tidy(tag))
  if viewer.history(db, cow_id).examination_before(date) is not none { return none }
  for_cow(db, viewer, cow_id)
}

pub fn for_cow(db: State, viewer: Viewer, cow_id: CowId) -> Offer? {
  cow = viewer.cow(db, cow_id)
  (earlier_id, left_on) = try viewer.last_to_leave(db, cow.tag, before: cow.left_on)
  Offer { tag: cow.tag, earlier_id, left_on, later_id: cow_id }
}

fn for_free_tag(db: State, viewer: Viewer, tag: Text) -> Offer? {
  if viewer.has_tag_in_herd(db, tag) { return none }
  (earlier_id, left_on) = try viewer.last_to_leave(db, tag, before: none)
  Offer { tag, earlier_id, left_on, later_id: none }
}

const out_of_date = "That tag's cows have changed since you saw them. Have another look."

// The later cow keeps her id, since she's the one on the trimmer's screen.
export mutation join(user: User, edit db: State, edit tx: Tx, farm_id: FarmId, seen: Seen<Offer>) {
  spec earlier = seen.value.earlier_id
  spec kept = seen.value.later_id else earlier
  claim if succeeds { user.role >= 1 }
  claim if succeeds { has_same_cows_besides(db, old db, farm_id, earlier, kept) }
  claim if succeeds { has_moves_of(db, kept, old db, earlier, farm_id) }
  claim if succeeds { has_moves_of(db, kept, old db, kept, farm_id) }
  claim if succeeds { has_examinations_of(db, kept, old db, earlier, farm_id) }
  claim if succeeds { has_examinations_of(db, kept, old db, kept, farm_id) }

  // One cow is left, who has only left if the later one had. If the leaving was all that was on
  // record, she's forgotten with it.
  spec others = (old db).moves.count_in(:under((farm_id, earlier)))
    + (old db).examinations.count_in(:under((farm_id, earlier)))
  claim if succeeds and kept == earlier {
    if db.cows.row((farm_id, kept)) is some(cow) {
      cow.left_on is none and others > 0
    } else {
      others == 0
    }
  }

  claim if succeeds and kept != earlier {
    db.cows.row((farm_id, earlier)) is none
      and db.cows.row((farm_id, kept)) == (old db).cows.row((farm_id, kept))
  }

  viewer = access.trimmer(db, user, farm_id)
  current = match seen.value.later_id {
    some(cow_id) => for_cow(db, viewer, cow_id)
    none => for_free_tag(db, viewer, seen.value.tag)
  }

  offer = current else fail calls.invalid(out_of_date)
  seen.check_unchanged(offer, message: out_of_date)
  if offer.later_id is some(later_id) {
    copy_examinations(edit db, viewer, offer.earlier_id, later_id)
    copy_moves(edit db, tx, viewer, offer.earlier_id, later_id)
    viewer.erase_cow(edit db, offer.earlier_id)
  } else {
    db.take_back_leaving((farm_id, offer.earlier_id))
    cows.forget_if_unrecorded(edit db, viewer, offer.earlier_id)
  }
}

fn copy_examinations(edit db: State, viewer: Viewer, from: CowId, to: CowId) {
  proved require leaves_before(db, viewer.farm_id, from, to)
  claim if (old db).is_consistent() { db.is_consistent() }
  claim only_adds_examinations_of(db, old db, viewer.farm_id, to)
  claim if succeeds { has_examinations_of(db, to, old db, from, viewer.farm_id) }

  farm_id = viewer.farm_id
  examinations = viewer.history(db, from).examinations
  for done, examination in examinations {
    invariant if (old db).is_consistent() { db.is_consistent() }
    invariant only_adds_examinations_of(db, old db, farm_id, to)
    invariant every it in examinations[..done] {
      records.contents(db.examinations.row((farm_id, to, it.visit_id)))
        == records.contents((old db).examinations.row((farm_id, from, it.visit_id)))
    }

    if viewer.has_examination(db, to, examination.visit_id) {
      fail calls.invalid("Both were examined on {examination.date}, so they can't be one cow.")
    }

    saved = viewer.examination(db, from, examination.visit_id)
    db.examinations.insert((farm_id, to, examination.visit_id), Private(farm_id, saved))
  }
}

fn copy_moves(edit db: State, tx: Tx, viewer: Viewer, from: CowId, to: CowId) {
  proved require leaves_before(db, viewer.farm_id, from, to)
  claim if (old db).is_consistent() { db.is_consistent() }
  claim db.has_no_new_dates_after(dates.latest_today(tx.now), old db)
  claim only_adds_moves_of(db, old db, viewer.farm_id, to)
  claim if succeeds { has_moves_of(db, to, old db, from, viewer.farm_id) }

  farm_id = viewer.farm_id
  moves = viewer.history(db, from).moves
  for done, move in moves {
    invariant if (old db).is_consistent() { db.is_consistent() }
    invariant db.has_no_new_dates_after(dates.latest_today(tx.now), old db)
    invariant only_adds_moves_of(db, old db, farm_id, to)
    invariant every it in moves[..done] {
      records.contents(db.moves.row((farm_id, to, it.date)))?.pen_id == it.pen_id
    }

    if viewer.move(db, to, move.date) is some(other) {
      if other.pen_id == move.pen_id { continue }
      fail calls.invalid("They moved to different pens on {move.date}, so they can't be one cow.")
    }

    dates.check_has_come(move.date, tx.now)
    saved = viewer.move(db, from, move.date) else panic("her history has just her saved moves")
    db.moves.insert((farm_id, to, move.date), Private(farm_id, saved))
  }
}

// ## What the claims mean

spec fn leaves_before(db: State, farm_id: FarmId, earlier: CowId, later: CowId) -> Bool {
  db.cows.row((farm_id, earlier))?.left_on is some(first)
    and db.cows.row((farm_id, later)) is some(cow)
    and (if cow.left_on is some(second) { first < second })
}

spec fn only_adds_examinations_of(
  db: State,
  before: State,
  farm_id: FarmId,
  cow_id: CowId,
) -> Bool {
  every key: ExaminationKey {
    identical(db.examinations.row(key), before.examinations.row(key))
      or (key.0 == farm_id and key.1 == cow_id and before.examinations.row(key) is none)
  }
}

spec fn only_adds_moves_of(db: State, before: State, farm_id: FarmId, cow_id: CowId) -> Bool {
  every key: MoveKey {
    identical(db.moves.row(key), before.moves.row(key))
      or (key.0 == farm_id and key.1 == cow_id and before.moves.row(key) is none)
  }
}

spec fn has_same_cows_besides(
  db: State,
  before: State,
  farm_id: FarmId,
  one: CowId,
  other: CowId,
) -> Bool {
  (every key: (FarmId, CowId) {
    (key.0 == farm_id and (key.1 == one or key.1 == other))
      or identical(db.cows.row(key), before.cows.row(key))
  })
    and (every key: MoveKey {
      (key.0 == farm_id and (key.1 == one or key.1 == other))
        or identical(db.moves.row(key), before.moves.row(key))
    })
    and (every key: ExaminationKey {
      (key.0 == farm_id and (key.1 == one or key.1 == other))
        or identical(db.examinations.row(key), before.examinations.row(key))
    })
}

// Whether `heir` now has each move that this cow had before.
spec fn has_moves_of(
  db: State,
  heir: CowId,
  before: State,
  cow_id: CowId,
  farm_id: FarmId,
) -> Bool {
  every date: Date {
    if records.contents(before.moves.row((farm_id, cow_id, date))) is some(move) {
      records.contents(db.moves.row((farm_id, heir, date)))?.pen_id == move.pen_id
    }
  }
}

spec fn has_examinations_of(
  db: State,
  heir: CowId,
  before: State,
  cow_id: CowId,
  farm_id: FarmId,
) -> Bool {
  every visit_id: VisitId {
    if records.contents(before.examinations.row((farm_id, cow_id, visit_id))) is some(examination) {
      records.contents(db.examinations.row((farm_id, heir, visit_id))) == examination
    }
  }
}
