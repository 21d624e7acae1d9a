// All that's known about one cow, and what follows from it. Nothing here depends on the order that
// her records are in.
import time { Date }
import ./state { CowId, PenId, UserId }

pub data Move { date: Date, pen_id: PenId, recorded_by: UserId = "" }

pub data History { cow_id: CowId, tag: Text, left_on: Date? = none, moves: List<Move> }

// The pen that she lived in on a day. The day of a move counts for the pen that she moved to.
pub fn History.pen_on(self, day: Date) -> PenId? {
  claim (result is none) == (every move in @moves { move.date > day })
  claim if result is some(pen_id) {
    any move in @moves {
      move.pen_id == pen_id
        and move.date <= day
        and (every other in @moves { other.date <= move.date or other.date > day })
    }
  }

  @moves.filter(move => move.date <= day).max_by(move => move.date)?.pen_id
}

pub fn History.latest_move(self) -> read Move? { @moves.max_by(move => move.date) }
