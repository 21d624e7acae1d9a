import ./fixtures { day }

test "she lives in a pen from the day of a move until the day before the next" {
  moves = [
    Move { date: day("2027-02-01"), pen_id: "fresh" },
    Move { date: day("2027-01-10"), pen_id: "dry" },
  ]

  cow = History { cow_id: "1", tag: "1", moves }
  expect cow.pen_on(day("2027-01-09")) is none
  expect cow.pen_on(day("2027-01-10")) == "dry"
  expect cow.pen_on(day("2027-01-31")) == "dry"
  expect cow.pen_on(day("2027-02-01")) == "fresh"
}
