import ./fixtures { day }

test "she lives in a pen from the day of a move until the day before the next" {
  moves = [
    Move { date: day("2027-02-01"), pen_id: "fresh" },
    Move { date: day("2027-01-10"), pen_id: "dry" },
  ]

  cow = History { cow_id: "1", tag: "1", moves }
  expect cow.pen_on(day("2027-01-09")) is none
  expect cow.pen_on(day("2027-01-10")) == "dry"
  expect cow.pen_on(day("2027-01-31")) == "dry"
  expect cow.pen_on(day("2027-02-01")) == "fresh"
}

test "a problem is traced to the pen that she was in exactly that many days before" {
  moves = [
    Move { date: day("2027-01-10"), pen_id: "dry" },
    Move { date: day("2027-02-01"), pen_id: "fresh" },
  ]

  (cow, examined_on) = (History { cow_id: "1", tag: "1", moves }, day("2027-03-01"))
  expect cow.pen_back_then(examined_on, each(0, 28)) == "fresh"
  expect cow.pen_back_then(examined_on, each(29, 50)) == "dry"
  expect cow.pen_back_then(examined_on, 51) is none
}

test "only the previous examination of the same foot, for the same problem, makes it lingering" {
  ulcer = Finding { kind_id: "ulcer", foot: :left_hind }
  others = [Finding { ..ulcer, foot: :right_hind }, Finding { ..ulcer, kind_id: "rot" }]
  examinations = [
    Examination { date: day("2027-04-01"), findings: [copy ulcer], offered: ["ulcer"] },
    Examination { date: day("2027-01-01"), findings: [copy ulcer], offered: ["ulcer"] },
    Examination { date: day("2027-03-01"), findings: others, offered: ["ulcer"] },
    Examination { date: day("2027-02-01"), findings: [copy ulcer], offered: ["ulcer"] },
  ]

  cow = History { cow_id: "1", tag: "1", examinations }
  expect cow.standing(day("2027-01-01"), ulcer) == :first_exam
  expect cow.standing(day("2027-02-01"), ulcer) == :lingering
  expect cow.standing(day("2027-04-01"), ulcer) == :new
}
