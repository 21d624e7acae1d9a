fn of(with_new: Size, examined: Size) -> Tally { Tally { examined, with_new } }

expect of(1, 3).new_percent() == 33 and of(2, 3).new_percent() == 67
expect of(1, 8).new_percent() == 13 and of(0, 0).new_percent() == 0
