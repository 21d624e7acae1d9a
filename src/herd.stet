// The only ways to write a cow's row, so that no change takes away her leaving by accident.
part of state

pub fn State.add_cow(edit self, key: (FarmId, CowId), tag: Tag) { @cows.insert(key, Cow { tag }) }

pub fn State.put_cow(edit self, key: (FarmId, CowId), cow: Cow) {
  proved require @cows.row(key)?.left_on is none

  @cows.put(key, cow)
}

pub fn State.forget_cow(edit self, key: (FarmId, CowId)) {
  proved require @cows.row(key)?.left_on is none

  @cows.remove(key)
}

// ## Those that take away a leaving
// src/main.stet says which requests may use each.

pub fn State.take_back_leaving(edit self, key: (FarmId, CowId)) {
  cow = @cows.get(key) else panic("only a saved cow has left")
  @cows.put(key, Cow { ..cow, left_on: none })
}

pub fn State.erase_cow(edit self, key: (FarmId, CowId)) { @cows.remove(key) }

pub fn State.erase_herd(edit self, farm_id: FarmId) { _ = @cows.remove_range(:under(farm_id)) }
