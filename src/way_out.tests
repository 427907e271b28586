test "a dreamer can walk from any room to any other" (seed: u64) {
  var house = House.new(seed)
  _ = house.join("Ann")
  rooms = house.plan().rooms()
  for from in rooms {
    for to in rooms {
      walk_to(edit house, "Ann", from)
      walk_to(edit house, "Ann", to)
      expect house.dreamer("Ann").room == to
    }
  }
}
