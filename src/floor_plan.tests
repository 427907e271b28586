test "every room can be reached from the hall, and every archway leads back" (
  seed: u64,
  rows: Rows,
) {
  var rng = random.new(seed)
  plan = FloorPlan.draw(rows, edit rng)
  var reached: List<Room> = [:hall], visited = 0
  while reached.get(visited) is some(room) {
    for direction in Direction.all {
      next = plan.beyond(room, direction) else continue
      expect plan.direction_to(next, room) is not none
      reached.push_unique(next)
    }

    visited += 1
  }

  expect reached.size == rows * columns and Set.of(reached) == Set.of(plan.rooms())
}
