test "every room can be reached from the hall, and every archway leads back" (
  seed: u64,
  rows: Rows,
) {
  var rng = random.new(seed)
  plan = FloorPlan.draw(rows, edit rng)
  var reached: List<Room> = [:hall], visited = 0
  while reached.get(visited) is some(room) {
    for direction in Direction.all {
      next = plan.beyond(room, direction) else continue
      expect Direction.all.any(back => plan.beyond(next, back) == room)
      reached.push_unique(next)
    }

    visited += 1
  }

  expect reached.size == rows * columns and Set.of(reached) == Set.of(plan.rooms())
}

// Lists every way to go on that visits no room twice, with those that turn north first, and so on.
fn FloorPlan.all_ways(self, so_far: List<Room>) -> List<List<Room>> {
  var ways: List<List<Room>> = [so_far]
  for direction in [Direction.north, :east, :south, :west] {
    next = @beyond(so_far[so_far.size - 1], direction) else continue
    if not so_far.has(next) { ways.append(@all_ways(so_far + [next])) }
  }

  ways
}

test "the route between any two rooms is the first of the shortest ways" (seed: u64, rows: Rows) {
  var rng = random.new(seed)
  plan = FloorPlan.draw(rows, edit rng)
  for from in plan.rooms() {
    ways = plan.all_ways([from]).sorted_by(way => way.size)
    for to in plan.rooms() {
      expect plan.route(from, to) == ways.filter(way => way.last() == to)[0]
    }
  }
}
