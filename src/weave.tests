test "every room has a few things, and no two of one kind" (seed: u64) {
  var rng = random.new(seed)
  dream = new_dream(edit rng)
  for room in dream.plan.rooms() {
    kinds = dream.sights(room).map(sight => sight.kind)
    expect 2 <= kinds.size <= 5 and Set.of(kinds).size == kinds.size
  }
}

test "glances change other rooms, but not the watched one" (seed: u64) {
  var rng = random.new(seed)
  first = new_dream(edit rng)
  var dream = copy first, changed = Set<Room>()
  for _ in 0..100 {
    dream.glance([:hall], edit rng)
    changed.extend(first.plan.rooms().filter(room => dream.sights(room) != first.sights(room)))
  }

  expect not changed.has(:hall) and changed.size >= 3
}
