type Depth = Int where 1 <= it <= 6

test "dreams grow from six rooms and three watchers to nine and six" (seed: u64) {
  var rng = random.new(seed)
  dreams = [1, 2, 3, 4, 5, 6, 1_000_000].map(depth => new_dream(depth, edit rng))
  expect dreams.map(dream => dream.plan.rooms().size) == [6, 9, 9, 9, 9, 9, 9]
  expect dreams.map(dream => dream.watchers_needed()) == [3, 4, 4, 5, 6, 6, 6]
}

test "every room has a few things, and no two of one kind" (seed: u64, depth: Depth) {
  var rng = random.new(seed)
  dream = new_dream(depth, edit rng)
  for room in dream.plan.rooms() {
    kinds = dream.view(room).sights.map(sight => sight.thing.kind)
    expect 2 <= kinds.size <= 5 and Set.of(kinds).size == kinds.size
  }
}

test "glances change other rooms, but not the watched one" (seed: u64, depth: Depth) {
  var rng = random.new(seed)
  first = new_dream(depth, edit rng)
  var dream = copy first, changed = Set<Room>()
  for _ in 0..100 {
    dream.glance(dream.door_room, [:hall], edit rng)
    changed.extend(first.plan.rooms().filter(room => dream.view(room) != first.view(room)))
  }

  expect not changed.has(:hall) and changed.size >= 3
}

test "the door stays shut until the last post is taken, in any order" (seed: u64, depth: Depth) {
  var rng = random.new(seed)
  var dream = new_dream(depth, edit rng), posts = dream.way_out(), watched: List<Room> = [:hall]
  rng.shuffle(edit posts)
  dream.glance(:hall, [], edit rng)
  for post in posts {
    room = post.thing.room
    for _ in 0..20 {
      dream.glance(dream.door_room, watched, edit rng)
      expect not dream.is_door_open()
    }

    expect room != dream.door_room and not watched.has(room)
    for _ in 0..200 {
      dream.glance(room, watched, edit rng)
      if dream.view(room).sights.has(post) { break }
    }

    watched.push(room)
  }

  dream.glance(dream.door_room, watched, edit rng)
  door = dream.view(dream.door_room).door else panic("there's no door")
  expect door.is_open
  expect door.inscription.all(wish => dream.view(dream.door_room).sights.has(wish))
}
