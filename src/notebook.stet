// The notebook that a dream's dreamers share. It's only ever given what they see. It answers
// questions and lists no sights, since the order in which they were noted would give laws away.
import ./things { Sighting }

// Sights in two different rooms.
data Pair { first: Sighting, second: Sighting }

// A pair is the same whichever way round it's named.
fn pair_of(one: Sighting, other: Sighting) -> Pair {
  if Int(one.thing.room) < Int(other.thing.room) {
    Pair { first: one, second: other }
  } else {
    Pair { first: other, second: one }
  }
}

pub type Notebook {
  seen: Set<Sighting> = Set(),
  counts: Map<Pair, Int> = Map(),
  carving: Set<Sighting> = Set(),
}

// Why the notebook refuses a request.
pub type Objection = | no_such_sight

pub fn Notebook.new() -> Notebook { Notebook {} }

pub fn Notebook.has_seen(self, sighting: Sighting) -> Bool { @seen.has(sighting) }

pub fn Notebook.times_together(self, one: Sighting, other: Sighting) -> Int {
  @counts.get(pair_of(one, other)) else 0
}

pub fn Notebook.door_wants(self, sighting: Sighting) -> Bool { @carving.has(sighting) }

// Notes a room that has just come into sight, and any carving that can be read there. `held` is
// what's being watched in the other rooms.
pub fn Notebook.note(edit self, fresh: [Sighting], held: [Sighting], carving: [Sighting]) {
  @seen.extend(fresh)
  @carving.extend(carving)
  pairs = Set.of(fresh.flat_map(one => held.map(other => pair_of(one, other))))
  for pair in pairs { @counts.increment(pair) }
}
