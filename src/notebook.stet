// The notebook that a dream's dreamers share. It's only ever given what they see. It answers
// questions and lists no sights, since the order in which they were noted would give laws away.
import ./things { Sighting }

pub type Notebook { seen: Set<Sighting> = Set(), carving: Set<Sighting> = Set() }

pub fn Notebook.new() -> Notebook { Notebook {} }

pub fn Notebook.has_seen(self, sighting: Sighting) -> Bool { @seen.has(sighting) }

pub fn Notebook.door_wants(self, sighting: Sighting) -> Bool { @carving.has(sighting) }

// Notes a room that has just come into sight, and any carving that can be read there.
pub fn Notebook.note(edit self, fresh: [Sighting], carving: [Sighting]) {
  @seen.extend(fresh)
  @carving.extend(carving)
}
