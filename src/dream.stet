// One dream: its rooms, its things, and what a glance does to them.
import random { Rng }
import ./floor_plan { FloorPlan, Room }
import ./laws { Thread, thread_size }
import ./things { Sight }

pub type Dream { pub readonly plan: FloorPlan, pub readonly threads: List<Thread> }

pub fn Dream.new(take plan: FloorPlan, take threads: List<Thread>) -> Dream {
  Dream { plan, threads }
}

// What anyone who watches the room sees.
pub fn Dream.sights(self, room: Room) -> List<Sight> {
  // It shows the room's things as they are, so what's seen obeys the laws that they do.
  claim every sight: Sight {
    result.has(sight) == any thread in @threads { thread.shows(room, sight) }
  }

  @threads.flat_map(thread => thread.sights(room))
}

// Chooses afresh all that's outside the watched rooms.
pub fn Dream.glance(edit self, watched: [Room], edit rng: Rng) {
  claim @plan == old @plan
  claim every room in watched { @sights(room) == (old self).sights(room) }

  for edit thread in @threads { thread.redraw(watched, edit rng) }
}
