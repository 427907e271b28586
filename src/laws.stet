// The laws of a dream. Things come in threads of three, and a law ties two things of one thread.
// So a thread is small enough to list all that its laws allow, and no thread affects another.
import random { Rng }
import ./floor_plan { Room }
import ./things { Sight, State, Thing, advance, state_count }

pub const thread_size = 3

// Which of a thread's things is meant.
pub type Slot = Int where 0 <= it < thread_size

// A state for each of a thread's things.
pub type Scene = [State; thread_size]

// Two of a thing's four states.
pub data Half { one: State, other: State }

pub type Tie =
  | ahead(State)          // The second thing is always this many states on from the first.
  | together(Half, Half)  // The first is in its half exactly when the second is in its own.

pub data Law { first: Slot, second: Slot, tie: Tie }

pub spec fn obeys(scene: Scene, law: Law) -> Bool {
  (first, second) = (scene[law.first], scene[law.second])
  match law.tie {
    :ahead(steps) => second == first + steps or second == first + steps - state_count
    :together(left, right) =>
      (first == left.one or first == left.other) == (second == right.one or second == right.other)
  }
}

pub spec fn is_lawful(scene: Scene, laws: [Law]) -> Bool {
  every law in laws { obeys(scene, law) }
}

fn Half.has(self, state: State) -> Bool { state == @one or state == @other }

fn Law.allows(self, scene: Scene) -> Bool {
  claim result == obeys(scene, self)

  match @tie {
    :ahead(steps) => scene[@second] == advance(scene[@first], steps)
    :together(left, right) => left.has(scene[@first]) == right.has(scene[@second])
  }
}

pub type Thread {
  pub readonly things: [Thing; thread_size],
  pub readonly laws: List<Law>,
  pub readonly scene: Scene,
}
  // The things obey their laws at every moment, whether or not they're watched.
  claim is_lawful(@scene, @laws)

pub fn Thread.new(things: [Thing; thread_size], take laws: List<Law>, scene: Scene) -> Thread {
  proved require is_lawful(scene, laws)

  Thread { things, laws, scene }
}

pub spec fn Thread.shows(self, room: Room, sight: Sight) -> Bool {
  any slot in 0..thread_size {
    @things[slot] == Thing { room, kind: sight.kind } and @scene[slot] == sight.state
  }
}

pub fn Thread.sights(self, room: Room) -> List<Sight> {
  claim every sight: Sight { result.has(sight) == @shows(room, sight) }

  all: [Slot; thread_size] = [0, 1, 2]
  here = all.filter(slot => @things[slot].room == room)
  here.map(slot => Sight { kind: @things[slot].kind, state: @scene[slot] })
}

// Whether the thread could turn into this scene without breaking a law or being seen to change.
pub spec fn Thread.could_become(self, scene: Scene, watched: [Room]) -> Bool {
  is_lawful(scene, @laws) and every slot in 0..thread_size {
    if watched.has(@things[slot].room) { scene[slot] == @scene[slot] }
  }
}

fn Thread.allows(self, scene: Scene, watched: [Room]) -> Bool {
  claim result == @could_become(scene, watched)

  for slot, thing in @things {
    if watched.has(thing.room) and scene[slot] != @scene[slot] { return false }
  }

  @laws.all(law => law.allows(scene))
}

// Lists what the thread may be at the next glance.
pub fn Thread.possibilities(self, watched: [Room]) -> List<Scene> {
  claim every scene: Scene { result.has(scene) == @could_become(scene, watched) }

  every_scene().filter(scene => @allows(scene, watched))
}

fn every_scene() -> List<Scene> {
  claim every scene: Scene { result.has(scene) }

  scenes: List<Scene> = List.filled_by(64, n => [n / 16, n / 4 % 4, n % 4])
  prove every scene: Scene { scenes[16 * scene[0] + 4 * scene[1] + scene[2]] == scene }
  scenes
}

// Chooses afresh all that isn't watched.
pub fn Thread.redraw(edit self, watched: [Room], edit rng: Rng) {
  claim @things == old @things and @laws == old @laws
  claim (old self).could_become(@scene, watched)
  claim every room in watched { @sights(room) == (old self).sights(room) }

  scenes = @possibilities(watched)
  @scene = scenes[rng.below(scenes.size)]
}
