// The laws of a dream. Things come in threads of three, and a law ties two things of one thread.
// So a thread is small enough to list all that its laws allow, and no thread affects another.
import random { Rng }
import ./floor_plan { Room }
import ./things { Sight, State, Thing, advance, state_count }

pub const thread_size = 3

// Which of a thread's things is meant.
pub type Slot = Int where 0 <= it < thread_size

// A state for each of a thread's things.
pub type Scene = [State; thread_size]

// Two of a thing's four states.
pub data Half { one: State, other: State }

pub type Tie =
  | ahead(State)          // The second thing is always this many states on from the first.
  | together(Half, Half)  // The first is in its half exactly when the second is in its own.

pub data Law { first: Slot, second: Slot, tie: Tie }

pub spec fn obeys(scene: Scene, law: Law) -> Bool {
  (first, second) = (scene[law.first], scene[law.second])
  match law.tie {
    :ahead(steps) => second == first + steps or second == first + steps - state_count
    :together(left, right) =>
      (first == left.one or first == left.other) == (second == right.one or second == right.other)
  }
}

pub spec fn is_lawful(scene: Scene, laws: [Law]) -> Bool {
  every law in laws { obeys(scene, law) }
}

fn Half.has(self, state: State) -> Bool { state == @one or state == @other }

fn Law.allows(self, scene: Scene) -> Bool {
  claim result == obeys(scene, self)

  match @tie {
    :ahead(steps) => scene[@second] == advance(scene[@first], steps)
    :together(left, right) => left.has(scene[@first]) == right.has(scene[@second])
  }
}

// Makes a thread's first thing one of the door's locks. The lock is undone when that thing is as it
// is in `key`, and holding the things at `posts` as they are in `key` is the known way to force it.
pub data Lock { key: Scene, posts: List<Slot> }

pub spec fn can_be_forced(lock: Lock, laws: [Law]) -> Bool {
  is_lawful(lock.key, laws) and every scene: Scene {
    if is_lawful(scene, laws) and every post in lock.posts { scene[post] == lock.key[post] } {
      scene[0] == lock.key[0]
    }
  }
}

// Whether the lock can still keep the door shut when it and any one post go unwatched, however the
// rest of its thread is held.
pub spec fn needs_every_post(lock: Lock, laws: [Law]) -> Bool {
  every post in lock.posts {
    every scene: Scene {
      if is_lawful(scene, laws) {
        any other: Scene {
          is_lawful(other, laws)
            and other[0] != lock.key[0]
            and agree_apart_from(post, scene, other)
        }
      }
    }
  }
}

// Whether two scenes differ only in the lock and this post.
pub spec fn agree_apart_from(post: Slot, one: Scene, other: Scene) -> Bool {
  (post == 1 or one[1] == other[1]) and (post == 2 or one[2] == other[2])
}

// A lock has posts, and is never one of them itself.
pub spec fn has_posts(lock: Lock) -> Bool {
  not lock.posts.is_empty() and not lock.posts.has(0) and lock.posts.all_distinct(post => post)
}

// A thread's things stand in three different rooms.
pub spec fn are_apart(a: Room, b: Room, c: Room) -> Bool { a != b and a != c and b != c }

// How often a thread has been drawn, and which rooms held it still the last time.
pub spec data Draws { count: Int, watched: List<Room> }

pub type Thread {
  pub readonly things: [Thing; thread_size],
  pub readonly laws: List<Law>,
  pub readonly scene: Scene,
  pub readonly lock: Lock?,
  draws: ProofOnly<Draws> = proof_only(Draws { count: 0, watched: [] }),
}
  // The things obey their laws at every moment, whether or not they're watched.
  claim is_lawful(@scene, @laws)
  claim are_apart(@things[0].room, @things[1].room, @things[2].room)
  // The laws allow the known way out, and leave the lock no choice once it's taken.
  claim if @lock is some(lock) { has_posts(lock) and can_be_forced(lock, @laws) }
  // There's no way round a post.
  claim if @lock is some(lock) { needs_every_post(lock, @laws) }

pub fn Thread.new(
  things: [Thing; thread_size],
  take laws: List<Law>,
  scene: Scene,
  take lock: Lock? = none,
) -> Thread {
  proved require is_lawful(scene, laws)
  proved require are_apart(things[0].room, things[1].room, things[2].room)
  proved require if lock is some(known) { has_posts(known) and can_be_forced(known, laws) }
  proved require if lock is some(known) { needs_every_post(known, laws) }

  Thread { things, laws, scene, lock }
}

// Whether two threads differ in nothing but their scenes.
pub spec fn Thread.is_same_thread(self, other: Thread) -> Bool {
  @things == other.things and @laws == other.laws and @lock == other.lock
}

// Whether one of the thread's things stands in this room, and is tied to the door.
pub spec fn Thread.ties_to_door(self, room: Room) -> Bool {
  @lock is not none and any slot in 0..thread_size { @things[slot].room == room }
}

pub spec fn Thread.has_post_in(self, room: Room) -> Bool {
  @lock is some(lock) and any post in lock.posts { @things[post].room == room }
}

pub spec fn Thread.holds(self, thing: Thing) -> Bool {
  any slot in 0..thread_size { @things[slot] == thing }
}

// Whether this is how the thread's lock has to look.
pub spec fn Thread.wishes_for(self, sight: Sight) -> Bool {
  @lock is some(lock) and sight.thing == @things[0] and sight.state == lock.key[0]
}

pub spec fn Thread.shows(self, sight: Sight) -> Bool {
  any slot in 0..thread_size { @things[slot] == sight.thing and @scene[slot] == sight.state }
}

// A post is a sight that the known way out needs someone to be watching.
pub spec fn Thread.has_post(self, post: Sight) -> Bool {
  @lock is some(lock)
    and any slot in lock.posts { @things[slot] == post.thing and post.state == lock.key[slot] }
}

pub spec fn Thread.post_count(self) -> Int {
  if @lock is some(lock) { lock.posts.size } else { 0 }
}

pub fn Thread.posts(self) -> List<Sight> {
  claim every post: Sight { result.has(post) == @has_post(post) }
  claim every room: Room {
    @has_post_in(room) == any post in result { post.thing.room == room }
  }

  claim result.all_distinct(post => post.thing.room)
  claim result.size == @post_count()

  lock = @lock else return []
  lock.posts.map(slot => Sight { thing: @things[slot], state: lock.key[slot] })
}

// Lists what the carving asks of this thread, which is one sight if it has a lock.
pub fn Thread.wishes(self) -> List<Sight> {
  lock = @lock else return []
  [Sight { thing: @things[0], state: lock.key[0] }]
}

pub fn Thread.sights(self, room: Room) -> List<Sight> {
  claim every sight: Sight {
    result.has(sight) == (sight.thing.room == room and @shows(sight))
  }

  all: [Slot; thread_size] = [0, 1, 2]
  here = all.filter(slot => @things[slot].room == room)
  here.map(slot => Sight { thing: @things[slot], state: @scene[slot] })
}

// Whether the thread could turn into this scene without breaking a law or being seen to change.
pub spec fn Thread.could_become(self, scene: Scene, watched: [Room]) -> Bool {
  is_lawful(scene, @laws) and every slot in 0..thread_size {
    if watched.has(@things[slot].room) { scene[slot] == @scene[slot] }
  }
}

fn Thread.allows(self, scene: Scene, watched: [Room]) -> Bool {
  claim result == @could_become(scene, watched)

  for slot, thing in @things {
    if watched.has(thing.room) and scene[slot] != @scene[slot] { return false }
  }

  @laws.all(law => law.allows(scene))
}

// Lists what the thread may be at the next glance.
pub fn Thread.possibilities(self, watched: [Room]) -> List<Scene> {
  claim every scene: Scene { result.has(scene) == @could_become(scene, watched) }
  claim result.all_distinct(scene => scene)

  every_scene().filter(scene => @allows(scene, watched))
}

// Whether this scene leaves the sight possible. Any scene does, if the thing is another thread's.
pub spec fn Thread.fits(self, scene: Scene, sight: Sight) -> Bool {
  every slot in 0..thread_size {
    if @things[slot] == sight.thing { scene[slot] == sight.state }
  }
}

fn Thread.agrees(self, scene: Scene, sight: Sight) -> Bool {
  claim result == @fits(scene, sight)

  for slot, thing in @things {
    if thing == sight.thing and scene[slot] != sight.state { return false }
  }

  true
}

// Whether the thread's laws let both sights be so at once.
pub spec fn Thread.could_show(self, one: Sight, other: Sight) -> Bool {
  any scene: Scene {
    is_lawful(scene, @laws) and @fits(scene, one) and @fits(scene, other)
  }
}

pub fn Thread.allows_both(self, one: Sight, other: Sight) -> Bool {
  claim result == @could_show(one, other)

  @possibilities([]).any(scene => @agrees(scene, one) and @agrees(scene, other))
}

fn every_scene() -> List<Scene> {
  claim every scene: Scene { result.has(scene) }
  claim result.all_distinct(scene => scene)

  scenes: List<Scene> = List.filled_by(64, n => [n / 16, n / 4 % 4, n % 4])
  prove every scene: Scene { scenes[16 * scene[0] + 4 * scene[1] + scene[2]] == scene }
  scenes
}

// Whether the thread has been drawn once since, with just these rooms held still. A second try
// could favor some scenes. Only `redraw` counts as a draw, and `resist` takes the place of the last
// one.
pub spec fn Thread.is_drawn_since(self, before: Thread, watched: [Room]) -> Bool {
  @draws.count == before.draws.count + 1
    and every room: Room { @draws.watched.has(room) == watched.has(room) }
}

// The scene that the generator's next number chooses, and the generator once that's been used.
fn next_choice(scenes: [Scene], rng: Rng) -> (Scene, Rng) {
  var next = copy rng
  (scenes[next.below(scenes.size)], next)
}

// Chooses afresh all that isn't watched.
pub fn Thread.redraw(edit self, watched: [Room], edit rng: Rng) {
  claim @is_same_thread(old self)
  claim (old self).could_become(@scene, watched)
  claim if (old self).is_posted(watched) or (old self).is_forced(watched) { @is_forced(watched) }
  claim every room in watched { @sights(room) == (old self).sights(room) }

  // Chance alone chooses among all the possibilities.
  claim (@scene, rng) == next_choice((old self).possibilities(watched), old rng)
  claim @is_drawn_since(old self, watched)

  scenes = @possibilities(watched)
  @scene = scenes[rng.below(scenes.size)]
  @draws = proof_only(Draws { count: @draws.count + 1, watched })
}

// Whether this scene would keep the door shut.
pub fn Thread.bars_door(self, scene: Scene) -> Bool {
  @lock is some(lock) and scene[0] != lock.key[0]
}

// Whether what's watched leaves the thread no way to keep the door shut.
pub spec fn Thread.is_forced(self, watched: [Room]) -> Bool {
  every scene: Scene {
    if @could_become(scene, watched) { not @bars_door(scene) }
  }
}

// Watching more rooms never gives a thread back its choice.
pub proof fn stays_forced(thread: Thread, watched: [Room], more: [Room]) {
  require thread.is_forced(watched), every room in watched { more.has(room) }
  claim thread.is_forced(more)
}

// Away from the door, a lock can only be forced by watching all of its posts.
pub proof fn is_forced_by_posts(thread: Thread, watched: [Room]) {
  about thread.is_forced(watched)

  require thread.is_forced(watched), not watched.has(thread.things[0].room)

  claim every room: Room {
    if thread.has_post_in(room) { watched.has(room) }
  }
}

// Whether the known way out is being followed, with every post watched in the right state.
pub spec fn Thread.is_posted(self, watched: [Room]) -> Bool {
  if @lock is some(lock) {
    every post in lock.posts {
      watched.has(@things[post].room) and @scene[post] == lock.key[post]
    }
  }
}

pub fn Thread.can_resist(self, watched: [Room]) -> Bool {
  claim result == not @is_forced(watched)

  @possibilities(watched).any(scene => @bars_door(scene))
}

fn Thread.shut_possibilities(self, watched: [Room]) -> List<Scene> {
  claim every scene: Scene {
    result.has(scene) == (@could_become(scene, watched) and @bars_door(scene))
  }

  @possibilities(watched).filter(scene => @bars_door(scene))
}

// Like `redraw`, but chooses a scene that keeps the door shut.
pub fn Thread.resist(edit self, watched: [Room], edit rng: Rng) {
  proved require not @is_forced(watched)
  claim @is_same_thread(old self)
  claim (old self).could_become(@scene, watched) and @bars_door(@scene)
  claim every room in watched { @sights(room) == (old self).sights(room) }
  claim (@scene, rng) == next_choice((old self).shut_possibilities(watched), old rng)
  claim @draws.count == (old self).draws.count and @draws.watched == watched

  scenes = @shut_possibilities(watched)
  @scene = scenes[rng.below(scenes.size)]
  @draws = proof_only(Draws { count: @draws.count, watched })
}
