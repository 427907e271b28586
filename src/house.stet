// The dreamers, and what each of them may do. Only this module can reach the dream's hidden state,
// and it shows a room only to those who are watching it. The terms that its claims use are in
// house_terms.stet.
part house_terms

import random { Rng }
import ./dream { Dream, View, shows_what_it_could, stays_forced }
import ./floor_plan { FloorPlan, Room }
import ./notebook { Guess, Hunch, Notebook, counted }
import ./things { Sight }
import ./weave

// A dreamer whose eyes are open watches everything in their room.
pub data Dreamer { room: Room = :hall, has_eyes_open: Bool = false }

pub type House {
  dream: Dream,
  pub readonly depth: Int = 1,
  pub readonly dreamers: Map<Text, Dreamer> = Map(),
  pub readonly dolls: List<Room> = [],  // A doll watches its room, and never blinks.
  pub readonly lent_dolls: Size,  // This counts those in rooms, and those still to be dropped.
  // The server copies the house at every change, and most changes leave the notebook alone.
  pub readonly notebook: Frozen<Notebook> = Frozen.of(Notebook.new()),
  rng: Rng,
}
  // --- The dream and its dreamers ---
  // Only the door or a new start costs the dreamers their dream, even once the house is empty.
  claim every method except [step_through, start_again] {
    @depth == old @depth and @dream.is_same_dream(old @dream)
  }
  // Only joining and leaving add a dreamer or lose one.
  claim every method except [join, leave] { @dreamers.size == (old @dreamers).size }
  // Every dreamer and every doll is in one of the dream's rooms.
  claim every _, dreamer in @dreamers { @dream.plan.has(dreamer.room) }
  claim every room in @dolls { @dream.plan.has(room) }

  // --- Watching ---
  // Nothing changes while anyone is watching it.
  claim every method {
    every room: Room {
      if (old self).has_watcher(room) and @has_watcher(room) {
        @dream.view(room) == (old self).dream.view(room)
      }
    }
  }
  // However a room comes into sight, all that isn't watched elsewhere is chosen afresh.
  claim every method {
    every room: Room {
      if @has_come_into_sight(room, old self) { @is_fresh(room, old self) }
    }
  }

  // --- The door ---
  // However the door comes into sight, it's open only if the watchers elsewhere have forced it.
  claim every method {
    if @has_come_into_sight(@dream.door_room, old self) and @dream.is_door_open() {
      @dream.is_forced(@watched_apart_from(@dream.door_room))
    }
  }
  // And then every post has its watcher, so there's no way out with fewer eyes.
  claim every method {
    if @has_come_into_sight(@dream.door_room, old self) and @dream.is_door_open() {
      every room: Room {
        if @dream.has_post_in(room) { @has_watcher(room) }
      }
    }
  }
  // Whoever comes to see it finds it open if the known way out has been taken.
  claim every method {
    if @has_come_into_sight(@dream.door_room, old self)
        and (old @dream).is_posted(@watched_apart_from(@dream.door_room)) {
      @dream.is_door_open()
    }
  }
  // Any other way to leave it no choice does as well.
  claim every method {
    if @has_come_into_sight(@dream.door_room, old self)
        and (old @dream).is_forced(@watched_apart_from(@dream.door_room)) {
      @dream.is_door_open()
    }
  }

  // --- Dolls ---
  // A room holds one doll.
  claim @dolls.all_distinct(room => room)
  // Every doll has been lent, and never more than a lone dreamer would need.
  claim @dolls.size <= @lent_dolls <= missing_watchers(@dream, 1)
  // The dreamers and the dolls are always enough for the way out.
  claim @lent_dolls >= missing_watchers(@dream, @dreamers.size)
  // Whenever the house lends, it's just what's missing then. So it has never lent more than the
  // greatest shortfall that this dream has had.
  claim every method {
    (@depth == old @depth and @lent_dolls == old @lent_dolls)
      or @lent_dolls == missing_watchers(@dream, @dreamers.size)
  }
  // No move costs the dreamers a doll: until the dream ends, each is in a room or can be dropped.
  claim every method except [start_again] {
    if @depth == old @depth {
      @dolls.size + @spare_dolls() >= (old @dolls).size + (old self).spare_dolls()
    }
  }

  // --- The notebook ---
  // The notebook gains all that comes into sight and nothing else, until it starts again blank.
  claim every method except [start_again] {
    if @depth == old @depth { @has_noted_since(old self) } else { @notebook.is_blank() }
  }
  // The laws allow every pair in the notebook.
  claim has_lawful_pairs(@notebook, @dream)
  // A guess stands until it's forgotten or contradicted, and one that the laws make right is never
  // broken.
  claim every method except [forget, start_again] {
    if @depth == old @depth {
      has_broken_only_wrong_guesses(@notebook, old @notebook, @dream)
    }
  }

pub type Refusal =
  | no_archway
  | no_such_room
  | there_already
  | eyes_closed
  | no_door
  | door_shut
  | no_doll_lent
  | no_spare_doll
  | doll_is_here
  | no_doll_here

// The dolls are for the first dreamer, who arrives alone.
pub fn House.new(seed: u64) -> House {
  var rng = random.new(seed)
  dream = weave.new_dream(1, edit rng)
  House { lent_dolls: shortfall(dream, 1), dream, rng }
}

// How many more watchers the way out takes than there are dreamers.
fn shortfall(dream: Dream, dreamer_count: Size) -> Size {
  max(dream.watchers_needed() - dreamer_count, 0)
}

pub fn House.plan(self) -> read FloorPlan { @dream.plan }

pub fn House.dreamer(self, name: Str) -> Dreamer {
  @dreamers.get(name) else panic("only a dreamer who has joined can act")
}

pub fn House.watchers_needed(self) -> Int { @dream.watchers_needed() }

pub fn House.spare_dolls(self) -> Int {
  claim @dolls.size + result == @lent_dolls

  @lent_dolls - @dolls.size
}

pub fn House.watched_rooms(self) -> List<Room> {
  claim every room: Room { result.has(room) == @has_watcher(room) }

  @dolls + @dreamers.values().filter(dreamer => dreamer.has_eyes_open).map(dreamer => dreamer.room)
}

// Returns none if the dreamer's eyes are closed.
pub fn House.seen_by(self, name: Str) -> View? {
  claim (result is not none) == @dreamer(name).has_eyes_open

  // Nobody is shown a room that could change as they look.
  claim if result is some(view) {
    @has_watcher(@dreamer(name).room) and view == @dream.view(@dreamer(name).room)
  }

  dreamer = @dreamer(name)
  if dreamer.has_eyes_open { @dream.view(dreamer.room) } else { none }
}

// Two watchers always see the same thing.
pub proof fn watchers_agree(house: House, one: Str, other: Str) {
  claim if house.dreamer(one).room == house.dreamer(other).room
      and house.seen_by(one) is some(first)
      and house.seen_by(other) is some(second) {
    first == second
  }
}

// A dreamer arrives with their eyes closed. Returns false if the name is taken.
pub fn House.join(edit self, name: Str) -> Bool {
  claim result == not (old @dreamers).has(name)
  claim if result { @dreamers.get(name) == Dreamer {} } else { identical(self, old self) }
  claim @leaves_others_alone(old self, name)
  claim identical(self, House { ..old self, dreamers: @dreamers })

  if @dreamers.has(name) { return false }
  @dreamers[name] = Dreamer {}
  true
}

// The dream is kept even if nobody is left, since they may not have meant to go.
pub fn House.leave(edit self, name: Str) {
  claim not @dreamers.has(name) and @leaves_others_alone(old self, name)
  claim @has_only_lost_dreamers(old self)

  @dreamers.retain((other, _) => other != name)
  if not @dreamers.is_empty() {
    @lent_dolls = max(@lent_dolls, shortfall(@dream, @dreamers.size))
  }
}

// Gives up the dream, so that a newcomer gets an easy one.
pub fn House.start_again(edit self) {
  proved require @dreamers.is_empty()
  claim @is_untouched()

  self = House.new(@rng.next())
}

pub fn House.close_eyes(edit self, name: Str) {
  require @dreamers.has(name)
  claim never panics
  claim @dreamers.get(name) == Dreamer { room: (old self).dreamer(name).room, has_eyes_open: false }
  claim @leaves_others_alone(old self, name)
    and @dolls == old @dolls
    and identical(@dream, old @dream)

  @dreamers[name] = Dreamer { ..@dreamer(name), has_eyes_open: false }
}

// This is the glance, at which things change.
pub fn House.open_eyes(edit self, name: Str) {
  require @dreamers.has(name)
  claim never panics
  claim @dreamers.get(name) == Dreamer { room: (old self).dreamer(name).room, has_eyes_open: true }
  claim @leaves_others_alone(old self, name) and @dolls == old @dolls
  claim @holds_still_for_others(old self, name)

  room = @dreamer(name).room
  watched = @watched_rooms()
  if not watched.has(room) {
    @dream.glance(room, watched, edit @rng)
    proof shows_what_it_could(@dream, old @dream)
    (fresh, held, carving) =
      (@dream.sights_in([room]), @dream.sights_in(watched), @dream.carving(room))
    @notebook.edit_value(pages => pages.note(fresh, held, carving))
    proof contradicts_only_wrong_hunches(@notebook, @dream)
    prove has_broken_only_wrong_guesses(@notebook, old @notebook, @dream)
  }

  @dreamers[name] = Dreamer { room, has_eyes_open: true }

  spec elsewhere = @watched_apart_from(room)
  prove if not watched.has(room) {
    every held: Room { elsewhere.has(held) == watched.has(held) }
  }

  prove if not watched.has(room) {
    (not @dream.is_forced(watched) or @dream.is_forced(elsewhere))
      and (not (old @dream).is_forced(elsewhere) or (old @dream).is_forced(watched))
  } by {
    stays_forced(@dream, watched, elsewhere)
    stays_forced(old @dream, elsewhere, watched)
  }

  prove @has_noted_since(old self)
}

// A dreamer lets go of their room before they see where they arrive, so nobody can hold two. They
// see nothing of the rooms between. Returns the rooms along their way, including both ends.
pub fn House.walk(edit self, name: Str, room: Room) -> List<Room> {
  require @dreamers.has(name)
  claim never panics
  spec walker = (old self).dreamer(name)
  claim if (old @dream).plan.has(room) and room != walker.room {
    succeeds and @dreamers.get(name) == Dreamer { ..walker, room }
  } else {
    fails and identical(self, old self)
  }

  claim if succeeds { (old @dream).plan.is_shortest_way(result, walker.room, room) }
  claim @leaves_others_alone(old self, name) and @dolls == old @dolls
  claim walker.has_eyes_open or identical(@dream, old @dream)
  claim @holds_still_for_others(old self, name)

  dreamer = @dreamer(name)
  if room == dreamer.room { fail Refusal.there_already }
  if not @dream.plan.rooms().has(room) { fail Refusal.no_such_room }
  way = @dream.plan.route(dreamer.room, room)
  @dreamers[name] = Dreamer { room, has_eyes_open: false }
  spec midway = self
  if dreamer.has_eyes_open { @open_eyes(name) }
  proof letting_go_notes_nothing(self, midway, old self)
  way
}

// The doll takes over what the dreamer is looking at, so their eyes have to be open.
pub fn House.drop_doll(edit self, name: Str) {
  require @dreamers.has(name)
  claim never panics
  spec dropper = (old self).dreamer(name)
  claim succeeds
    == (dropper.has_eyes_open
      and not (old @dolls).has(dropper.room)
      and (old self).spare_dolls() > 0)
  claim @dolls == if succeeds { old @dolls + [dropper.room] } else { old @dolls }
  claim identical(self, House { ..old self, dolls: @dolls })

  dreamer = @dreamer(name)
  if not dreamer.has_eyes_open { fail Refusal.eyes_closed }
  if @dolls.has(dreamer.room) { fail Refusal.doll_is_here }
  if @lent_dolls == 0 { fail Refusal.no_doll_lent }
  if @spare_dolls() == 0 { fail Refusal.no_spare_doll }
  @dolls.push(dreamer.room)
}

pub fn House.take_doll(edit self, name: Str) {
  require @dreamers.has(name)
  claim never panics
  spec here = (old self).dreamer(name).room
  claim succeeds == (old @dolls).has(here)
  claim every room: Room {
    @dolls.has(room) == (room != here and (old @dolls).has(room))
  }

  claim identical(self, House { ..old self, dolls: @dolls })

  // A doll that's taken back can be dropped again.
  claim if succeeds { @spare_dolls() == (old self).spare_dolls() + 1 }

  _ = @dolls.remove(@dolls.find(@dreamer(name).room) else fail Refusal.no_doll_here)
}

pub fn House.guess(edit self, name: Str, hunch: Hunch) -> Guess {
  claim @differs_only_in_guesses(old self)

  @notebook.edit_value(pages => pages.add_guess(name, hunch))
}

pub fn House.forget(edit self, number: Int) {
  claim @differs_only_in_guesses(old self)

  @notebook.edit_value(pages => pages.forget(number))
}

// Takes everyone to the hall of a new dream, with their eyes closed. Returns the dream that they've
// left, which is no longer a secret.
pub fn House.step_through(edit self, name: Str) -> Dream {
  claim succeeds
    == ((old self).seen_by(name) is some(view) and view.door is some(door) and door.is_open)
  claim if fails { identical(self, old self) } else { @depth == old @depth + 1 }

  // Nobody is left behind.
  claim every other: Text { @dreamers.has(other) == (old @dreamers).has(other) }
  claim if succeeds {
    result == old @dream
      and @dolls.is_empty()
      and every _, dreamer in @dreamers { dreamer == Dreamer {} }
  }

  view = @seen_by(name) else fail Refusal.eyes_closed
  door = view.door else fail Refusal.no_door
  if not door.is_open { fail Refusal.door_shut }

  for _, edit dreamer in @dreamers { dreamer = Dreamer {} }
  @dolls.clear()
  @notebook = Frozen.of(Notebook.new())
  @depth += 1
  next = weave.new_dream(@depth, edit @rng)
  @lent_dolls = shortfall(next, @dreamers.size)
  replace(edit @dream, next)
}
