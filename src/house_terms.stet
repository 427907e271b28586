// The terms that claims about a house are written in, and the lemmas that their proofs use. None of
// this runs. Some of it is like code in house.stet, and has to stay apart from the code it checks.
part of house

// --- The dream and its dreamers ---

// Only claims can call this, so it gives nothing away.
pub spec fn House.hidden_dream(self) -> Dream { @dream }

// Whether it's a first dream that nobody has entered yet.
pub spec fn House.is_untouched(self) -> Bool {
  @depth == 1 and @dreamers.is_empty() and @dolls.is_empty() and @notebook.is_blank()
}

// Whether everyone but this dreamer is where they were, with their eyes as they were, and nobody
// else has come or gone.
pub spec fn House.leaves_others_alone(self, before: House, name: Str) -> Bool {
  every other: Text {
    other == name or @dreamers.get(other) == before.dreamers.get(other)
  }
}

// Whether nothing has changed but who is here, and any doll that those who remain are short of.
pub spec fn House.has_only_lost_dreamers(self, before: House) -> Bool {
  identical(self, House { ..before, dreamers: @dreamers, lent_dolls: @lent_dolls })
    and @lent_dolls == max(before.lent_dolls, missing_watchers(@dream, @dreamers.size))
}

// --- Watching ---

pub spec fn House.has_watcher(self, room: Room) -> Bool {
  @dolls.has(room) or any _, dreamer in @dreamers { dreamer.has_eyes_open and dreamer.room == room }
}

spec fn House.has_come_into_sight(self, room: Room, before: House) -> Bool {
  not before.has_watcher(room) and @has_watcher(room)
}

pub spec fn House.is_held_by_others(self, room: Room, name: Str) -> Bool {
  @dolls.has(room) or any other, dreamer in @dreamers {
    other != name and dreamer.has_eyes_open and dreamer.room == room
  }
}

pub spec fn House.watched_apart_from(self, room: Room) -> [Room] {
  opaque

  claim every other: Room { result.has(other) == (other != room and @has_watcher(other)) }

  Room.all.filter(other => other != room and @has_watcher(other))
}

// Whether the dream has been drawn again, held still by all of its watchers but those in this room.
pub spec fn House.is_fresh(self, room: Room, before: House) -> Bool {
  @dream.is_drawn_since(before.dream, @watched_apart_from(room))
}

// Whether all that's watched by the dolls, and by everyone but this dreamer, is as it was.
pub spec fn House.holds_still_for_others(self, before: House, name: Str) -> Bool {
  @dream.is_same_dream(before.dream)
    and every room in before.dolls { @dream.is_unchanged_in(room, before.dream) }
    and every other, dreamer in before.dreamers {
      if other != name and dreamer.has_eyes_open {
        @dream.is_unchanged_in(dreamer.room, before.dream)
      }
    }
}

// --- The door ---

pub spec fn House.sees_open_door(self, name: Str) -> Bool {
  @dreamers.get(name) == Dreamer { room: @dream.door_room, has_eyes_open: true }
    and @dream.is_door_open()
}

// --- Dolls ---

// How many watchers this many dreamers are short of. The way out takes one at each post, and one at
// the door. An empty house counts as one dreamer, since its dolls are for whoever comes next.
spec fn missing_watchers(dream: Dream, dreamer_count: Int) -> Int {
  max(dream.post_count() + 1 - max(dreamer_count, 1), 0)
}

// --- The notebook ---

spec fn House.is_in_sight(self, sight: Sight) -> Bool {
  @has_watcher(sight.thing.room) and @dream.shows(sight)
}

// Whether the notebook has gained just the sights, the carving and the pairs that have come into
// sight.
spec fn House.has_noted_since(self, before: House) -> Bool {
  opaque

  (every sight: Sight {
    is_found = @has_come_into_sight(sight.thing.room, before)
    @notebook.has_seen(sight)
        == (before.notebook.has_seen(sight) or (is_found and @dream.shows(sight)))
      and @notebook.door_wants(sight)
        == (before.notebook.door_wants(sight) or (is_found and @dream.shows_wish(sight)))
  })
    and every one: Sight {
      every other: Sight {
        is_new = @is_in_sight(one)
          and @is_in_sight(other)
          and one.thing.room != other.thing.room
          and (@has_come_into_sight(one.thing.room, before)
            or @has_come_into_sight(other.thing.room, before))
        @notebook.times_together(one, other)
          == counted(before.notebook.times_together(one, other), is_new)
      }
    }
}

spec fn has_lawful_pairs(notebook: Notebook, dream: Dream) -> Bool {
  opaque

  every one: Sight {
    every other: Sight {
      if notebook.times_together(one, other) > 0 { dream.could_show(one, other) }
    }
  }
}

spec fn has_broken_only_wrong_guesses(after: Notebook, before: Notebook, dream: Dream) -> Bool {
  opaque

  every guess: Guess {
    if before.guesses.has(guess) and not after.guesses.has(guess) {
      after.contradicts(guess.hunch) and not dream.makes_right(guess.hunch)
    }
  }
}

pub spec fn House.differs_only_in_guesses(self, before: House) -> Bool {
  identical(@dream, before.dream)
    and @rng == before.rng
    and @depth == before.depth
    and identical(@dreamers, before.dreamers)
    and @dolls == before.dolls
    and @lent_dolls == before.lent_dolls
    and @notebook.has_same_record(before.notebook)
}

proof fn contradicts_only_wrong_hunches(notebook: Notebook, dream: Dream) {
  require has_lawful_pairs(notebook, dream)
  claim every hunch: Hunch {
    if notebook.contradicts(hunch) { not dream.makes_right(hunch) }
  }
}

proof fn letting_go_notes_nothing(after: House, midway: House, before: House) {
  require after.has_noted_since(midway), identical(midway.notebook, before.notebook)
  require every room: Room {
    if after.has_watcher(room) { midway.has_watcher(room) == before.has_watcher(room) }
  }

  claim after.has_noted_since(before)
}
