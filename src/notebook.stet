// The notebook that a dream's dreamers share. It's only ever given what they see. It answers
// questions and lists no sights, since the order in which they were noted would give laws away.
import ./things { Sight, State, Thing, state_count }

const max_guesses = 20

// Says that whenever `given` is so, `thing` is in one of two states, which may be the same. They're
// kept in order, so two hunches that say the same are equal.
pub data Hunch { given: Sight, thing: Thing, low: State, high: State } where low <= high

pub fn Hunch.allows(self, state: State) -> Bool { state == @low or state == @high }

// The sights that would bear it out.
pub fn Hunch.outcomes(self) -> List<Sight> {
  @thing.sights().filter(outcome => @allows(outcome.state))
}

pub data Guess { number: Int, author: Text, hunch: Hunch }

// Sights in two different rooms.
data Pair { first: Sight, second: Sight }

// A pair is the same whichever way round it's named.
fn pair_of(one: Sight, other: Sight) -> Pair {
  if Int(one.thing.room) < Int(other.thing.room) {
    Pair { first: one, second: other }
  } else {
    Pair { first: other, second: one }
  }
}

pub type Notebook {
  seen: Set<Sight> = Set(),
  counts: Map<Pair, Int> = Map(),
  carving: Set<Sight> = Set(),
  pub readonly guesses: List<Guess> = [],  // These are the ones that stand.
  pub readonly guesses_made: Int = 0,
}
  claim every _, count in @counts { count > 0 }
  // No standing guess contradicts the notebook.
  claim every guess in @guesses { not contradicts(@counts, guess.hunch) }
  // The guesses are in order of their numbers, and the next number has never been used.
  claim every guess in @guesses { 1 <= guess.number <= @guesses_made } and @guesses_made >= 0
  claim every at, guess in @guesses {
    every earlier in 0..at { @guesses[earlier].number < guess.number }
  }
  claim @guesses.size <= 20

spec fn contradicts(counts: Map<Pair, Int>, hunch: Hunch) -> Bool {
  any state: State {
    state != hunch.low
      and state != hunch.high
      and counts.has(pair_of(hunch.given, Sight { thing: hunch.thing, state }))
  }
}

// Whether a pair has been noted that the hunch rules out.
pub spec fn Notebook.contradicts(self, hunch: Hunch) -> Bool { contradicts(@counts, hunch) }

pub spec fn Notebook.is_blank(self) -> Bool {
  @seen.is_empty()
    and @counts.is_empty()
    and @carving.is_empty()
    and @guesses.is_empty()
    and @guesses_made == 0
}

// Whether two notebooks differ in nothing but their guesses.
pub spec fn Notebook.has_same_record(self, other: Notebook) -> Bool {
  identical(@seen, other.seen)
    and identical(@counts, other.counts)
    and identical(@carving, other.carving)
}

// Why the notebook refuses a request.
pub type Objection =
  | no_such_sight
  | one_room
  | contradicted
  | stands_already(Int)
  | full
  | no_such_guess

pub fn Notebook.new() -> Notebook { Notebook {} }

pub fn Notebook.has_seen(self, sight: Sight) -> Bool { @seen.has(sight) }

pub fn Notebook.times_together(self, one: Sight, other: Sight) -> Int {
  @counts.get(pair_of(one, other)) else 0
}

pub fn Notebook.door_wants(self, sight: Sight) -> Bool { @carving.has(sight) }

pub fn Notebook.times_borne_out(self, hunch: Hunch) -> i128 {
  low = @times_together(hunch.given, Sight { thing: hunch.thing, state: hunch.low })
  high = @times_together(hunch.given, Sight { thing: hunch.thing, state: hunch.high })
  if hunch.low == hunch.high { low } else { i128(low) + high }
}

// Finds a sight that the hunch rules out, and that was seen anyway.
pub fn Notebook.exception_to(self, hunch: Hunch) -> Sight? {
  claim (result is not none) == @contradicts(hunch)
  claim if result is some(other) {
    other.thing == hunch.thing
      and not hunch.allows(other.state)
      and @times_together(hunch.given, other) > 0
  }

  find_exception(@counts, hunch)
}

fn find_exception(counts: Map<Pair, Int>, hunch: Hunch) -> Sight? {
  for state in 0..state_count {
    other = Sight { thing: hunch.thing, state }
    if not hunch.allows(state) and counts.has(pair_of(hunch.given, other)) { return other }
  }

  none
}

// A count goes up by one for a new sight, and only stops at the largest Int.
pub spec fn counted(count: Int, is_new: Bool) -> Int {
  if is_new { min(count + 1, Int.max_value()) } else { count }
}

// Notes a room that has just come into sight, and any carving that can be read there. `held` is
// what's being watched in the other rooms. Any guess that this contradicts is struck out.
pub fn Notebook.note(edit self, fresh: [Sight], held: [Sight], carving: [Sight]) {
  proved require every one in fresh {
    every other in held { one.thing.room != other.thing.room }
  }

  claim never panics
  claim every sight: Sight {
    @has_seen(sight) == ((old self).has_seen(sight) or fresh.has(sight))
      and @door_wants(sight) == ((old self).door_wants(sight) or carving.has(sight))
  }

  claim every one: Sight {
    every other: Sight {
      is_new = (fresh.has(one) and held.has(other)) or (fresh.has(other) and held.has(one))
      @times_together(one, other) == counted((old self).times_together(one, other), is_new)
    }
  }

  claim every guess: Guess {
    @guesses.has(guess) == ((old @guesses).has(guess) and not @contradicts(guess.hunch))
  }

  @seen.extend(fresh)
  @carving.extend(carving)
  count_once(edit @counts, pairs_between(fresh, held))
  @guesses.retain(guess => find_exception(@counts, guess.hunch) is none)
}

fn pairs_between(fresh: [Sight], held: [Sight]) -> Set<Pair> {
  claim every pair: Pair {
    result.has(pair) == any one in fresh {
      any other in held { pair == pair_of(one, other) }
    }
  }

  Set.of(fresh.flat_map(one => held.map(other => pair_of(one, other))))
}

fn count_once(edit counts: Map<Pair, Int>, pairs: Set<Pair>) {
  claim every pair: Pair {
    if pairs.has(pair) {
      counts.get(pair) is some(count) and count == counted((old counts).get(pair) else 0, true)
    } else {
      counts.get(pair) == (old counts).get(pair)
    }
  }

  for pair in pairs { counts.increment(pair) }
}

pub fn Notebook.add_guess(edit self, author: Str, hunch: Hunch) -> Guess {
  claim @has_same_record(old self)
  claim if succeeds {
    result.number == old @guesses_made + 1
      and result.hunch == hunch
      and @guesses == old @guesses + [result]
  } else {
    identical(self, old self)
  }

  if not (@has_seen(hunch.given) and hunch.outcomes().all(outcome => @has_seen(outcome))) {
    fail Objection.no_such_sight
  }

  if hunch.given.thing.room == hunch.thing.room { fail Objection.one_room }
  if @exception_to(hunch) is not none { fail Objection.contradicted }
  if @guesses.first_where(guess => guess.hunch == hunch) is some(same) {
    fail Objection.stands_already(same.number)
  }

  if @guesses.size == max_guesses { fail Objection.full }
  @guesses_made += 1
  guess = Guess { number: @guesses_made, author, hunch }
  @guesses.push(guess)
  guess
}

pub fn Notebook.forget(edit self, number: Int) {
  claim @has_same_record(old self)
  claim every guess: Guess {
    @guesses.has(guess) == ((old @guesses).has(guess) and guess.number != number)
  }

  if not @guesses.any(guess => guess.number == number) { fail Objection.no_such_guess }
  @guesses.retain(guess => guess.number != number)
}
