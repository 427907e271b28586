// Compares the laws and the verdicts that players are told at the end of a dream with what they saw
// in it. The laws are read from the game's words, by no code that's shared with what writes them.
import /src/house { House, dream_of }
import /src/notebook { Hunch }
import /src/things { Sight, Thing }
import /src/way_out
import ./helpers/houses { fill_every_room, house_at, reply_to }
import ./helpers/reading { split_at, thing_of, things_in, wishes_in }

// All that's seen at one moment, such as "hall clock" and "at six".
type Snapshot = Map<Text, Text>

// Fills every room. Many times over, those dreamers all blink and then look.
fn take_snapshots(edit house: House) -> List<Snapshot> {
  rooms = house.plan().rooms()
  fill_every_room(edit house)
  List.filled_by(150, _ => {
    for room in rooms { house.close_eyes(room.name) }
    for room in rooms { house.open_eyes(room.name) }
    var snapshot = Snapshot()
    for room in rooms {
      for thing in things_in(reply_to(edit house, room.name, :look)) {
        (kind, state) = split_at(thing, " ")
        snapshot["{room.name} {kind}"] = state
      }
    }

    snapshot
  })
}

type Wording =
  | runs(Text)                         // as in "three hours behind"
  | follows(List<Text>)                // as in "bolted when toppled"
  | just_when(List<Text>, List<Text>)  // the two halves

data ToldLaw { thing: Text, other: Text, wording: Wording }

fn read_laws(story: Str) -> List<ToldLaw> {
  laws = split_at(split_at(story, "you understand it:\n  The ").1, "\n\n").0
  laws.split_text("\n  The ").map(law => read_law(law.trim_suffix(".")))
}

fn read_law(law: Str) -> ToldLaw {
  if law.cut_text(" ran ") is (thing, some(rest)) {
    (lead, other) = split_at(rest, " the ")
    ToldLaw { thing, other, wording: :runs(lead) }
  } else if law.cut_text(" followed the ") is (thing, some(rest)) {
    (other, rows) = split_at(rest, ":\n")
    ToldLaw { thing, other, wording: :follows(rows.lines().map(row => copy row.trim())) }
  } else {
    (left, right) = split_at(law, "\n    just when the ")
    (thing, half) = split_at(left, " was ")
    (other, other_half) = split_at(right, " was ")
    ToldLaw { thing, other, wording: :just_when(choices(half), choices(other_half)) }
  }
}

fn choices(text: Str) -> List<Text> { text.split_text(" or ").map(choice => copy choice) }

const hours: Map<Text, Int> =
  Map.of_pairs([("at three", 3), ("at six", 6), ("at nine", 9), ("at twelve", 12)])

const leads: Map<Text, Int> = Map.of_pairs([
  ("level with", 0),
  ("three hours ahead of", 3),
  ("six hours ahead of", 6),
  ("three hours behind", -3),
])

fn ToldLaw.allows(self, state: Str, other_state: Str) -> Bool {
  match @wording {
    :runs(lead) =>
      (look_up(hours, other_state) + look_up(leads, lead) - look_up(hours, state)) % 12 == 0
    :follows(rows) => rows.has("{state} when {other_state}")
    :just_when(half, other_half) => half.has(state) == other_half.has(other_state)
  }
}

fn look_up<V: Copy>(map: Map<Text, V>, words: Str) -> V {
  map.get(words) else panic("{words} means nothing here")
}

// A law has to allow every pair of states that was seen, and no pair that never was.
fn ToldLaw.check(self, snapshots: [Snapshot]) {
  seen =
    Set.of(snapshots.map(snapshot => (look_up(snapshot, @thing), look_up(snapshot, @other)))).keys()
  states = Set.of(seen.map(pair => pair.0))
  other_states = Set.of(seen.map(pair => pair.1))
  expect states.size == 4 and other_states.size == 4
  for state in states {
    for other_state in other_states {
      expect @allows(state, other_state) == seen.has((state, other_state))
    }
  }
}

// The things that the shut door asks about, as in "library clock".
fn read_carving(edit house: House) -> List<Text> {
  room = dream_of(house).door_room.name
  for name in house.dreamers.keys() { house.close_eyes(name) }
  wishes_in(reply_to(edit house, room, :open_eyes)).map(wish => thing_of("{room} {wish}"))
}

test "the laws told at the end of a dream are just those that its dreamers saw at work" {
  set_time_limit(120s)
  var leads_told = Set<Text>()
  for seed in 1..=4 {
    var house = House.new(u64(seed))
    for _ in 0..5 {
      snapshots = take_snapshots(edit house)
      locks = read_carving(edit house)
      leader = way_out.force_door(edit house, dream_of(house))
      laws = read_laws(reply_to(edit house, leader, :enter))
      for law in laws {
        law.check(snapshots)
        if law.wording is :runs(lead) { leads_told.add(lead) }
      }

      // Each lock has two laws, and none is left out.
      expect laws.map(law => law.other).sorted() == (locks + locks).sorted()
    }
  }

  expect leads_told == Set.of(leads.keys())
}

fn title(thing: Thing) -> Text { "{thing.room.name} {thing.kind.name}" }

fn shows(snapshot: Snapshot, sight: Sight) -> Bool {
  look_up(snapshot, title(sight.thing)) == sight.thing.kind.states[sight.state]
}

test "a hunch is right just when long watching finds no exception to it" {
  set_time_limit(120s)
  var house = house_at(7, each(1, 5))
  snapshots = take_snapshots(edit house)
  things = dream_of(house).threads.flat_map(thread => copy thread.things[..])
  for given in things.flat_map(thing => thing.sights()) {
    moments = snapshots.filter(snapshot => shows(snapshot, given))
    for thing in things.filter(thing => thing.room != given.thing.room) {
      seen = thing.sights().filter(other => moments.any(moment => shows(moment, other)))
      (low, high) = (seen[0].state, seen[seen.size - 1].state)
      hunch = Hunch { given, thing, low, high }
      expect dream_of(house).bears_out(hunch) == (seen.size <= 2)
      expect dream_of(house).bears_out(Hunch { ..hunch, high: low }) == (seen.size == 1)

      // These are by laws that have nothing to do with the door.
      if seen.size <= 2 and given.thing.room == :hall and given.state == 0 {
        _ = house.guess("Ann", hunch)
      }
    }
  }

  guess_count = house.notebook.guesses.size
  leader = way_out.force_door(edit house, dream_of(house))
  expect guess_count > 0
    and reply_to(edit house, leader, :enter).count("Ann was right") == guess_count
}
