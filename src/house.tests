// Nothing that a player is told gives away the laws, or what nobody is watching. These tests forge
// houses, which only this module can do. The house's other rules are tested in src/tests.
import ./command { Command }
import ./way_out
import ./tests/helpers/houses { Depth, house_at, reply_to }

// Lets any test see the dream that a house hides.
pub fn dream_of(house: House) -> Dream { house.dream }

// A house that looks the same to its watchers. Its threads are stored in the opposite order, and
// all that isn't watched has been drawn again.
fn twin_of(house: House) -> House {
  var dream = Dream.new(house.dream.plan, house.dream.door_room, house.dream.threads.reversed())
  var rng = random.new(0)
  dream.glance(:hall, house.watched_rooms(), edit rng)
  House { ..house, dream }
}

test "no reply or refusal gives away what's unwatched, or which things are tied" (
  seed: u64,
  depth: Depth,
) {
  var house = house_at(seed, depth)
  commands: List<Command> = [
    :look,
    :share,
    :map,
    :who,
    :enter,
    :take_doll,
    :drop_doll,
    :go_to(:hall),
    :notes,
    :help,
    :unknown,
  ]
  for room in house.plan().rooms() {
    way_out.walk_to(edit house, "Ann", room)
    for has_eyes_open in [false, true] {
      if has_eyes_open { house.open_eyes("Ann") }
      for order in commands {
        // Walking with open eyes is a glance, which may find anything.
        if has_eyes_open and order is :go_to(_) { continue }
        var one = copy house, other = twin_of(house)
        expect reply_to(edit one, "Ann", order) == reply_to(edit other, "Ann", order)
      }
    }
  }
}

test "what's said of a guess gives away nothing about the laws or what's unwatched" (seed: u64) {
  var house = house_at(seed, 1), seen = List<Sight>()
  for room in house.plan().rooms()[..3] {
    way_out.walk_to(edit house, "Ann", room)
    house.open_eyes("Ann")
    if house.dolls.is_empty() { house.drop_doll("Ann") }
    seen.append(dream_of(house).sights_in([room]))
  }

  // This house has the same notebook, and another dream altogether.
  var other = House { ..house_at(seed +% 1, 1), notebook: house.notebook }
  for given in seen {
    for outcome in seen {
      hunch = Hunch { given, thing: outcome.thing, low: outcome.state, high: outcome.state }
      expect reply_to(edit house, "Ann", :guess(hunch))
        == reply_to(edit other, "Ann", :guess(hunch))
    }

    for sight in given.thing.sights() {
      expect reply_to(edit house, "Ann", :notes_on(sight))
        == reply_to(edit other, "Ann", :notes_on(sight))
    }
  }

  expect reply_to(edit house, "Ann", :notes) == reply_to(edit other, "Ann", :notes)
}
