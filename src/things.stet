// The kinds of thing that furnish a dream, and the states that they can be in.
import ./floor_plan { Room }

pub const state_count = 4

// A position in a kind's list of states.
pub type State = Int where 0 <= it < state_count

// A clock's states are in order, three hours apart.
pub table Kind | states: [Str; 4] {
  clock        | ["at twelve", "at three", "at six", "at nine"]
  wardrobe     | ["locked", "shut", "ajar", "wide open"]
  trapdoor     | ["bolted", "rattling", "lifted", "painted on"]
  candle       | ["lit", "guttering", "snuffed", "burning blue"]
  mirror       | ["clear", "fogged", "cracked", "black"]
  portrait     | ["smiling", "weeping", "asleep", "turned away"]
  window       | ["sunlit", "moonlit", "frosted", "underwater"]
  armchair     | ["upright", "toppled", "shrouded", "floating"]
  birdcage     | ["empty", "singing", "swinging", "full of moths"]
  piano        | ["silent", "playing", "overgrown", "toothless"]
  teapot       | ["cold", "steaming", "overflowing", "in pieces"]
  rose         | ["in bud", "in bloom", "withered", "made of glass"]
}

// Players go by these words, so no two of a kind's may be the same.
expect Kind.all.all(kind => Set.of(kind.states).size == state_count)

pub data Thing { room: Room, kind: Kind }

// A thing in one of its states, as in "gallery clock at six".
pub data Sight { thing: Thing, state: State }

// The thing in each of its states.
pub fn Thing.sights(self) -> List<Sight> {
  claim every sight: Sight { result.has(sight) == (sight.thing == self) }

  List.filled_by(state_count, state => Sight { thing: self, state })
}

// Counts on from a state, going round as a clock does.
pub fn advance(state: State, steps: State) -> State { (state + steps) % state_count }
