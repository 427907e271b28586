// The dreamers, and what each of them may do.
import random { Rng }
import ./floor_plan { Direction, FloorPlan, Room }

pub data Dreamer { room: Room = :hall }

pub type House {
  pub readonly plan: FloorPlan,
  pub readonly dreamers: Map<Text, Dreamer> = Map(),
  rng: Rng,
}

pub type Refusal = no_archway

pub fn House.new(seed: u64) -> House {
  var rng = random.new(seed)
  plan = FloorPlan.draw(2, edit rng)
  House { plan, rng }
}

pub fn House.dreamer(self, name: Str) -> Dreamer {
  @dreamers.get(name) else panic("only a dreamer who has joined can act")
}

// Returns false if the name is taken.
pub fn House.join(edit self, name: Str) -> Bool {
  if @dreamers.has(name) { return false }
  @dreamers[name] = Dreamer {}
  true
}

pub fn House.leave(edit self, name: Str) { @dreamers.retain((other, _) => other != name) }

pub fn House.walk(edit self, name: Str, direction: Direction) {
  room = @plan.beyond(@dreamer(name).room, direction) else fail Refusal.no_archway
  @dreamers[name] = Dreamer { room }
}
