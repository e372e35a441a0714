// The simulated network, which decides whether and when a message arrives.
import random { Rng }
import ./protocol { NodeId }

pub type Chance = F64 where 0.0 <= it <= 1.0

pub data Delay { shortest: Duration, longest: Duration } where 0s <= shortest <= longest

pub const default_delay = Delay { shortest: 5ms, longest: 20ms }

pub type Change =
  | delay(Delay)
  | loss(Chance)
  | repeat(Chance)
  | split(sides: List<Int>)  // This has the side that each node is on.
  | heal

pub type Network {
  delay: Delay = default_delay,
  loss: Chance = 0.0,
  repeat: Chance = 0.0,
  sides: List<Int>? = none,
}

pub fn Network.new() -> Network { Network {} }

pub fn Network.apply(edit self, change: Change) {
  // Each kind of fault is set on its own, so healing a split leaves the others as they are.
  claim change is :delay(_) or @delay == old @delay
  claim change is :loss(_) or @loss == old @loss
  claim change is :repeat(_) or @repeat == old @repeat
  claim change is :split(_) | :heal or @sides == old @sides
  claim change is not :heal or every from: NodeId {
    every to: NodeId { @connects(from, to) }
  }

  match change {
    :delay(delay) => @delay = delay
    :loss(chance) => @loss = chance
    :repeat(chance) => @repeat = chance
    :split(sides) => @sides = sides
    :heal => @sides = none
  }
}

pub fn Network.connects(self, from: NodeId, to: NodeId) -> Bool {
  sides = @sides else return true
  sides[from] == sides[to]
}

// How long each copy of a message takes. There are none if it's lost, and two if it's repeated.
pub fn Network.travel_times(self, from: NodeId, to: NodeId, edit rng: Rng) -> List<Duration> {
  if from == to { return [0s] }
  if not @connects(from, to) or rng.chance(@loss) { return [] }
  copies = if rng.chance(@repeat) { 2 } else { 1 }
  List.filled_by(copies, _ => random_duration(@delay.shortest, @delay.longest, edit rng))
}

pub fn random_duration(shortest: Duration, longest: Duration, edit rng: Rng) -> Duration {
  rng.between(shortest.micros(), longest.micros()) * 1us
}
