import random

fn Agreement.start(edit self, id: NodeId, cab: Str) -> PacketId {
  @step(id, :propose(cab)) else panic("the node didn't propose")
}

// Delivers a request to these nodes, and their answers to its sender. Returns what that sends next.
fn Agreement.exchange(edit self, request: PacketId, ids: [NodeId]) -> PacketId {
  var next: PacketId? = none
  for id in ids {
    answer = @step(id, :receive(request)) else panic("the node didn't answer")
    next = @step(@packets[request].from, :receive(answer)) else next
  }

  next else panic("the proposer didn't go on")
}

test "a cab that a majority accepted wins, though its proposer never found out" {
  var ride = Agreement(3)
  accept = ride.exchange(ride.start(0, "red"), [0, 1])
  for id in 0..2 {
    _ = ride.step(id, :receive(accept))
    _ = ride.step(id, :restart)
  }

  expect ride.cab() is none
  _ = ride.exchange(ride.exchange(ride.start(2, "blue"), [1, 2]), [1, 2])
  expect ride.cab() == "red"
}

test "a cab that only a minority accepted can lose" {
  var ride = Agreement(3)
  accept = ride.exchange(ride.start(0, "red"), [0, 1])
  _ = ride.step(0, :receive(accept))
  _ = ride.exchange(ride.exchange(ride.start(2, "blue"), [1, 2]), [1, 2])
  expect ride.cab() == "blue"

  late_answer = ride.step(1, :receive(accept)) else panic("the node didn't answer")
  expect ride.packets[late_answer].message is :refused(_)
}

test "nodes agree, in whatever order packets arrive and nodes restart" (seed: u32) {
  var rng = random.new(seed)
  node_count = rng.between(1, 5)
  var ride = Agreement(node_count), winner: Cab? = none
  _ = ride.start(0, "cab-0")
  for _ in 0..1000 {
    // Recent packets are likelier to get somewhere, but an old one may turn up too.
    oldest = if rng.chance(0.9) { max(ride.packets.size - 8, 0) } else { 0 }
    input: Input = match rng.below(60) {
      0 => :propose("cab-{rng.below(9)}")
      1 => :retry
      2 => :restart
      3 => :ask
      else => :receive(rng.between(oldest, ride.packets.size - 1))
    }

    _ = ride.step(rng.below(node_count), input)
    winner = winner else ride.cab()
    expect ride.cab() == winner
    expect ride.nodes.all(node => node.saved.confirmed is none or node.saved.confirmed == winner)
  }
}
