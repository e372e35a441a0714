import random { Rng }

fn Agreement.start(edit self, id: NodeId, cab: Str) -> PacketId {
  @step(id, :propose(cab)).packet else panic("the node didn't propose")
}

// Delivers a request to these nodes, and their answers to its sender. Returns what that sends next.
fn Agreement.exchange(edit self, request: PacketId, ids: [NodeId]) -> PacketId {
  var next: PacketId? = none
  for id in ids {
    answer = @step(id, :receive(request)).packet else panic("the node didn't answer")
    expect @packets[answer].to == :one(@packets[request].from)
    next = @step(@packets[request].from, :receive(answer)).packet else next
  }

  next else panic("the proposer didn't go on")
}

// Anything that could happen to a node, once some packet has been sent.
fn Agreement.random_input(self, id: NodeId, edit rng: Rng) -> Input {
  // Recent packets are likelier to get somewhere, but an old one may turn up too.
  oldest = if rng.chance(0.9) { max(@packets.size - 8, 0) } else { 0 }
  match rng.below(60) {
    0 => :propose("cab-{rng.below(9)}")
    1 => :retry
    2 => :restart
    3 => :ask
    4 | 5 => :withdraw("cab-{rng.below(3)}")
    // This leaves the node free to take over another cab.
    6 if @nodes[id].saved.wanted is some(cab) => :withdraw(cab)
    else => :receive(rng.between(oldest, @packets.size - 1))
  }
}

// A ride for which `first` has proposed cab-0. Some nodes may have taken over and withdrawn so many
// cabs before it that they propose the next at once, which random inputs would seldom bring about.
fn random_start(node_count: Size, first: NodeId, edit rng: Rng) -> Agreement {
  var ride = Agreement(node_count)
  for id in 0..node_count {
    if id == first or rng.chance(0.8) { continue }
    for number in 0..node_count {
      _ = ride.step(id, :receive(ride.start(first, "early-{number}")))
      _ = ride.step(id, :withdraw("early-{number}"))
    }
  }

  _ = ride.start(first, "cab-0")
  ride
}

// Has a node retry, and carries all that follows among these nodes, in any order.
fn Agreement.retry_among(edit self, id: NodeId, ids: [NodeId], edit rng: Rng) {
  var inputs: List<(NodeId, Input)> = [(id, :retry)]
  while not inputs.is_empty() {
    (node, input) = inputs.swap_remove(rng.below(inputs.size))
    sent = @step(node, input)
    for packet in [sent.packet, sent.follow_up].filter_map(each => each) {
      audience = @packets[packet].to
      for to in ids {
        if audience is :everyone or audience == :one(to) { inputs.push((to, :receive(packet))) }
      }
    }
  }
}

test "a cab that a majority accepted wins, though its proposer never found out" {
  var ride = Agreement(3)
  accept = ride.exchange(ride.start(0, "red"), [0, 1])
  for id in 0..2 {
    _ = ride.step(id, :receive(accept))
    _ = ride.step(id, :restart)
  }

  expect ride.cab() is none
  _ = ride.exchange(ride.exchange(ride.start(2, "blue"), [1, 2]), [1, 2])
  expect ride.cab() == "red"
}

test "a cab that only a minority accepted can lose" {
  var ride = Agreement(3)
  accept = ride.exchange(ride.start(0, "red"), [0, 1])
  _ = ride.step(0, :receive(accept))
  _ = ride.exchange(ride.exchange(ride.start(2, "blue"), [1, 2]), [1, 2])
  expect ride.cab() == "blue"

  late_answer = ride.step(1, :receive(accept)).packet else panic("the node didn't answer")
  expect ride.packets[late_answer].message is :refused(_)
}

test "a cab that one node confirmed still wins, though all the others have withdrawn it" {
  var ride = Agreement(3)
  _ = ride.exchange(ride.exchange(ride.start(0, "red"), [0, 1]), [0, 1])
  for id in 1..3 { _ = ride.step(id, :withdraw("red")) }
  _ = ride.exchange(ride.exchange(ride.start(2, "blue"), [1, 2]), [1, 2])
  expect ride.nodes.map(node => node.saved.confirmed else "-") == ["red", "-", "red"]
}

test "a restart loses a node's ballot, its question and the rounds it was refused for" {
  var ride = Agreement(3)
  _ = ride.step(2, :ask)
  _ = ride.step(2, :restart)
  expect ride.step(2, :retry) == Sent {}

  prepare = ride.start(0, "red")
  _ = ride.step(1, :receive(ride.start(2, "blue")))
  refusal = ride.step(1, :receive(prepare)).packet else panic("the node didn't answer")
  _ = ride.step(0, :receive(refusal))
  expect ride.nodes[0].phase is :preparing(_) and ride.nodes[0].rival_round == 1
  _ = ride.step(0, :restart)
  expect ride.nodes[0].phase is :idle and ride.nodes[0].rival_round == 0
}

test "a node that proposes a cab as it takes it over sends its answer too, and can finish" {
  var ride = Agreement(3)
  for cab in ["red", "green", "amber"] {
    expect ride.step(1, :receive(ride.start(0, cab))).follow_up is none
    _ = ride.step(1, :withdraw(cab))
  }

  Sent { packet: some(answer), follow_up: some(prepare) } =
    ride.step(1, :receive(ride.start(0, "blue"))) else panic("the node didn't send both")
  expect ride.packets[answer].to == :one(0) and ride.packets[answer].message is :promise(_, none)
  _ = ride.exchange(ride.exchange(prepare, [1, 2]), [1, 2])
  expect ride.cab() == "blue"
}

test "nodes agree, in whatever order packets arrive and nodes restart" (seed: u32) {
  var rng = random.new(seed)
  node_count = rng.between(1, 5)
  var ride = random_start(node_count, 0, edit rng), winner: Cab? = none
  for _ in 0..1000 {
    id = rng.below(node_count)
    _ = ride.step(id, ride.random_input(id, edit rng))
    winner = winner else ride.cab()
    expect ride.cab() == winner
    expect ride.nodes.all(node => node.saved.confirmed is none or node.saved.confirmed == winner)
  }
}

// The first retry may be refused, but then the node knows which round to beat.
test "whatever came before, two undisturbed retries in any majority get an answer" (seed: u32) {
  var rng = random.new(seed)
  node_count = rng.between(1, 7)
  var ids = List.filled_by(node_count, id => NodeId(id))
  rng.shuffle(edit ids)
  majority = ids[..node_count / 2 + 1]
  var ride = random_start(node_count, majority[0], edit rng)
  for _ in 0..rng.below(300) {
    id = rng.below(node_count)
    _ = ride.step(id, ride.random_input(id, edit rng))
  }

  // It takes a cab on offer, and withdrawals may have left the node with none.
  saved = ride.nodes[majority[0]].saved
  if saved.wanted is none and not saved.withdrawn.is_empty() {
    _ = ride.step(majority[0], :propose("cab-0"))
  }

  for _ in 0..2 { ride.retry_among(majority[0], majority, edit rng) }
  expect ride.nodes[majority[0]].saved.confirmed is not none
}
