// Plays random scenarios, and audits each run from what crossed the network. The audit is written
// from the spec, and calls none of the nodes' rules.
import random { Rng }
import ./protocol { Ballot, Cab, Message, NodeId, Proposal }
import ./scenario { Ride, parse }
import ./simulator { Note, Simulation }

const rides: List<Ride> = ["zoo", "pier", "airport"]

// Up to a few seconds of rival proposals and faults, after which the first `steady_count` nodes can
// talk. Each of the others stays down, is cut off, or keeps crashing.
fn storm(node_count: Size, steady_count: Size, edit rng: Rng) -> Text {
  names = List.filled_by(node_count, id => "n{id}")
  var text = "nodes {names.join(" ")}\nretry {rng.between(5, 100)}ms\n", now = 0s
  var is_up = List.filled(node_count, true)
  for ride in rides {
    text.add("at 0s propose n{rng.below(node_count)} {ride} first-{ride}\n")
  }

  for number in 0..rng.below(150) {
    now += rng.below(25) * 1ms
    id = rng.below(node_count)
    ride = rides[rng.below(rides.size)]
    event = match rng.below(12) {
      _ if not is_up[id] => "restart n{id}"
      0 | 1 => "crash n{id}"
      2 => split(names, List.filled_by(node_count, _ => rng.chance(0.5)))
      3 => "heal"
      4 => "loss {rng.below(70)}%"
      5 => "repeat {rng.below(101)}%"
      6 => "delay 0s {rng.below(200)}ms"
      7 => "ask n{id} {ride}"
      else => "propose n{id} {ride} cab-{number}"
    }

    is_up[id] = not event.starts_with("crash")
    text.add("at {now} {event}\n")
  }

  text.add("end {now + 20s}\nat {now} loss 0%\nat {now} delay 5ms 20ms\n")
  is_inside = List.filled_by(node_count, id => id < steady_count or rng.chance(0.5))
  text.add("at {now} {split(names, is_inside)}\n")
  for id in 0..node_count {
    if id < steady_count and not is_up[id] { text.add("at {now} restart n{id}\n") }
    if id < steady_count or not is_up[id] { continue }
    for beat in 0..100 {
      text.add("at {now + 200ms * beat} crash n{id}\nat {now + 200ms * beat} restart n{id}\n")
    }
  }

  text
}

fn split(names: [Text], is_inside: [Bool]) -> Text {
  var inside = "", outside = ""
  for id, name in names {
    if is_inside[id] { inside.add(" {name}") } else { outside.add(" {name}") }
  }

  "split{inside} |{outside}"
}

// What has been seen of one ride.
type Audit {
  majority: Int,
  offered: Set<Cab> = Set(),
  heard_by: Set<NodeId> = Set(),
  // The first majority of promises to reach each ballot's proposer.
  promises: Map<Ballot, Map<NodeId, Proposal?>> = Map(),
  cabs: Map<Ballot, Cab> = Map(),
  acceptors: Map<Proposal, Set<NodeId>> = Map(),
  confirmed: Map<NodeId, Cab> = Map(),
}

fn Audit.see_arrival(edit self, from: NodeId, to: NodeId, message: Message) {
  if message is not :inquire { @heard_by.add(to) }
  if message is :accepted(proposal) { @acceptors.get_or_insert(proposal, Set()).add(from) }
  if message is :promise(ballot, accepted) {
    edit promises = @promises.get_or_insert(ballot, Map())
    if promises.size < @majority { promises[from] = accepted }
  }
}

fn Audit.check_request(edit self, proposal: Proposal) {
  expect @cabs.get_or_insert(proposal.ballot, proposal.cab) == proposal.cab
  promises = @promises[proposal.ballot]
  expect promises.size == @majority
  reports = promises.filter_map((_, accepted) => accepted)
  if reports.max_by(report => (report.ballot.round, report.ballot.proposer)) is some(highest) {
    expect proposal.cab == highest.cab
  }
}

fn Audit.check_confirmation(edit self, node: NodeId, cab: Cab) {
  expect @confirmed.all((_, earlier) => earlier == cab)
  expect @offered.has(cab)
  expect @acceptors.any((proposal, nodes) => proposal.cab == cab and nodes.size >= @majority)
  @confirmed[node] = cab
}

fn check_note(edit audits: List<Audit>, note: Note) {
  match note {
    :played(event) => if event.action is :propose(node, ride, cab) {
      edit audit = audits[rides.find(ride) else panic("a storm has no other rides")]
      audit.offered.add(cab)
      audit.heard_by.add(node)
    }
    :carried(ride, packet, to, fate) => {
      if packet.message is :accept(proposal) { audits[ride].check_request(proposal) }
      if fate is :delivered { audits[ride].see_arrival(packet.from, to, packet.message) }
    }
    :learned(ride, node, cab) => audits[ride].check_confirmation(node, cab)
    :retried(_, _) => {}
  }
}

fn check_storm(seed: Int) {
  var rng = random.new(seed)
  node_count = rng.between(1, 7)
  majority = node_count / 2 + 1
  var run = Simulation(parse(storm(node_count, majority, edit rng)), seed)
  var audits = List.filled(rides.size, Audit { majority })
  while run.advance() {
    for note in run.notes { check_note(edit audits, note) }
  }

  for index, audit in audits {
    ride = run.rides[rides[index]]
    for id, node in ride.agreement.nodes {
      expect node.saved.confirmed == audit.confirmed.get(id)
      if id < majority and audit.heard_by.has(id) {
        expect audit.confirmed.has(id)
        expect not ride.questions.any(asked => asked.node < majority and asked.answer is :pending)
      }
    }
  }
}

test "a storm breaks no rule, and a steady majority then answers" (seed: u32) { check_storm(seed) }

test "the same holds for many fixed seeds" {
  set_time_limit(120s)
  for seed in 0..500 { check_storm(seed) }
}

test "a seed repeats a storm exactly" (seed: u32) {
  var rng = random.new(seed)
  scenario = parse(storm(3, 2, edit rng))
  var first = Simulation(scenario, seed), second = Simulation(scenario, seed)
  while first.advance() {
    expect second.advance()
    expect first.now == second.now and first.notes == second.notes
  }

  expect not second.advance()
}
