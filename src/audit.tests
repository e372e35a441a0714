// Audits one ride of a run, from the scenario's events and what crossed the network. It's written
// from the spec, and calls none of the nodes' rules.
import ./protocol { Ballot, Cab, Message, NodeId, Proposal }
import ./scenario { Action, Ride }
import ./simulator { Answer, Note, Question, RideId, RideState }

pub type Audit {
  ride_id: RideId,
  ride: Ride,
  majority: Int,
  offered: Set<Cab> = Set(),
  // The cab that each node was last told to propose, or else the first that it heard of.
  pub readonly wanted: Map<NodeId, Cab> = Map(),
  // The first majority of promises to reach each ballot's proposer.
  promises: Map<Ballot, Map<NodeId, Proposal?>> = Map(),
  cabs: Map<Ballot, Cab> = Map(),
  acceptors: Map<Proposal, Set<NodeId>> = Map(),
  pub readonly confirmed: Map<NodeId, Cab> = Map(),
  confirmed_at: Duration? = none,
  questions: List<Question> = [],
}

pub fn Audit.new(ride_id: RideId, ride: Ride, majority: Int) -> Audit {
  Audit { ride_id, ride, majority }
}

pub fn Audit.see(edit self, note: Note, now: Duration) {
  match note {
    :played(event) => @see_action(event.action, now)
    :carried(ride_id, _, packet, to, fate) if ride_id == @ride_id => {
      if packet.message is :accept(proposal) { @check_request(proposal) }
      if fate is :delivered { @see_arrival(packet.from, to, packet.message) }
    }
    :learned(ride_id, node, cab) if ride_id == @ride_id => @check_confirmation(node, cab, now)
    else => {}
  }
}

// What the engineer will read has to be what was seen, including every answer and its time.
pub fn Audit.check_outcome(self, ride: RideState) {
  for id, node in ride.agreement.nodes { expect node.saved.confirmed == @confirmed.get(id) }
  expect ride.agreement.cab() == @confirmed.values().first()
  expect ride.confirmed_at == @confirmed_at
  expect ride.questions == @questions
}

fn Audit.see_action(edit self, action: Action, now: Duration) {
  match action {
    :propose(node, ride, cab) if ride == @ride => {
      @offered.add(cab)
      @wanted[node] = cab
    }
    :ask(node, ride) if ride == @ride => {
      @questions.push(Question { node, asked_at: now })
      if @confirmed.get(node) is some(cab) { @answer(node, :given(cab, now)) }
    }
    :crash(node) => @answer(node, :crashed(now))
    else => {}
  }
}

fn Audit.answer(edit self, node: NodeId, answer: Answer) {
  for edit question in @questions {
    if question.node == node and question.answer is :pending { question.answer = answer }
  }
}

fn Audit.see_arrival(edit self, from: NodeId, to: NodeId, message: Message) {
  match message {
    :prepare(_, cab) | :accept(Proposal { cab, .. }) | :confirmed(cab) => {
      if not @wanted.has(to) { @wanted[to] = cab }
    }
    :promise(ballot, accepted) => {
      edit promises = @promises.get_or_insert(ballot, Map())
      if promises.size < @majority { promises[from] = accepted }
    }
    :accepted(proposal) => @acceptors.get_or_insert(proposal, Set()).add(from)
    :refused(_) | :inquire => {}
  }
}

// A request is first seen at the time that it's sent, since it goes to its own sender too.
fn Audit.check_request(edit self, proposal: Proposal) {
  if not @cabs.has(proposal.ballot) {
    promises = @promises[proposal.ballot]
    expect promises.size == @majority
    reports = promises.filter_map((_, accepted) => accepted)
    highest = reports.max_by(report => (report.ballot.round, report.ballot.proposer))
    @cabs[proposal.ballot] = highest?.cab else @wanted[proposal.ballot.proposer]
  }

  expect proposal.cab == @cabs[proposal.ballot]
}

fn Audit.check_confirmation(edit self, node: NodeId, cab: Cab, now: Duration) {
  expect @confirmed.all((_, earlier) => earlier == cab)
  expect @offered.has(cab)
  expect @acceptors.any((proposal, nodes) => proposal.cab == cab and nodes.size >= @majority)
  @confirmed[node] = cab
  @confirmed_at = @confirmed_at else now
  @answer(node, :given(cab, now))
}
