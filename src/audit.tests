// Audits one ride of a run, from the scenario's events and what crossed the network. It's written
// from the spec, and calls none of the nodes' rules.
import ./protocol { Ballot, Cab, Message, NodeId, Proposal }
import ./ride_state { Answer, Question, RideState }
import ./scenario { Action, Ride }
import ./simulator { Note, RideId }

pub type Audit {
  ride_id: RideId,
  ride: Ride,
  node_count: Int,
  majority: Int,
  offered: Set<Cab> = Set(),
  offered_at: List<Duration> = [],
  // The cab that each node was last told to propose, or else the first that it heard of, leaving
  // out what it has withdrawn.
  wanted: Map<NodeId, Cab> = Map(),
  heard_at: Map<NodeId, Duration> = Map(),  // The node has had some cab ever since.
  withdrawn: Set<(NodeId, Cab)> = Set(),
  stopped: Set<NodeId> = Set(),          // A withdrawal has stopped these nodes' ballots.
  asking_for: Map<NodeId, Cab> = Map(),  // What each node's ballot in progress has asked for.
  // These nodes have a question to answer, for themselves or for another.
  asked: Set<NodeId> = Set(),
  promised: Map<NodeId, Ballot> = Map(),  // The newest ballot to send each node a request.
  accepted: Map<NodeId, Cab> = Map(),     // The last cab that each node accepted.
  ever_accepted: Set<Cab> = Set(),
  proposed_since_retry: Set<NodeId> = Set(),
  takeovers: Map<NodeId, Int> = Map(),  // These are since each node last proposed or crashed.
  // The first majority of promises to reach each ballot's proposer.
  promises: Map<Ballot, Map<NodeId, Proposal?>> = Map(),
  cabs: Map<Ballot, Cab> = Map(),
  acceptors: Map<Proposal, Set<NodeId>> = Map(),
  confirmed: Map<NodeId, Cab> = Map(),
  confirmed_at: Map<NodeId, Duration> = Map(),
  questions: List<Question> = [],
}

pub fn Audit.new(ride_id: RideId, ride: Ride, node_count: Int) -> Audit {
  Audit { ride_id, ride, node_count, majority: node_count / 2 + 1 }
}

pub fn Audit.see(edit self, note: Note, now: Duration) {
  match note {
    :played(event) => @see_action(event.action, now)
    :carried(ride_id, _, packet, to, fate) if ride_id == @ride_id => {
      if packet.message is :accept(proposal) { @check_request(proposal) }
      if fate is :delivered { @see_arrival(packet.from, to, packet.message, now) }
    }
    :retried(ride_id, node) | :idled(ride_id, node) if ride_id == @ride_id => {
      @proposed_since_retry.swap_remove(node)
      @asking_for.swap_remove(node)
      if @wanted.has(node) or (@asked.has(node) and @accepted.has(node)) {
        @stopped.swap_remove(node)
      }
    }
    :learned(ride_id, node, cab) if ride_id == @ride_id => @check_confirmation(node, cab, now)
    else => {}
  }
}

pub fn Audit.check_wanted(self, ride: RideState) {
  for id, node in ride.agreement.nodes {
    expect @confirmed.has(id) or node.saved.wanted == @wanted.get(id)
  }
}

// What the engineer will read has to be what was seen, including every answer and its time.
pub fn Audit.check_outcome(self, ride: RideState) {
  for id, node in ride.agreement.nodes { expect node.saved.confirmed == @confirmed.get(id) }
  expect ride.agreement.cab() == @confirmed.values().first()
  for id, at in ride.learned_at { expect at == @confirmed_at.get(id) }
  expect ride.confirmed_at() == @confirmed_at.values().min()
  expect ride.wait() == @confirmed_at.values().min().map(at => at - @offered_at[0])
  expect ride.questions == @questions
}

// These nodes could talk from `calm_at` on. Each that hears of the ride has to learn its cab in
// time. So does each that was asked, once any of them has heard of it or any node has confirmed it.
pub fn Audit.check_progress(self, steady: [NodeId], calm_at: Duration, time_allowed: Duration) {
  if @confirmed_at.values().min() is some(first) {
    @check_answers(steady, max(first, calm_at), time_allowed)
  }

  for id in steady {
    heard_at = @heard_at.get(id) else continue
    deadline = max(heard_at, calm_at) + time_allowed
    expect @confirmed_at.get(id) is some(at) and at < deadline
    @check_answers(steady, max(heard_at, calm_at), time_allowed)
  }
}

fn Audit.check_answers(self, steady: [NodeId], start: Duration, time_allowed: Duration) {
  for question in @questions.filter(asked => steady.has(asked.node)) {
    due = max(start, question.asked_at) + time_allowed
    expect question.answer is :given(_, at) | :crashed(at) and at < due
  }
}

fn Audit.see_action(edit self, action: Action, now: Duration) {
  match action {
    :propose(node, ride, cab) if ride == @ride => {
      @offered.add(cab)
      @offered_at.push(now)
      @withdrawn.swap_remove((node, cab))
      @want(node, cab, now)
      @propose(node)
    }
    :withdraw(node, ride, cab) if ride == @ride and not @confirmed.has(node) => @withdraw(node, cab)
    :ask(node, ride) if ride == @ride => {
      @asked.add(node)
      @questions.push(Question { node, asked_at: now })
      if @confirmed.get(node) is some(cab) { @answer(node, :given(cab, now)) }
    }
    :crash(node) => {
      @asked.swap_remove(node)
      @takeovers.swap_remove(node)
      @asking_for.swap_remove(node)
      @answer(node, :crashed(now))
    }
    else => {}
  }
}

fn Audit.propose(edit self, node: NodeId) {
  @stopped.swap_remove(node)
  @takeovers.swap_remove(node)
  if @proposed_since_retry.add(node) { @asking_for.swap_remove(node) }
}

fn Audit.want(edit self, node: NodeId, cab: Cab, now: Duration) {
  @wanted[node] = cab
  if not @heard_at.has(node) { @heard_at[node] = now }
}

fn Audit.withdraw(edit self, node: NodeId, cab: Cab) {
  @withdrawn.add((node, cab))
  if @wanted.get(node) != cab { return }
  if @asking_for.get(node) is some(other) and not @withdrawn.has((node, other)) {
    @wanted[node] = other
    return
  }

  @wanted.swap_remove(node)
  @heard_at.swap_remove(node)

  // A question keeps the ballot going, unless it's asking for a cab that the node hasn't accepted.
  request = @asking_for.get(node)
  if @asked.has(node) and (request is none or request == @accepted.get(node)) { return }
  @asking_for.swap_remove(node)
  @promises.retain((ballot, _) => ballot.proposer != node)
  @stopped.add(node)
}

fn Audit.hear_of(edit self, node: NodeId, cab: Cab, now: Duration) {
  if @wanted.has(node) or @withdrawn.has((node, cab)) { return }
  @want(node, cab, now)
  @takeovers.increment(node)
  if @takeovers[node] > @node_count and not @proposed_since_retry.has(node) { @propose(node) }
}

fn Audit.answer(edit self, node: NodeId, answer: Answer) {
  for edit question in @questions {
    if question.node == node and question.answer is :pending { question.answer = answer }
  }
}

fn Audit.see_arrival(edit self, from: NodeId, to: NodeId, message: Message, now: Duration) {
  @see_vote(to, message)
  match message {
    :prepare(_, some(cab)) | :accept(Proposal { cab, .. }) => @hear_of(to, cab, now)
    :confirmed(cab) => {
      @stopped.swap_remove(to)
      @want(to, cab, now)
    }
    :promise(ballot, accepted) => {
      if accepted is some(proposal) { @hear_of(to, proposal.cab, now) }
      if @stopped.has(to) { return }
      edit promises = @promises.get_or_insert(ballot, Map())
      if promises.size < @majority { promises[from] = accepted }
    }
    :accepted(proposal) => {
      @hear_of(to, proposal.cab, now)
      @acceptors.get_or_insert(proposal, Set()).add(from)
    }
    :inquire => if @accepted.has(to) { @asked.add(to) }
    :prepare(_, none) | :refused(_) => {}
  }
}

fn Audit.see_vote(edit self, node: NodeId, message: Message) {
  if message is :prepare(ballot, _) | :accept(Proposal { ballot, .. }) {
    if @promised.get(node) is some(promised) and ballot.is_older(promised) { return }
    @promised[node] = ballot
  }

  if message is :accept(proposal) {
    @accepted[node] = proposal.cab
    @ever_accepted.add(proposal.cab)
  }
}

// A request is first seen at the time that it's sent, since it goes to its own sender too.
fn Audit.check_request(edit self, proposal: Proposal) {
  if not @cabs.has(proposal.ballot) {
    promises = @promises[proposal.ballot]
    expect promises.size == @majority
    reports = promises.filter_map((_, accepted) => accepted)
    highest = reports.max_by(report => (report.ballot.round, report.ballot.proposer))
    @cabs[proposal.ballot] = highest?.cab else @wanted[proposal.ballot.proposer]
    @asking_for[proposal.ballot.proposer] = proposal.cab
    if @withdrawn.has((proposal.ballot.proposer, proposal.cab)) {
      expect @ever_accepted.has(proposal.cab)
    }
  }

  expect proposal.cab == @cabs[proposal.ballot]
}

fn Audit.check_confirmation(edit self, node: NodeId, cab: Cab, now: Duration) {
  expect @confirmed.all((_, earlier) => earlier == cab)
  expect @offered.has(cab)
  expect not @stopped.has(node)
  expect @acceptors.any((proposal, nodes) => proposal.cab == cab and nodes.size >= @majority)
  @confirmed[node] = cab
  @confirmed_at[node] = now
  @answer(node, :given(cab, now))
}
