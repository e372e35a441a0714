// The rules that one dispatch node follows for one ride: single-decree Paxos.
//
// A node has no clock, disk or network of its own. After each call, whatever runs it has to store
// `saved` before it sends the message that the call returned.
import ./acceptor { Acceptor }
import ./protocol { Ballot, Cab, Message, NodeId, Outgoing, Proposal, is_majority }

// All that survives a crash.
pub data Saved {
  acceptor: Acceptor = Acceptor(),
  // The round of this node's latest ballot. Using a ballot twice could give it two cabs.
  last_round: Int = 0,
  wanted: Cab? = none,
  confirmed: Cab? = none,
}

// The promises collected for a ballot, and the highest accepted proposal that they reported.
pub data Promises { ballot: Ballot, wanted: Cab, from: List<NodeId>, highest: Proposal? }

pub data Acceptances { proposal: Proposal, from: List<NodeId> }

pub type Phase = idle | preparing(Promises) | accepting(Acceptances)

pub type Node {
  pub readonly id: NodeId,
  pub readonly node_count: Size,
  pub readonly saved: Saved,
  pub readonly phase: Phase = :idle,
  // The highest round that a refusal has named, which the next ballot has to beat.
  rival_round: Int = 0,
  is_asked: Bool = false,
  retries: Int = 0,
}

// Starts a node from what it saved, which is `Saved {}` the first time.
pub fn Node.new(id: NodeId, node_count: Size, take saved: Saved) -> Node {
  Node { id, node_count, saved }
}

// Tries to get the ride this cab, unless it's known to have one.
pub fn Node.propose(edit self, cab: Cab) -> Outgoing? {
  if @saved.confirmed is not none { return none }
  round = max(max(@saved.last_round, @saved.acceptor.promised.round), @rival_round) + 1
  ballot = Ballot { round, proposer: @id }
  @saved.last_round = round
  @saved.wanted = cab
  @phase = :preparing(Promises { ballot, wanted: cab, from: [], highest: none })
  Outgoing { to: :everyone, message: :prepare(ballot, cab) }
}

// Someone wants to know the ride's cab. A node that doesn't know it asks the others until it does.
pub fn Node.ask(edit self) -> Outgoing? {
  if @saved.confirmed is not none { return none }
  @is_asked = true
  Outgoing { to: :everyone, message: :inquire }
}

// While this is true, the node needs a timer that calls `retry`.
pub fn Node.is_waiting(self) -> Bool {
  @saved.confirmed is none and (@saved.wanted is not none or @is_asked)
}

// The least time to wait before the next `retry`. It grows without a limit, so that it outlasts a
// ballot on any steady network, but only linearly, so that a long outage ends in a short wait.
pub fn Node.patience(self, first_wait: Duration) -> Duration { first_wait * (@retries + 1) }

pub fn Node.retry(edit self) -> Outgoing? {
  if not @is_waiting() { return none }
  @retries += 1
  if @saved.wanted is some(cab) { @propose(cab) } else { @ask() }
}

pub fn Node.receive(edit self, from: NodeId, message: Message) -> Outgoing? {
  require from < @node_count

  if @saved.confirmed is some(cab) {
    if message is not :prepare(_, _) | :accept(_) | :inquire { return none }
    return Outgoing { to: :one(from), message: :confirmed(cab) }
  }

  match message {
    :prepare(ballot, wanted) => {
      @hear_of(wanted)
      Outgoing { to: :one(from), message: @saved.acceptor.prepare(ballot) }
    }
    :promise(ballot, accepted) => @count_promise(from, ballot, accepted)
    :accept(proposal) => {
      @hear_of(proposal.cab)
      Outgoing { to: :one(from), message: @saved.acceptor.accept(proposal) }
    }
    :accepted(proposal) => @count_acceptance(from, proposal)
    :refused(promised) => {
      @rival_round = max(@rival_round, promised.round)
      none
    }
    :confirmed(cab) => {
      @confirm(cab)
      none
    }
    :inquire => none
  }
}

// Remembers a cab to propose, in case the ride's proposer never finishes.
fn Node.hear_of(edit self, cab: Cab) {
  if @saved.wanted is none { @saved.wanted = cab }
}

fn Node.count_promise(edit self, from: NodeId, ballot: Ballot, accepted: Proposal?) -> Outgoing? {
  :preparing(promises) = edit @phase else return none
  if ballot != promises.ballot or promises.from.has(from) { return none }
  promises.from.push(from)
  promises.highest = higher(promises.highest, accepted)
  if not is_majority(promises.from.size, @node_count) { return none }

  proposal = Proposal { ballot, cab: promises.highest?.cab else promises.wanted }
  @phase = :accepting(Acceptances { proposal, from: [] })
  Outgoing { to: :everyone, message: :accept(proposal) }
}

fn higher(first: Proposal?, second: Proposal?) -> Proposal? {
  known = first else return second
  if second is some(other) and known.ballot.is_older(other.ballot) { second } else { first }
}

fn Node.count_acceptance(edit self, from: NodeId, proposal: Proposal) -> Outgoing? {
  :accepting(acceptances) = edit @phase else return none
  if proposal != acceptances.proposal or acceptances.from.has(from) { return none }
  acceptances.from.push(from)
  if not is_majority(acceptances.from.size, @node_count) { return none }

  @confirm(proposal.cab)
  Outgoing { to: :everyone, message: :confirmed(proposal.cab) }
}

fn Node.confirm(edit self, cab: Cab) {
  @saved.confirmed = cab
  @phase = :idle
}
