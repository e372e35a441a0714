// The rules that one dispatch node follows for one ride: single-decree Paxos.
//
// A node has no clock, disk or network of its own. After each call, whatever runs it has to store
// `saved` before it sends the messages that the call returned.
import ./acceptor { Acceptor }
import ./protocol { Ballot, Cab, Message, NodeId, Outgoing, Proposal, is_majority, reaches }

part duties

// All that survives a crash.
pub data Saved {
  acceptor: Acceptor = Acceptor(),
  // The round of this node's latest ballot. Using a ballot twice could give it two cabs.
  last_round: Int = 0,
  wanted: Cab? = none,
  // The cabs that it won't take over, until it's told to propose them again.
  withdrawn: Set<Cab> = Set(),
  confirmed: Cab? = none,
  // If this were lost, a node that kept crashing could keep interrupting everyone else's ballots.
  retries: Int = 0,
  // So could one that was told to propose each time it restarted, if this were lost.
  has_proposed_since_retry: Bool = false,
}

// The promises collected for a ballot, and the highest accepted proposal that they reported.
pub type Promises {
  pub readonly ballot: Ballot,
  pub readonly from: List<NodeId> = [],
  pub readonly highest: Proposal? = none,
  pub readonly reports: ProofOnly<List<Proposal>> = proof_only([]),
}
  claim @from.all_distinct(id => id)
  claim if @highest is some(highest) { @reports.has(highest) }
  claim every report in @reports { reaches(@highest, report.ballot) }

fn Promises.add(edit self, from: NodeId, accepted: Proposal?) {
  proved require not @from.has(from)

  @from.push(from)
  @highest = higher(@highest, accepted)
  @reports = proof_only(with_report(@reports, accepted))
}

pub data Acceptances { proposal: Proposal, from: List<NodeId> }

pub type Phase =
  | idle
  | preparing(Promises)
  // The latest ballot was left with no cab before it asked for one, so it may have another.
  | paused
  | accepting(Acceptances)

pub type Node {
  pub readonly id: NodeId,
  pub readonly node_count: Size,
  pub readonly saved: Saved,
  pub readonly phase: Phase = :idle,
  // The highest round that a refusal has named, which the next ballot has to beat.
  pub readonly rival_round: Int = 0,
  // It was asked for the ride's cab, or it had accepted a cab when another node inquired.
  has_question: Bool = false,
  takeovers: Int = 0,  // How many cabs it has taken over from messages since it last proposed.
}
  claim @saved.confirmed is none or @phase is :idle
  claim @saved.wanted is not none or @has_question or @phase is :idle | :paused
  // It never wants a cab that it has withdrawn.
  claim if @saved.wanted is some(cab) { not @saved.withdrawn.has(cab) }
  claim every method { @rival_round >= old @rival_round }

// All that a node sends for one input, in this order. The follow-up is the `prepare` for a cab that
// it has just taken over, on the rare occasions when it proposes that at once.
pub data Reaction { outgoing: Outgoing? = none, follow_up: Outgoing? = none }

// Starts a node from what it saved, which is `Saved {}` the first time.
pub fn Node.new(id: NodeId, node_count: Size, take saved: Saved) -> Node {
  proved require saved.wanted is not some(cab) or not saved.withdrawn.has(cab)
  claim result.saved == old saved and result.phase is :idle

  Node { id, node_count, saved }
}

// Tries to get the ride this cab, unless it's known to have one. Each new ballot interrupts those
// before it, so between two retries only the first proposal starts one. Later ones send its
// `prepare` again, in case that was lost.
pub fn Node.propose(edit self, cab: Cab) -> Outgoing? {
  claim if old @saved.confirmed is not none {
    result is none and identical(self, old self)
  } else if old @saved.has_proposed_since_retry {
    result == Outgoing { to: :everyone, message: :prepare(old @latest_ballot(), cab) }
      and @saved == Saved { ..(old @saved), wanted: cab, withdrawn: @saved.withdrawn }
      and goes_on(old @phase, @phase)
  } else {
    @phase is :preparing(promises)
      and promises.from.is_empty()
      and promises.reports.is_empty()
      and @saved.wanted == cab
      and @saved.has_proposed_since_retry
      and result == Outgoing { to: :everyone, message: :prepare(promises.ballot, cab) }
  }

  // It puts this cab back on offer, and no other.
  claim every other: Cab {
    if other != cab {
      @saved.withdrawn.has(other) == (old @saved.withdrawn).has(other)
    }
  }

  if @saved.confirmed is not none { return none }
  @saved.withdrawn.swap_remove(cab)
  @saved.wanted = cab
  @takeovers = 0
  if not @saved.has_proposed_since_retry {
    @saved.has_proposed_since_retry = true
    return @start_ballot()
  }

  if @phase is :paused { @phase = :preparing(Promises { ballot: @latest_ballot() }) }

  Outgoing { to: :everyone, message: :prepare(@latest_ballot(), cab) }
}

fn Node.latest_ballot(self) -> Ballot { Ballot { round: @saved.last_round, proposer: @id } }

// The ballot in progress goes on, and one that was paused collects its promises afresh.
spec fn goes_on(was: Phase, now: Phase) -> Bool {
  if was is not :paused { return identical(now, was) }
  now is :preparing(fresh) and fresh.from.is_empty() and fresh.reports.is_empty()
}

fn Node.start_ballot(edit self) -> Outgoing {
  proved require @is_waiting()

  @saved.last_round = max(max(@saved.last_round, @saved.acceptor.promised.round), @rival_round) + 1
  ballot = @latest_ballot()
  @phase = :preparing(Promises { ballot })
  Outgoing { to: :everyone, message: :prepare(ballot, @saved.wanted) }
}

// Stops trying for this cab. It may still win if it was already accepted, since a proposer has to
// carry it forward all the same: some node may have confirmed it.
pub fn Node.withdraw(edit self, cab: Cab) {
  claim @saved.confirmed is not none or @saved.withdrawn.has(cab)
  claim @saved == Saved { ..(old @saved), wanted: @saved.wanted, withdrawn: @saved.withdrawn }
  claim @has_question == old @has_question

  // A node that wants a different cab goes on trying for it.
  claim if old @saved.wanted != cab {
    @saved.wanted == old @saved.wanted and identical(@phase, old @phase)
  }

  // One that wanted this cab stops at once, unless its ballot is asking for one that's on offer, or
  // may answer a question.
  claim if old @saved.wanted == cab and @saved.confirmed is none {
    if old @phase is :accepting(votes) and not @saved.withdrawn.has(votes.proposal.cab) {
      @saved.wanted == votes.proposal.cab and identical(@phase, old @phase)
    } else if old @ballot_may_answer() {
      @saved.wanted is none and identical(@phase, old @phase)
    } else {
      @saved.wanted is none and @phase is :idle | :paused
    }
  }

  if @saved.confirmed is not none { return }
  if @saved.wanted == cab { @give_up(cab) }
  @saved.withdrawn.add(cab)
}

// Lets go of the cab that the node wants, which is being withdrawn.
fn Node.give_up(edit self, cab: Cab) {
  // A ballot that's asking for a cab that's still on offer goes on, and the node wants that
  // instead.
  if @phase is :accepting(votes) {
    requested = votes.proposal.cab
    if requested != cab and not @saved.withdrawn.has(requested) {
      @saved.wanted = requested
      return
    }
  }

  if not @ballot_may_answer() { @phase = stopped(@phase) }
  @saved.wanted = none
}

// A ballot that has asked for a cab must never ask for another, so it can't be taken up again.
table stopped(phase: Phase) -> Phase {
  :preparing(_) or :paused => :paused
  :accepting(_) or :idle   => :idle
}

// True if a question needs the ballot in progress, which may find a cab that was confirmed
// elsewhere. If withdrawals stopped it, ones that kept coming could leave the question unanswered.
fn Node.ballot_may_answer(self) -> Bool {
  claim if result { @has_question }

  @has_question and match @phase {
    :preparing(_) => true
    :accepting(votes) => @saved.acceptor.accepted?.cab == votes.proposal.cab
    :idle | :paused => false
  }
}

// Someone wants to know the ride's cab. A node that doesn't know it asks the others until it does.
pub fn Node.ask(edit self) -> Outgoing? {
  claim @saved == old @saved and identical(@phase, old @phase)
  claim if @saved.confirmed is none {
    result == Outgoing { to: :everyone, message: :inquire } and @is_waiting()
  } else {
    result is none
  }

  if @saved.confirmed is not none { return none }
  @has_question = true
  inquiry()
}

fn inquiry() -> Outgoing { Outgoing { to: :everyone, message: :inquire } }

// While this is true, the node needs a timer that calls `retry`. Only a confirmation or a crash may
// stop that timer, or withdrawals that kept coming could put the retry off for ever.
pub fn Node.is_waiting(self) -> Bool {
  @saved.confirmed is none and (@saved.wanted is not none or @has_question)
}

// The least time to wait before the next `retry`. It grows without a limit, so that it outlasts a
// ballot on any steady network, but only linearly, so that a long outage ends in a short wait.
pub fn Node.patience(self, first_wait: Duration) -> Duration { first_wait * (@saved.retries + 1) }

pub fn Node.retry(edit self) -> Outgoing? {
  // A node never gives up on a ride, and its next ballot beats any that it has used, promised or
  // been refused for.
  claim if old @is_waiting()
      and (old @saved.wanted is not none or old @saved.acceptor.accepted is not none) {
    result is some(sent)
      and sent.to is :everyone
      and sent.message is :prepare(ballot, _)
      and ballot.round > old @saved.last_round
      and ballot.round > old @rival_round
      and @saved.acceptor.promised.is_older(ballot)
  }

  // A retry starts afresh, for the cab that the node already wanted.
  claim @saved.wanted == old @saved.wanted
  claim if result?.message is some(:prepare(_, _)) {
    @phase is :preparing(promises)
      and promises.from.is_empty()
      and promises.reports.is_empty()
      and result?.message == :prepare(promises.ballot, @saved.wanted)
  }

  // It counts even if the node has no cab just now, so that its next one can start a ballot.
  claim if @saved.confirmed is none {
    @saved.retries == old @saved.retries + 1 and not @saved.has_proposed_since_retry
  }

  if @saved.confirmed is not none { return none }
  @saved.retries += 1
  @saved.has_proposed_since_retry = false
  if not @is_waiting() { return none }

  // A node that wants no cab is only waiting to answer a question, and can usually just inquire.
  // But a cab that it accepted may be confirmed at a node that's out of reach, which takes a ballot
  // to find out.
  needs_ballot = @saved.wanted is not none or @saved.acceptor.accepted is not none
  if needs_ballot { @start_ballot() } else { inquiry() }
}

// Handles a message. src/duties.stet defines the terms of these claims. They belong here and not on
// a helper, where they'd leave out whatever happens before or after its call.
pub fn Node.receive(edit self, from: NodeId, message: Message) -> Reaction {
  require from < @node_count

  // The confirmed cab
  claim if old @saved.confirmed is some(cab) { @saved.confirmed == cab }
  claim if message is :confirmed(_) { @saved.confirmed is not none }

  // The wanted cab, and waiting for the ride
  claim wants_the_right_cab(old @saved, @saved, message)
  claim waits_on_the_ride(old self, self, message)
  claim if message is :refused(promised) and @is_waiting() { @rival_round >= promised.round }

  // What it sends
  claim answers_requests(old @saved, from, message, result.outgoing)
  claim only_asks_after_majority(old self, self, from, message, result.outgoing)
  claim Node.respond(_, from, message) returned result.outgoing  // It drops no response.

  // Its own ballot
  claim sees_its_ballot_through(old self, self, from, message, result)

  has_taken_over = @take_over(message)
  outgoing = @respond(from, message)
  Reaction { outgoing, follow_up: if has_taken_over { @propose_if_overdue() } else { none } }
}

// A node with no cab takes over the one that a message names, in case its proposer never finishes.
// Returns true if it did.
fn Node.take_over(edit self, message: Message) -> Bool {
  claim identical(@phase, old @phase) and @saved == Saved { ..(old @saved), wanted: @saved.wanted }

  if @saved.wanted is not none or @saved.confirmed is not none { return false }
  cab = match message {
    :prepare(_, some(wanted)) => wanted
    :promise(_, some(proposal)) | :accept(proposal) | :accepted(proposal) => proposal.cab
    :prepare(_, none) | :promise(_, none) | :refused(_) | :confirmed(_) | :inquire => return false
  }

  if @saved.withdrawn.has(cab) { return false }
  @saved.wanted = cab
  @takeovers += 1
  true
}

// A cab that's just been taken over usually waits for the node's next retry, so that its proposer
// can finish. But cabs that keep being replaced may all miss their retries, so now and then the
// node proposes one at once.
//
// That interrupts the cab's proposer, which is why the threshold is the number of nodes. Of any
// `node_count + 1` cabs in a row, each node proposes at most one in this way, so at least one cab
// is left alone by them all.
fn Node.propose_if_overdue(edit self) -> Outgoing? {
  if @takeovers <= @node_count or @saved.has_proposed_since_retry { return none }
  @propose(try @saved.wanted)
}

// Does what Paxos asks for a message: answers a request, or counts an answer to the node's ballot.
fn Node.respond(edit self, from: NodeId, message: Message) -> Outgoing? {
  if @saved.confirmed is some(cab) {
    if message is not :prepare(_, _) | :accept(_) | :inquire { return none }
    return Outgoing { to: :one(from), message: :confirmed(cab) }
  }

  match message {
    :prepare(ballot, _) => Outgoing { to: :one(from), message: @saved.acceptor.prepare(ballot) }
    :promise(ballot, accepted) => @count_promise(from, ballot, accepted)
    :accept(proposal) => Outgoing { to: :one(from), message: @saved.acceptor.accept(proposal) }
    :accepted(proposal) => @count_acceptance(from, proposal)
    :refused(promised) => {
      @rival_round = max(@rival_round, promised.round)
      none
    }
    :confirmed(cab) => {
      @confirm(cab)
      none
    }
    :inquire => {
      if @saved.acceptor.accepted is not none { @has_question = true }
      none
    }
  }
}

fn Node.count_promise(edit self, from: NodeId, ballot: Ballot, accepted: Proposal?) -> Outgoing? {
  :preparing(promises) = edit @phase else return none
  if ballot != promises.ballot or promises.from.has(from) { return none }
  promises.add(from, accepted)
  if not is_majority(promises.from.size, @node_count) { return none }

  choice = promises.highest?.cab else @saved.wanted
  cab = choice else {
    @phase = :paused
    return none
  }

  proposal = Proposal { ballot, cab }
  @phase = :accepting(Acceptances { proposal, from: [] })
  Outgoing { to: :everyone, message: :accept(proposal) }
}

pub fn higher(first: Proposal?, second: Proposal?) -> Proposal? {
  known = first else return second
  if second is some(other) and known.ballot.is_older(other.ballot) { second } else { first }
}

fn Node.count_acceptance(edit self, from: NodeId, proposal: Proposal) -> Outgoing? {
  :accepting(acceptances) = edit @phase else return none
  if proposal != acceptances.proposal or acceptances.from.has(from) { return none }
  acceptances.from.push(from)
  if not is_majority(acceptances.from.size, @node_count) { return none }

  @confirm(proposal.cab)
  Outgoing { to: :everyone, message: :confirmed(proposal.cab) }
}

fn Node.confirm(edit self, cab: Cab) {
  @saved.confirmed = cab
  @phase = :idle
}
