// Ties the real nodes and messages to a ride's history. None of this runs.
//
// All that a node believes or says is backed by the history. Whatever input it gets, it makes a
// legal move, and a legal move leads to a sound history that still backs everything.
part of history

spec fn History.has_report(self, report: Proposal?) -> Bool {
  report is not some(proposal) or (@proposals.has(proposal) and @was_accepted(proposal))
}

pub spec fn History.backs_message(self, from: NodeId, message: Message) -> Bool {
  match message {
    :prepare(_, wanted) => wanted is not some(cab) or @offered.has(cab)
    :promise(ballot, accepted) => @vouches(from, ballot, accepted) and @has_report(accepted)
    :accept(proposal) => @proposals.has(proposal)
    :accepted(proposal) => @voted(from, proposal)
    :confirmed(cab) => @has_chosen(cab)
    :refused(_) | :inquire => true
  }
}

spec fn History.backs_phase(self, phase: Phase) -> Bool {
  match phase {
    :idle | :paused => true
    :preparing(promises) => @has_report(promises.highest)
      and every id in promises.from { @vouches(id, promises.ballot, promises.highest) }
    :accepting(acceptances) => @offered.has(acceptances.proposal.cab)
      and acceptances.from.all_distinct(id => id)
      and every id in acceptances.from { @voted(id, acceptances.proposal) }
  }
}

// All that the node has been told is true.
spec fn History.backs_beliefs(self, node: Node) -> Bool {
  @backs_phase(node.phase)
    and (node.saved.wanted is not some(wanted) or @offered.has(wanted))
    and (node.saved.confirmed is not some(cab) or @has_chosen(cab))
}

// The node remembers its newest promise and its newest vote.
spec fn History.backs_acceptor(self, node: Node) -> Bool {
  acceptor = node.saved.acceptor
  node.id < @node_count()
    and @promised[node.id] == acceptor.promised
    and (acceptor.accepted is not some(last) or not acceptor.promised.is_older(last.ballot))
    and @has_report(acceptor.accepted)
    and every vote: Proposal {
      if @voted(node.id, vote) { reaches(acceptor.accepted, vote.ballot) }
    }
}

// The node may yet ask for a cab in this ballot.
spec fn is_preparing(node: Node, ballot: Ballot) -> Bool {
  if node.phase is :paused {
    return ballot == Ballot { round: node.saved.last_round, proposer: node.id }
  }

  node.phase is :preparing(promises) and promises.ballot == ballot
}

// Neither the ballot that the node is preparing, nor any that it may pick later, has a cab yet.
spec fn History.backs_ballots(self, node: Node) -> Bool {
  latest = Ballot { round: node.saved.last_round, proposer: node.id }
  (node.phase is not :preparing(_) or is_preparing(node, latest)) and every made: Proposal {
    if @proposals.has(made) and made.ballot.proposer == node.id {
      made.ballot.round <= latest.round and not is_preparing(node, made.ballot)
    }
  }
}

pub spec fn History.backs_node(self, node: Node) -> Bool {
  node.node_count == @node_count()
    and @backs_beliefs(node)
    and @backs_acceptor(node)
    and @backs_ballots(node)
}

// A node went from `was` to `now`, and sent this.
pub spec fn History.is_legal(self, was: Node, now: Node, sent: Message?) -> Bool {
  now.id == was.id
    and now.node_count == was.node_count
    and @backs_beliefs(now)
    and keeps_promises(was, now, sent)
    and uses_fresh_ballot(was, now)
    and (sent is not some(message) or @may_send(was, now, message))
}

spec fn keeps_promises(was: Node, now: Node, sent: Message?) -> Bool {
  acceptor = now.saved.acceptor
  if acceptor.promised.is_older(was.saved.acceptor.promised) { return false }
  if sent is some(:accepted(proposal)) {
    acceptor.accepted == proposal and acceptor.promised == proposal.ballot
  } else {
    acceptor.accepted == was.saved.acceptor.accepted
  }
}

spec fn uses_fresh_ballot(was: Node, now: Node) -> Bool {
  latest = Ballot { round: now.saved.last_round, proposer: now.id }
  if now.phase is :idle | :accepting(_) { return latest.round == was.saved.last_round }
  is_preparing(now, latest) and (is_preparing(was, latest) or latest.round > was.saved.last_round)
}

spec fn History.may_send(self, was: Node, now: Node, message: Message) -> Bool {
  match message {
    :promise(ballot, accepted) =>
      ballot == now.saved.acceptor.promised and accepted == now.saved.acceptor.accepted
    :accept(proposal) => is_preparing(was, proposal.ballot)
      and not is_preparing(now, proposal.ballot)
      and @offered.has(proposal.cab)
      and @is_safe(proposal.ballot, proposal.cab)
    :accepted(proposal) => @proposals.has(proposal)
    :prepare(_, _) | :confirmed(_) | :refused(_) | :inquire => @backs_message(now.id, message)
  }
}

// The history once it includes a node's move.
pub spec fn History.with_move(self, now: Node, sent: Message?) -> History {
  if now.id >= @promised.size or now.id >= @votes.size { return self }
  promised = @promised.with_item_at(now.id, now.saved.acceptor.promised)
  match sent {
    some(:accept(proposal)) => History {
      ..self,
      promised,
      proposals: @proposals.with_key(proposal),
    }
    some(:accepted(vote)) => {
      votes = @votes.with_item_at(now.id, @votes[now.id].with_key(vote))
      History { ..self, promised, votes }
    }
    else => History { ..self, promised }
  }
}

// If this message completes a majority, what the node concludes from that is right.
pub proof fn a_majority_is_enough(history: History, node: Node, from: NodeId, message: Message) {
  require history.is_sound(), history.backs_node(node), history.backs_message(from, message)
  claim if node.phase is :preparing(promises) and message is :promise(ballot, accepted) {
    if ballot == promises.ballot and completes_majority(promises.from, from, node.node_count) {
      every cab: Cab {
        highest = higher(promises.highest, accepted)
        if highest is none or highest?.cab == cab { history.is_safe(ballot, cab) }
      }
    }
  }

  claim if node.phase is :accepting(votes) and message == :accepted(votes.proposal) {
    if completes_majority(votes.from, from, node.node_count) { history.is_chosen(votes.proposal) }
  }

  if node.phase is :preparing(promises) and message is :promise(ballot, accepted) {
    if ballot == promises.ballot and completes_majority(promises.from, from, node.node_count) {
      highest = higher(promises.highest, accepted)
      prove every cab: Cab {
        if highest is none or highest?.cab == cab { history.is_safe(ballot, cab) }
      } by {
        carrying_forward_is_safe(history, promises.from + [from], ballot, highest, cab)
      }
    }
  }

  if node.phase is :accepting(votes) and message == :accepted(votes.proposal) {
    if completes_majority(votes.from, from, node.node_count) {
      a_quorum_chooses(history, votes.from + [from], votes.proposal)
    }
  }
}

pub proof fn evidence_lasts(earlier: History, later: History) {
  require earlier.is_sound(), later.extends(earlier)
  claim every node: Node {
    if earlier.backs_beliefs(node) { later.backs_beliefs(node) }
  }

  claim every from: NodeId {
    every message: Message {
      if earlier.backs_message(from, message) { later.backs_message(from, message) }
    }
  }
}

pub proof fn a_legal_move_is_safe(
  earlier: History,
  later: History,
  was: Node,
  now: Node,
  sent: Message?,
) {
  require earlier.is_sound(), earlier.backs_node(was), earlier.is_legal(was, now, sent)
  require identical(later, earlier.with_move(now, sent))
  claim later.extends(earlier)
  claim later.is_sound()
  claim later.backs_node(now)
  claim if sent is some(message) { later.backs_message(now.id, message) }
  claim every other: Node {
    if other.id != now.id and earlier.backs_node(other) { later.backs_node(other) }
  }

  outcomes_last(earlier, later)
}

pub proof fn an_offer_is_safe(earlier: History, later: History, cab: Cab) {
  require earlier.is_sound(), identical(later, earlier.with_offer(cab))
  claim later.is_sound()
  claim every node: Node {
    if earlier.backs_node(node) { later.backs_node(node) }
  }

  claim later.extends(earlier)
}
