// What a node has to do with a message, for the claims in src/node.stet. None of this runs.
//
// A node that ignored everything would be safe too, so these also say that it does its part. In
// each, `was` and `now` are from before and after the message, and `sent` is what the node sent.
part of node

// The wanted cab, and waiting for the ride

// No message changes the cab that a node wants, so a rival's only wins by being carried forward. A
// node that has no cab takes over the next that it hears of, unless it has withdrawn that.
spec fn wants_the_right_cab(was: Saved, now: Saved, message: Message) -> Bool {
  if was.wanted is some(cab) { return now.wanted == cab }
  was.confirmed is not none or now.wanted == cab_on_offer(now, message)
}

// A node waits on any ride that it hears of, until it's told the cab, unless it has withdrawn the
// one that it hears of. Any majority has a node that accepted a confirmed cab, so a node that has
// accepted one also takes up another's question.
spec fn waits_on_the_ride(was: Node, now: Node, message: Message) -> Bool {
  has_reason = was.is_waiting()
    or cab_on_offer(now.saved, message) is not none
    or (message is :inquire and now.saved.acceptor.accepted is not none)
  not has_reason or now.is_waiting() or now.saved.confirmed is not none
}

spec fn cab_on_offer(saved: Saved, message: Message) -> Cab? {
  cab = try named_cab(message)
  if saved.withdrawn.has(cab) { none } else { cab }
}

// The cab that a message tells of, while the ride is still open.
spec fn named_cab(message: Message) -> Cab? {
  match message {
    :prepare(_, cab) => cab
    :promise(_, accepted) => accepted?.cab
    :accept(proposal) | :accepted(proposal) => proposal.cab
    :refused(_) | :confirmed(_) | :inquire => none
  }
}

// Other nodes' requests

// A node answers every request, and only turns one down for a promise to a newer ballot.
spec fn answers_requests(was: Saved, from: NodeId, message: Message, sent: Outgoing?) -> Bool {
  answer = due_answer(was, message) else return true
  sent == Outgoing { to: :one(from), message: answer }
}

// What a node that has saved this owes the sender of a message.
pub spec fn due_answer(saved: Saved, message: Message) -> Message? {
  promised = saved.acceptor.promised
  match message {
    :prepare(_, _) | :accept(_) | :inquire if saved.confirmed is some(cab) => :confirmed(cab)
    :prepare(ballot, _) if ballot.is_older(promised) => :refused(promised)
    :prepare(ballot, _) => :promise(ballot, saved.acceptor.accepted)
    :accept(proposal) if proposal.ballot.is_older(promised) => :refused(promised)
    :accept(proposal) => :accepted(proposal)
    else => none
  }
}

// The node's own ballot

// A node finishes a step as soon as it has a majority, and keeps its ballot. The one exception is
// that it may follow its response up by proposing a cab that it has just taken over.
pub spec fn sees_its_ballot_through(
  was: Node,
  now: Node,
  from: NodeId,
  message: Message,
  sent: Reaction,
) -> Bool {
  asks_on_majority(was, now, from, message, sent.outgoing)
    and confirms_on_majority(was, now, from, message, sent.outgoing)
    and if sent.follow_up is some(follow_up) {
      proposes_taken_over_cab(was, now, message, follow_up)
    } else {
      keeps_its_ballot(was, now, from, message, sent.outgoing)
    }
}

// The node had no cab, and now has a new ballot for the one that the message named.
spec fn proposes_taken_over_cab(was: Node, now: Node, message: Message, sent: Outgoing) -> Bool {
  was.saved.wanted is none
    and named_cab(message) is some(cab)
    and now.saved.wanted == cab
    and now.saved.last_round > was.saved.last_round
    and now.phase is :preparing(fresh)
    and fresh.ballot == now.latest_ballot()
    and fresh.from.is_empty()
    and fresh.reports.is_empty()
    and sent == Outgoing { to: :everyone, message: :prepare(fresh.ballot, cab) }
}

// Only news of the ride's cab, or an answer to the ballot's current step, changes the ballot.
spec fn keeps_its_ballot(
  was: Node,
  now: Node,
  from: NodeId,
  message: Message,
  sent: Outgoing?,
) -> Bool {
  now.saved.last_round == was.saved.last_round and match message {
    :confirmed(_) => now.saved.confirmed is not none
    :promise(ballot, accepted)
      if was.phase is :preparing(promises)
        and ballot == promises.ballot
        and not promises.from.has(from) => notes_promise(promises, now, from, accepted, sent)
    :accepted(proposal)
      if was.phase is :accepting(votes)
        and proposal == votes.proposal
        and not votes.from.has(from) => counts_acceptance(votes, now, from)
    else => identical(now.phase, was.phase)
  }
}

// Promises

// A node adds a new promise and its report to those that it has. Once they're a majority, it
// collects acceptances for the cab that it asked for, or pauses if it asked for none.
spec fn notes_promise(
  earlier: Promises,
  now: Node,
  from: NodeId,
  accepted: Proposal?,
  sent: Outgoing?,
) -> Bool {
  if not completes_majority(earlier.from, from, now.node_count) {
    now.phase is :preparing(later)
      and later.ballot == earlier.ballot
      and later.from == earlier.from + [from]
      and later.reports == with_report(earlier.reports, accepted)
  } else if sent?.message is some(:accept(proposal)) {
    now.phase is :accepting(votes) and votes.proposal == proposal and votes.from.is_empty()
  } else {
    now.phase is :paused
  }
}

// A proposer only asks for a cab once a majority has promised, and then carries forward the one
// from the highest ballot that any of them reported.
spec fn only_asks_after_majority(
  was: Node,
  now: Node,
  from: NodeId,
  message: Message,
  sent: Outgoing?,
) -> Bool {
  some(:accept(proposal)) = sent?.message else return true
  message is :promise(ballot, accepted)
    and was.phase is :preparing(promises)
    and proposal.ballot == ballot
    and ballot == promises.ballot
    and completes_majority(promises.from, from, now.node_count)
    and is_carried_forward(proposal.cab, with_report(promises.reports, accepted), now.saved.wanted)
}

// The promise that completes a majority leads to a request to everyone, if a cab was reported or is
// wanted.
spec fn asks_on_majority(
  was: Node,
  now: Node,
  from: NodeId,
  message: Message,
  sent: Outgoing?,
) -> Bool {
  :preparing(promises) = was.phase else return true
  :promise(ballot, accepted) = message else return true
  if ballot != promises.ballot or not completes_majority(promises.from, from, now.node_count) {
    return true
  }

  if with_report(promises.reports, accepted).is_empty() and now.saved.wanted is none {
    sent is none
  } else {
    sent is some(request) and request.to is :everyone and request.message is :accept(_)
  }
}

pub spec fn with_report(reports: [Proposal], accepted: Proposal?) -> [Proposal] {
  if accepted is some(proposal) { reports + [proposal] } else { reports }
}

// True if this is the cab of the highest ballot that was reported, or `wanted` if none was.
pub spec fn is_carried_forward(cab: Cab, reports: [Proposal], wanted: Cab?) -> Bool {
  if reports.is_empty() { return cab == wanted }
  any highest in reports {
    highest.cab == cab and every other in reports { not highest.ballot.is_older(other.ballot) }
  }
}

pub spec fn completes_majority(others: [NodeId], id: NodeId, node_count: Int) -> Bool {
  not others.has(id) and 2 * (others.size + 1) > node_count
}

// Acceptances

// A node adds a new acceptance to those that it has, until they're a majority and it knows the cab.
spec fn counts_acceptance(earlier: Acceptances, now: Node, from: NodeId) -> Bool {
  if completes_majority(earlier.from, from, now.node_count) {
    return now.saved.confirmed is not none
  }

  now.phase is :accepting(later)
    and later.proposal == earlier.proposal
    and later.from == earlier.from + [from]
}

// The acceptance that completes a majority confirms the cab, and everyone is told.
spec fn confirms_on_majority(
  was: Node,
  now: Node,
  from: NodeId,
  message: Message,
  sent: Outgoing?,
) -> Bool {
  :accepting(votes) = was.phase else return true
  if message != :accepted(votes.proposal)
      or not completes_majority(votes.from, from, now.node_count) {
    return true
  }

  now.saved.confirmed == votes.proposal.cab
    and sent == Outgoing { to: :everyone, message: :confirmed(votes.proposal.cab) }
}
