// What a node has to do with a message, for the claims in src/node.stet. None of this runs.
//
// A node that ignored everything would be safe too, so these also say that it does its part. In
// each, `was` and `now` are from before and after the message, and `sent` is what the node sent.
part of node

// The wanted cab, and waiting for the ride

// No message changes the cab that a node wants, so a rival's only wins by being carried forward. A
// node that has no cab takes over the next that it hears of, unless it has withdrawn that.
spec fn wants_the_right_cab(was: Saved, now: Saved, message: Message) -> Bool {
  if was.wanted is some(cab) { return now.wanted == cab }
  was.confirmed is not none or now.wanted == cab_on_offer(now, message)
}

// A node waits on any ride that it hears of, until it's told the cab, unless it has withdrawn the
// one that it hears of. Any majority has a node that accepted a confirmed cab, so a node that has
// accepted one also takes up another's question.
spec fn waits_on_the_ride(was: Node, now: Node, message: Message) -> Bool {
  has_reason = was.is_waiting()
    or cab_on_offer(now.saved, message) is not none
    or (message is :inquire and now.saved.acceptor.accepted is not none)
  not has_reason or now.is_waiting() or now.saved.confirmed is not none
}

spec fn cab_on_offer(saved: Saved, message: Message) -> Cab? {
  cab = try named_cab(message)
  if saved.withdrawn.has(cab) { none } else { cab }
}

// The cab that a message tells of, while the ride is still open.
spec fn named_cab(message: Message) -> Cab? {
  match message {
    :prepare(_, cab) => cab
    :promise(_, accepted) => accepted?.cab
    :accept(proposal) | :accepted(proposal) => proposal.cab
    :refused(_) | :confirmed(_) | :inquire => none
  }
}

// A node only follows up when it has just taken a cab over, and then with a new ballot for that
// cab.
spec fn only_follows_up_takeovers(was: Node, now: Node, follow_up: Outgoing?) -> Bool {
  sent = follow_up else return true
  was.saved.wanted is none
    and now.saved.wanted is some(cab)
    and now.saved.last_round > was.saved.last_round
    and sent == Outgoing { to: :everyone, message: :prepare(now.latest_ballot(), cab) }
}

// Other nodes' requests

// A node answers every request, and only turns one down for a promise to a newer ballot.
spec fn answers_requests(was: Saved, from: NodeId, message: Message, sent: Outgoing?) -> Bool {
  answer = due_answer(was, message) else return true
  sent == Outgoing { to: :one(from), message: answer }
}

// What a node that has saved this owes the sender of a message.
pub spec fn due_answer(saved: Saved, message: Message) -> Message? {
  promised = saved.acceptor.promised
  match message {
    :prepare(_, _) | :accept(_) | :inquire if saved.confirmed is some(cab) => :confirmed(cab)
    :prepare(ballot, _) if ballot.is_older(promised) => :refused(promised)
    :prepare(ballot, _) => :promise(ballot, saved.acceptor.accepted)
    :accept(proposal) if proposal.ballot.is_older(promised) => :refused(promised)
    :accept(proposal) => :accepted(proposal)
    else => none
  }
}

// Promises

// While a node collects promises, it notes the report of each one that it counts, and no others.
spec fn notes_promises(was: Phase, now: Phase, from: NodeId, message: Message) -> Bool {
  :preparing(later) = now else return true
  :preparing(earlier) = was else return false
  if later.ballot != earlier.ballot { return false }
  if message is :promise(ballot, accepted)
      and ballot == earlier.ballot
      and not earlier.from.has(from) {
    later.from == earlier.from + [from] and later.reports == with_report(earlier.reports, accepted)
  } else {
    later.from == earlier.from and later.reports == earlier.reports
  }
}

// A proposer only asks for a cab once a majority has promised, and then carries forward the one
// from the highest ballot that any of them reported.
spec fn only_asks_after_majority(
  was: Node,
  now: Node,
  from: NodeId,
  message: Message,
  sent: Outgoing?,
) -> Bool {
  some(:accept(proposal)) = sent?.message else return true
  message is :promise(ballot, accepted)
    and was.phase is :preparing(promises)
    and proposal.ballot == ballot
    and ballot == promises.ballot
    and completes_majority(promises.from, from, now.node_count)
    and is_carried_forward(proposal.cab, with_report(promises.reports, accepted), now.saved.wanted)
}

// The promise that completes a majority leads to a request to everyone, if a cab was reported or is
// wanted.
spec fn asks_on_majority(
  was: Node,
  now: Node,
  from: NodeId,
  message: Message,
  sent: Outgoing?,
) -> Bool {
  :preparing(promises) = was.phase else return true
  :promise(ballot, accepted) = message else return true
  if ballot != promises.ballot or not completes_majority(promises.from, from, now.node_count) {
    return true
  }

  if with_report(promises.reports, accepted).is_empty() and now.saved.wanted is none {
    now.phase is :paused and sent is none
  } else {
    now.phase is :accepting(votes)
      and sent == Outgoing { to: :everyone, message: :accept(votes.proposal) }
  }
}

pub spec fn with_report(reports: [Proposal], accepted: Proposal?) -> [Proposal] {
  if accepted is some(proposal) { reports + [proposal] } else { reports }
}

// True if this is the cab of the highest ballot that was reported, or `wanted` if none was.
pub spec fn is_carried_forward(cab: Cab, reports: [Proposal], wanted: Cab?) -> Bool {
  if reports.is_empty() { return cab == wanted }
  any highest in reports {
    highest.cab == cab and every other in reports { not highest.ballot.is_older(other.ballot) }
  }
}

pub spec fn completes_majority(others: [NodeId], id: NodeId, node_count: Int) -> Bool {
  not others.has(id) and 2 * (others.size + 1) > node_count
}

// Acceptances

// A node asks for acceptances as it begins to collect them.
spec fn has_asked_for_acceptances(was: Phase, now: Phase, sent: Outgoing?) -> Bool {
  was is not :preparing(_) or now is not :accepting(_) or sent?.message is some(:accept(_))
}

// A node counts each acceptance of its proposal once, and no other message makes it forget one,
// unless it learns the cab. The acceptance that completes a majority confirms the cab, and everyone
// is told.
spec fn counts_acceptances(
  was: Node,
  now: Node,
  from: NodeId,
  message: Message,
  sent: Outgoing?,
) -> Bool {
  :accepting(votes) = was.phase else return true
  if message != :accepted(votes.proposal) {
    now.saved.confirmed is not none or identical(now.phase, was.phase)
  } else if completes_majority(votes.from, from, now.node_count) {
    now.saved.confirmed == votes.proposal.cab
      and sent == Outgoing { to: :everyone, message: :confirmed(votes.proposal.cab) }
  } else {
    now.phase is :accepting(later)
      and later.proposal == votes.proposal
      and later.from == if votes.from.has(from) { votes.from } else { votes.from + [from] }
  }
}
