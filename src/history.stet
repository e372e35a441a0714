// Why Paxos is safe, in terms of all that has happened for one ride. None of this runs.
//
// A proposal is safe if every older one for another cab is doomed: a majority has promised to
// ignore it without having accepted it. Any two majorities share a node, so a doomed proposal is
// never chosen, and if all proposals are safe, all the chosen ones have the same cab.
import ./node { Node, Phase, completes_majority, higher }
import ./protocol { Ballot, Cab, Message, NodeId, Proposal, no_ballot, reaches }

part evidence

pub spec data History {
  promised: List<Ballot>,          // This has each node's newest promise.
  offered: SpecSet<Cab>,           // These are the cabs that nodes were told to propose.
  proposals: SpecSet<Proposal>,    // Each of these was sent in an `accept`.
  votes: List<SpecSet<Proposal>>,  // This has all that each node has ever accepted.
}

pub spec fn History.empty(node_count: Size) -> History {
  ids = range_list(0, node_count)
  History {
    promised: ids.map(_ => no_ballot),
    offered: SpecSet<Cab>(),
    proposals: SpecSet<Proposal>(),
    votes: ids.map(_ => SpecSet<Proposal>()),
  }
}

pub spec fn History.with_offer(self, cab: Cab) -> History {
  History { ..self, offered: @offered.with_key(cab) }
}

pub spec fn History.node_count(self) -> Int { @promised.size }

pub spec fn History.ids(self) -> [Int] { range_list(0, @node_count()) }

pub spec fn History.voted(self, id: Int, proposal: Proposal) -> Bool {
  0 <= id < @votes.size and @votes[id].has(proposal)
}

pub spec fn History.was_accepted(self, proposal: Proposal) -> Bool {
  any id in 0..@node_count() { @voted(id, proposal) }
}

pub spec fn History.has_promised(self, id: Int, ballot: Ballot) -> Bool {
  0 <= id < @promised.size and not @promised[id].is_older(ballot)
}

// The node hasn't accepted the proposal, and never will.
pub spec fn History.shuns(self, id: Int, proposal: Proposal) -> Bool {
  0 <= id < @promised.size and proposal.ballot.is_older(@promised[id]) and not @voted(id, proposal)
}

pub spec fn History.is_chosen(self, proposal: Proposal) -> Bool {
  opaque
  2 * @ids().count(id => @voted(id, proposal)) > @node_count()
}

pub spec fn History.is_doomed(self, proposal: Proposal) -> Bool {
  opaque
  2 * @ids().count(id => @shuns(id, proposal)) > @node_count()
}

pub spec fn History.has_chosen(self, cab: Cab) -> Bool {
  any proposal: Proposal { proposal.cab == cab and @is_chosen(proposal) }
}

pub spec fn History.is_safe(self, ballot: Ballot, cab: Cab) -> Bool {
  every rival: Proposal {
    if rival.ballot.is_older(ballot) and rival.cab != cab { @is_doomed(rival) }
  }
}

pub spec fn History.is_sound(self) -> Bool {
  @votes.size == @node_count()
    and (every id in 0..@votes.size {
      every vote: Proposal {
        if @voted(id, vote) { @proposals.has(vote) }
      }
    })
    and (every made: Proposal {
      if @proposals.has(made) { @offered.has(made.cab) and @is_safe(made.ballot, made.cab) }
    })
    and (every first: Proposal {
      every second: Proposal {
        if @proposals.has(first) and @proposals.has(second) and first.ballot == second.ballot {
          first == second
        }
      }
    })
}

// The node has promised this ballot, and below it has accepted nothing newer than `report`.
pub spec fn History.vouches(self, id: Int, ballot: Ballot, report: Proposal?) -> Bool {
  @has_promised(id, ballot) and every rival: Proposal {
    if rival.ballot.is_older(ballot) and not reaches(report, rival.ballot) { @shuns(id, rival) }
  }
}

// Nothing that happened has been undone, and no node has gone back on a promise.
pub spec fn History.extends(self, earlier: History) -> Bool {
  @node_count() == earlier.node_count()
    and @offered.has_all(earlier.offered)
    and @proposals.has_all(earlier.proposals)
    and every id in 0..@node_count() {
      not @promised[id].is_older(earlier.promised[id]) and every proposal: Proposal {
        (if earlier.voted(id, proposal) { @voted(id, proposal) })
          and (if earlier.shuns(id, proposal) { @shuns(id, proposal) })
      }
    }
}

pub proof fn only_one_cab_is_chosen(history: History) {
  require history.is_sound()
  claim every cab: Cab {
    if history.has_chosen(cab) { history.offered.has(cab) }
  }

  claim every cab: Cab {
    every other: Cab {
      if history.has_chosen(cab) and history.has_chosen(other) { cab == other }
    }
  }

  prove every proposal: Proposal {
    if history.is_chosen(proposal) { not history.is_doomed(proposal) }
  } by {
    ids = history.ids()

    // A majority that accepted a proposal and one that shuns it would have a node in common.
    counts_overlap(ids, id => history.voted(id, proposal), id => history.shuns(id, proposal))
  }
}

// This is why a proposer has to carry forward the cab from the highest ballot.
proof fn carrying_forward_is_safe(
  history: History,
  quorum: [NodeId],
  ballot: Ballot,
  highest: Proposal?,
  cab: Cab,
) {
  require history.is_sound()
  require quorum.all_distinct(id => id), 2 * quorum.size > history.node_count()
  require every id in quorum { history.vouches(id, ballot, highest) }
  require if highest is some(known) { history.proposals.has(known) and cab == known.cab }
  claim history.is_safe(ballot, cab)

  prove every rival: Proposal {
    if rival.ballot.is_older(ballot) and rival.cab != cab { history.is_doomed(rival) }
  } by {
    if not (highest is some(known) and rival.ballot.is_older(known.ballot)) {
      members_are_counted(quorum, history.node_count(), id => history.shuns(id, rival))
    }
  }
}

proof fn a_quorum_chooses(history: History, quorum: [NodeId], proposal: Proposal) {
  require history.is_sound()
  require quorum.all_distinct(id => id), 2 * quorum.size > history.node_count()
  require every id in quorum { history.voted(id, proposal) }
  claim history.is_chosen(proposal)

  members_are_counted(quorum, history.node_count(), id => history.voted(id, proposal))
}

proof fn outcomes_last(earlier: History, later: History) {
  require later.extends(earlier)
  claim every proposal: Proposal {
    if earlier.is_chosen(proposal) { later.is_chosen(proposal) }
  }

  claim every proposal: Proposal {
    if earlier.is_doomed(proposal) { later.is_doomed(proposal) }
  }
}

proof fn members_are_counted(members: [NodeId], node_count: Int, passes: fn(Int) -> Bool) {
  require members.all_distinct(id => id)
  require every id in members { id < node_count and passes(id) }
  claim members.size <= range_list(0, node_count).count(passes)

  passing = range_list(0, node_count).filter(passes)
  prove every id in members { passing.has(id) } by { prove range_list(0, node_count)[id] == id }

  pigeonhole(members, id => Int(id), passing)
}
