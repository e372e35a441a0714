// What dispatch nodes say to each other about one ride.

// A node's position in the list of nodes, which never changes.
pub type NodeId = Size
pub type Cab = Text

// A ballot names its proposer, so that no two nodes can use the same one.
pub data Ballot { round: Int, proposer: NodeId }

// This is older than any ballot that a proposer uses.
pub const no_ballot = Ballot { round: 0, proposer: 0 }

pub fn Ballot.is_older(self, other: Ballot) -> Bool {
  // Most other claims are worded with this, so it has to be the order that Paxos needs.
  claim result == ((@round, @proposer) < (other.round, other.proposer))

  @round < other.round or (@round == other.round and @proposer < other.proposer)
}

pub data Proposal { ballot: Ballot, cab: Cab }

// True if `report` is a proposal from this ballot or a newer one.
pub spec fn reaches(report: Proposal?, ballot: Ballot) -> Bool {
  report is some(proposal) and not proposal.ballot.is_older(ballot)
}

pub type Message =
  // Asks for a promise. The cab is only there so that another node can take the ride over.
  | prepare(ballot: Ballot, wanted: Cab?)
  // Promises to ignore older ballots, and reports what the sender accepted last.
  | promise(ballot: Ballot, accepted: Proposal?)
  | accept(Proposal)
  | accepted(Proposal)
  // Turns down a `prepare` or an `accept`, because of a promise to a newer ballot.
  | refused(promised: Ballot)
  | confirmed(Cab)
  // Asks whether the ride has a confirmed cab. Only a node that knows of one answers, and one that
  // has accepted a cab goes on to find out.
  | inquire

// Everyone includes the sender.
pub type Audience = everyone | one(NodeId)

pub data Outgoing { to: Audience, message: Message }

pub fn is_majority(count: Size, node_count: Size) -> Bool { 2 * count > node_count }

test is_majority {
  1, 1 => true
  1, 2 => false
  1, 3 => false
  2, 3 => true
  2, 4 => false
  3, 4 => true
}

test "ballots are ordered by round, and then by proposer" {
  expect Ballot { round: 1, proposer: 2 }.is_older(Ballot { round: 2, proposer: 0 })
  expect Ballot { round: 1, proposer: 0 }.is_older(Ballot { round: 1, proposer: 1 })
  expect not Ballot { round: 2, proposer: 0 }.is_older(Ballot { round: 1, proposer: 2 })
  expect not no_ballot.is_older(no_ballot)
}
