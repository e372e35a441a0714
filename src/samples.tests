// Short ways for tests to write the protocol's values.
import ./protocol { Ballot, NodeId, Proposal }

pub fn ballot(round: Int, proposer: NodeId) -> Ballot { Ballot { round, proposer } }

pub fn proposal(round: Int, proposer: NodeId, cab: Str) -> Proposal {
  Proposal { ballot: ballot(round, proposer), cab }
}
