// The rules by which a node answers proposers about one ride.
import ./protocol { Ballot, Message, Proposal, no_ballot }

pub type Acceptor { pub readonly promised: Ballot, pub readonly accepted: Proposal? }

pub fn Acceptor.new() -> Acceptor { Acceptor { promised: no_ballot, accepted: none } }

pub fn Acceptor.prepare(edit self, ballot: Ballot) -> Message {
  claim @accepted == old @accepted
  claim if ballot.is_older(old @promised) {
    result == :refused(@promised) and self == old self
  } else {
    result == :promise(ballot, @accepted) and @promised == ballot
  }

  if ballot.is_older(@promised) { return :refused(@promised) }
  @promised = ballot
  :promise(ballot, @accepted)
}

pub fn Acceptor.accept(edit self, proposal: Proposal) -> Message {
  claim if proposal.ballot.is_older(old @promised) {
    result == :refused(@promised) and self == old self
  } else {
    result == :accepted(proposal) and @accepted == proposal and @promised == proposal.ballot
  }

  if proposal.ballot.is_older(@promised) { return :refused(@promised) }

  // The ballot's `prepare` may have been lost, so accepting counts as a promise too.
  @promised = proposal.ballot
  @accepted = proposal
  :accepted(proposal)
}
