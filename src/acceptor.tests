import ./samples { ballot, proposal }

test "a promise shuts out older ballots" {
  var acceptor = Acceptor()
  expect acceptor.prepare(ballot(2, 1)) == :promise(ballot(2, 1), none)
  expect acceptor.prepare(ballot(2, 0)) == :refused(ballot(2, 1))
  expect acceptor.accept(proposal(1, 2, "red")) == :refused(ballot(2, 1))
  expect acceptor.accepted is none
}

test "a promise reports the last proposal that was accepted" {
  var acceptor = Acceptor()
  _ = acceptor.accept(proposal(1, 0, "red"))
  _ = acceptor.accept(proposal(2, 1, "blue"))
  expect acceptor.prepare(ballot(3, 0)) == :promise(ballot(3, 0), proposal(2, 1, "blue"))
}

test "accepting shuts out older ballots, even if the prepare was lost" {
  var acceptor = Acceptor()
  expect acceptor.accept(proposal(2, 1, "blue")) == :accepted(proposal(2, 1, "blue"))
  expect acceptor.accept(proposal(1, 0, "red")) == :refused(ballot(2, 1))
}

test "a repeated request is answered again" {
  var acceptor = Acceptor()
  for _ in 0..2 {
    expect acceptor.prepare(ballot(1, 0)) == :promise(ballot(1, 0), none)
  }

  for _ in 0..2 {
    expect acceptor.accept(proposal(1, 0, "red")) is :accepted(_)
  }
}
