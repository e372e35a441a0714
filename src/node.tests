import ./samples { ballot, proposal }

fn to_all(message: Message) -> Outgoing { Outgoing { to: :everyone, message } }

fn Node.restarted(self) -> Node { Node(@id, @node_count, @saved) }

// Gives the node a message that it shouldn't follow up.
fn Node.reply_to(edit self, from: NodeId, message: Message) -> Outgoing? {
  reaction = @receive(from, message)
  expect reaction.follow_up is none
  reaction.outgoing
}

// Each kind of message that tells of this cab.
fn news_of(cab: Str) -> Message {
  each(
    Message.prepare(ballot(4, 2), cab),
    Message.promise(ballot(1, 0), proposal(0, 2, cab)),
    Message.accept(proposal(4, 2, cab)),
    Message.accepted(proposal(1, 0, cab)),
  )
}

// Ballots

test "a proposer needs a majority of promises, and then of acceptances" {
  var node = Node(0, 3, Saved {})
  red = proposal(1, 0, "red")
  expect node.propose("red") == to_all(:prepare(red.ballot, "red"))
  expect node.reply_to(0, :promise(red.ballot, none)) is none
  expect node.reply_to(2, :promise(red.ballot, none)) == to_all(:accept(red))
  expect node.reply_to(1, :accepted(red)) is none
  expect node.saved.confirmed is none
  expect node.reply_to(2, :accepted(red)) == to_all(:confirmed("red"))
  expect node.saved.confirmed == "red"
}

test "the cab from the highest ballot is carried forward, in whatever order it's heard" {
  var reports: List<Proposal?> = [proposal(2, 1, "green"), proposal(2, 3, "blue"), none]
  reports.swap(0, each(0..3))
  reports.swap(1, each(1..3))
  var node = Node(0, 5, Saved { last_round: 2 })
  _ = node.propose("red")
  expect node.reply_to(1, :promise(ballot(3, 0), reports[0])) is none
  expect node.reply_to(2, :promise(ballot(3, 0), reports[1])) is none
  expect node.reply_to(3, :promise(ballot(3, 0), reports[2]))
    == to_all(:accept(proposal(3, 0, "blue")))
}

test "a repeated answer counts once" {
  var node = Node(0, 3, Saved {})
  red = proposal(1, 0, "red")
  _ = node.propose("red")
  for _ in 0..3 { expect node.reply_to(1, :promise(red.ballot, none)) is none }
  expect node.reply_to(2, :promise(red.ballot, none)) == to_all(:accept(red))
  for _ in 0..3 { expect node.reply_to(1, :accepted(red)) is none }
}

test "an answer to an earlier ballot doesn't count" {
  var node = Node(0, 3, Saved { last_round: 1 })
  _ = node.propose("red")
  for from in 0..3 {
    expect node.reply_to(from, :promise(ballot(1, 0), none)) is none
  }

  for from in 0..2 { _ = node.reply_to(from, :promise(ballot(2, 0), none)) }
  expect node.phase is :accepting(_)
  for from in 0..3 {
    expect node.reply_to(from, :accepted(proposal(1, 0, "red"))) is none
  }
}

test "the next ballot beats the one that a refusal named" {
  var node = Node(0, 3, Saved {})
  _ = node.reply_to(1, :refused(ballot(7, 2)))
  _ = node.reply_to(2, :refused(ballot(3, 1)))
  expect node.propose("red") == to_all(:prepare(ballot(8, 0), "red"))
}

test "a node that knows the cab tells any later proposer" {
  var node = Node(0, 3, Saved {})
  _ = node.reply_to(1, :confirmed("red"))
  node = node.restarted()
  answer = Outgoing { to: :one(2), message: :confirmed("red") }
  expect node.propose("blue") is none
  expect node.reply_to(2, :prepare(ballot(9, 2), "blue")) == answer
  expect node.reply_to(2, :accept(proposal(9, 2, "red"))) == answer
  expect node.reply_to(2, :confirmed("red")) is none
}

// Restarts

test "a restarted node never reuses a ballot" {
  var node = Node(0, 3, Saved {})
  _ = node.propose("red")
  node = node.restarted()
  expect node.phase is :idle
  expect node.retry() == to_all(:prepare(ballot(2, 0), "red"))
  node = node.restarted()
  expect node.propose("blue") == to_all(:prepare(ballot(3, 0), "blue"))
}

test "a restarted node keeps its promise, and what it accepted" {
  var node = Node(0, 3, Saved {})
  _ = node.reply_to(1, :accept(proposal(1, 1, "red")))
  _ = node.reply_to(2, :prepare(ballot(4, 2), "blue"))
  node = node.restarted()
  expect node.reply_to(1, :accept(proposal(3, 1, "red")))?.message == :refused(ballot(4, 2))
  expect node.reply_to(1, :prepare(ballot(5, 1), "red"))?.message
    == :promise(ballot(5, 1), proposal(1, 1, "red"))
}

// Proposals and retries

test "a second proposal replaces the cab that a node wants" {
  var node = Node(0, 3, Saved {})
  _ = node.propose("red")
  expect node.reply_to(1, :promise(ballot(1, 0), none)) is none
  expect node.propose("blue") == to_all(:prepare(ballot(1, 0), "blue"))
  expect node.reply_to(2, :promise(ballot(1, 0), none)) == to_all(:accept(proposal(1, 0, "blue")))
  expect node.retry() == to_all(:prepare(ballot(2, 0), "blue"))
}

test "a second proposal doesn't change the cab that a ballot has asked for" {
  var node = Node(0, 1, Saved {})
  red = proposal(1, 0, "red")
  _ = node.propose("red")
  expect node.reply_to(0, :promise(red.ballot, none)) == to_all(:accept(red))
  _ = node.propose("blue")
  expect node.reply_to(0, :accepted(red)) == to_all(:confirmed("red"))
}

test "between two retries, only the first proposal starts a ballot, even across restarts" {
  var node = Node(0, 3, Saved {})
  restarts = each(false, true)
  for round in [1, 3, 5] {
    expect node.propose("red") == to_all(:prepare(ballot(round, 0), "red"))
    if restarts { node = node.restarted() }
    expect node.propose("blue") == to_all(:prepare(ballot(round, 0), "blue"))
    expect node.retry() == to_all(:prepare(ballot(round + 1, 0), "blue"))
  }
}

test "a retry is for the node's own cab, whatever rivals have asked for" {
  var node = Node(0, 3, Saved {})
  _ = node.propose("red")
  heard = each(Message.prepare(ballot(4, 2), "blue"), Message.accept(proposal(4, 2, "blue")))
  _ = node.reply_to(2, heard)
  if each(false, true) { node = node.restarted() }
  expect node.retry() == to_all(:prepare(ballot(5, 0), "red"))
  expect node.reply_to(1, :promise(ballot(5, 0), none)) is none
  expect node.reply_to(2, :promise(ballot(5, 0), none)) == to_all(:accept(proposal(5, 0, "red")))
}

test "a node waits longer after each retry, even across restarts, until it knows the cab" {
  var node = Node(0, 3, Saved {})
  _ = node.propose("red")
  restarts = each(false, true)
  for round in 1..=3 {
    if restarts { node = node.restarted() }
    expect node.patience(100ms) == 100ms * round
    expect node.retry() == to_all(:prepare(ballot(round + 1, 0), "red"))
  }

  _ = node.reply_to(1, :confirmed("blue"))
  expect not node.is_waiting() and node.retry() is none
}

// Taking a cab over

test "a node that has only heard of a ride takes it over, even after a restart" {
  var node = Node(0, 3, Saved {})
  expect not node.is_waiting() and node.retry() is none
  heard = each(Message.prepare(ballot(4, 2), "blue"), Message.accept(proposal(4, 2, "blue")))
  _ = node.reply_to(2, heard)
  node = node.restarted()
  expect node.retry() == to_all(:prepare(ballot(5, 0), "blue"))
}

test "a node takes over the next other cab, and never the withdrawn one, even after a restart" {
  var node = Node(0, 3, Saved {})
  if each(false, true) { _ = node.reply_to(1, :prepare(ballot(1, 1), "red")) }
  node.withdraw("red")
  node = node.restarted()
  _ = node.reply_to(2, news_of("red"))
  expect not node.is_waiting()
  _ = node.reply_to(2, news_of("blue"))
  expect node.retry()?.message is some(:prepare(_, "blue"))
}

test "among three nodes, every fourth cab in a row that's taken over is proposed at once" {
  var node = Node(0, 3, Saved {}), proposed = List<Int>()
  retries = each(false, true)
  for number in 1..=12 {
    reaction = node.receive(2, :prepare(ballot(1, 2), "cab-{number}"))
    if reaction.follow_up is not none { proposed.push(number) }
    node.withdraw("cab-{number}")
    if retries { expect node.retry() is none }
  }

  // There's still only one such ballot between two retries.
  expect proposed == if retries { [4, 8, 12] } else { [4] }
}

test "a node finishes its ballot's step before it proposes a cab that it has just taken over" {
  var node = Node(0, 3, Saved { last_round: 1 })
  red = proposal(2, 0, "red")
  _ = node.reply_to(1, :accept(proposal(1, 1, "red")))
  _ = node.ask()
  node.withdraw("red")
  for cab in ["green", "amber"] {
    _ = node.reply_to(1, :prepare(ballot(1, 1), cab))
    node.withdraw(cab)
  }

  expect node.retry() == to_all(:prepare(red.ballot, none))
  expect node.reply_to(0, :promise(red.ballot, proposal(1, 1, "red"))) is none
  expect node.receive(2, :promise(red.ballot, proposal(0, 2, "blue"))) == Reaction {
    outgoing: to_all(:accept(red)),
    follow_up: to_all(:prepare(ballot(3, 0), "blue")),
  }
}

// Withdrawals

test "a withdrawal stops a ballot that's collecting promises" {
  var node = Node(0, 3, Saved {})
  _ = node.propose("red")
  _ = node.reply_to(0, :promise(ballot(1, 0), none))
  node.withdraw("red")
  for from in 0..3 {
    expect node.reply_to(from, :promise(ballot(1, 0), none)) is none
  }

  expect not node.is_waiting() and node.retry() is none
}

test "a withdrawal stops a ballot that's collecting acceptances" {
  var node = Node(0, 3, Saved {})
  _ = node.propose("red")
  for from in 0..2 { _ = node.reply_to(from, :promise(ballot(1, 0), none)) }
  node.withdraw("red")
  for from in 0..3 {
    expect node.reply_to(from, :accepted(proposal(1, 0, "red"))) is none
  }

  expect node.saved.confirmed is none and not node.is_waiting()
}

test "a node that wants another cab goes on, and carries a withdrawn one forward if it has to" {
  var node = Node(0, 3, Saved { last_round: 1 })
  red = proposal(2, 0, "red")
  _ = node.propose("blue")
  node.withdraw("red")
  expect node.reply_to(0, :promise(red.ballot, none)) is none
  expect node.reply_to(1, :promise(red.ballot, proposal(1, 1, "red"))) == to_all(:accept(red))
  node.withdraw("red")
  expect node.saved.wanted == "blue"
  expect node.reply_to(0, :accepted(red)) is none
  expect node.reply_to(1, :accepted(red)) == to_all(:confirmed("red"))
}

test "a ballot that's carrying another cab forward goes on, unless that's withdrawn too" {
  var node = Node(0, 3, Saved { last_round: 1 })
  blue = proposal(2, 0, "blue")
  _ = node.propose("red")
  for from in 0..2 {
    _ = node.reply_to(from, :promise(blue.ballot, proposal(1, 1, "blue")))
  }

  cabs = each<List<Cab>>(["red"], ["red", "blue"], ["blue", "red"])
  for cab in cabs { node.withdraw(cab) }
  expect node.is_waiting() == not cabs.has("blue")
  for from in 0..2 { _ = node.reply_to(from, :accepted(blue)) }
  expect (node.saved.confirmed == "blue") == not cabs.has("blue")
}

test "a node still answers requests for a cab that it withdrew" {
  var node = Node(0, 3, Saved {})
  red = proposal(1, 1, "red")
  node.withdraw("red")
  expect node.reply_to(1, :prepare(red.ballot, "red"))?.message == :promise(red.ballot, none)
  expect node.reply_to(1, :accept(red))?.message == :accepted(red)
  _ = node.reply_to(1, :confirmed("red"))
  node.withdraw("red")
  expect node.saved.confirmed == "red"
}

test "a proposal puts its own cab back on offer, and no other" {
  var node = Node(0, 3, Saved {})
  for cab in ["red", "red", "blue"] { node.withdraw(cab) }
  expect node.propose("red") == to_all(:prepare(ballot(1, 0), "red"))
  expect node.saved.withdrawn.keys() == ["blue"]
}

test "a proposal takes up a ballot whose cab was withdrawn before it was asked for" {
  var node = Node(0, 3, Saved {})
  next = proposal(1, 0, each("red", "blue"))
  _ = node.propose("red")
  node.withdraw("red")
  expect node.propose(next.cab) == to_all(:prepare(next.ballot, next.cab))
  expect node.reply_to(0, :promise(next.ballot, none)) is none
  expect node.reply_to(1, :promise(next.ballot, none)) == to_all(:accept(next))
}

test "a ballot that asked for a withdrawn cab never asks for another" {
  var node = Node(0, 1, Saved {})
  red = proposal(1, 0, "red")
  _ = node.propose("red")
  expect node.reply_to(0, :promise(red.ballot, none)) == to_all(:accept(red))
  node.withdraw("red")
  expect node.propose("blue") == to_all(:prepare(red.ballot, "blue"))
  expect node.reply_to(0, :promise(red.ballot, none)) is none
  expect node.retry() == to_all(:prepare(ballot(2, 0), "blue"))
}

// Questions

test "a node that's asked about a ride inquires until it's told" {
  var node = Node(0, 3, Saved {})
  expect node.ask() == to_all(:inquire)
  expect node.retry() == to_all(:inquire)
  expect node.reply_to(2, :inquire) is none
  _ = node.reply_to(1, :confirmed("red"))
  expect node.ask() is none
  expect node.reply_to(2, :inquire) == Outgoing { to: :one(2), message: :confirmed("red") }
}

test "a node that was asked goes on inquiring once its cab is withdrawn" {
  var node = Node(0, 3, Saved {})
  _ = node.propose("red")
  _ = node.ask()
  node.withdraw("red")
  expect node.retry() == to_all(:inquire)
}

test "a question makes a node that accepted a withdrawn cab start a ballot, but not offer the cab" {
  var node = Node(0, 3, Saved {})
  red = proposal(1, 1, "red")
  node.withdraw("red")
  _ = node.reply_to(1, :accept(red))
  expect node.retry() is none
  _ = if each(false, true) { node.ask() } else { node.reply_to(2, :inquire) }
  expect node.retry() == to_all(:prepare(ballot(2, 0), none))
  expect node.reply_to(0, :promise(ballot(2, 0), red)) is none
  expect node.reply_to(2, :promise(ballot(2, 0), none)) == to_all(:accept(proposal(2, 0, "red")))
}

test "a ballot that goes on for a question asks for no cab, unless one is reported" {
  var node = Node(0, 3, Saved { last_round: 1 })
  _ = node.propose("blue")
  _ = node.ask()
  node.withdraw("blue")
  report = each<Proposal?>(none, proposal(1, 1, "red"))
  expect node.reply_to(0, :promise(ballot(2, 0), none)) is none
  expect node.reply_to(2, :promise(ballot(2, 0), report))
    == report.map(_ => to_all(:accept(proposal(2, 0, "red"))))
}
