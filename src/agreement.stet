// One ride's agreement: every node's state for that ride, and the messages between them.
//
// The caller plays the network and the faults. It may deliver a packet to any node, at any time and
// any number of times, and restart any node. It can't forge a packet, or reach inside a node.
import ./history {
  History, a_legal_move_is_safe, a_majority_is_enough, an_offer_is_safe, evidence_lasts,
  only_one_cab_is_chosen,
}
import ./node { Node, Reaction, Saved, due_answer, sees_its_ballot_through }
import ./protocol { Audience, Cab, Message, NodeId, Outgoing, Proposal }

pub type PacketId = Int

pub data Packet { from: NodeId, to: Audience, message: Message }

// All that can happen to a node.
pub type Input = propose(Cab) | withdraw(Cab) | ask | retry | restart | receive(PacketId)

// The packets that carry a node's `Reaction`.
pub data Sent { packet: PacketId? = none, follow_up: PacketId? = none }

pub type Agreement {
  pub readonly nodes: List<Node>,
  pub readonly packets: Map<PacketId, Packet> = Map(),
  next_packet_id: PacketId = 0,
  pub readonly history: ProofOnly<History>,
}
  // No ride has two confirmed cabs, whichever node you ask.
  claim every first in @nodes {
    every second in @nodes {
      if first.saved.confirmed is some(cab) and second.saved.confirmed is some(other) {
        cab == other
      }
    }
  }
  // A node that has confirmed a cab gives that answer whenever you ask it, even after a restart.
  claim every method {
    @nodes.size == old @nodes.size and every index, node in old @nodes {
      if node.saved.confirmed is some(cab) { @nodes[index].saved.confirmed == cab }
    }
  }
  // No node goes back on a promise, even after a restart.
  claim every method {
    @nodes.size == old @nodes.size and every index, node in old @nodes {
      not @nodes[index].saved.acceptor.promised.is_older(node.saved.acceptor.promised)
    }
  }
  // A confirmed cab is one that somebody proposed, and that a majority accepted in one ballot.
  claim every node in @nodes {
    if node.saved.confirmed is some(cab) { @history.offered.has(cab) and @history.has_chosen(cab) }
  }
  // The rest is what keeps those true from one step to the next.
  claim @history.is_sound() and @history.node_count() == @nodes.size
  claim every id, node in @nodes { node.id == id and @history.backs_node(node) }
  claim every _, packet in @packets { @history.backs_message(packet.from, packet.message) }

pub fn Agreement.new(node_count: Size) -> Agreement {
  claim identical(result.history, History.empty(node_count))

  nodes = List.filled_by(node_count, id => Node(id, node_count, Saved {}))
  Agreement { nodes, history: proof_only(History.empty(node_count)) }
}

// Gives one node an input, and returns the packets that it sends.
pub fn Agreement.step(edit self, id: NodeId, input: Input) -> Sent {
  require id < @nodes.size

  // The history only gains the cab that was proposed, and what the node really promised and sent.
  claim identical(
    @history,
    with_input(old @history, input).with_move(@nodes[id], message_of(@packets, result.packet)),
  )

  // Nodes only affect each other by packets.
  claim every other, node in old @nodes {
    if other != id { identical(@nodes[other], node) }
  }

  // The answer to a request goes back to its sender alone.
  claim if input is :receive(request_id) and (old @packets).get(request_id) is some(request) {
    if due_answer(old @nodes[id].saved, request.message) is some(message) {
      result.packet is some(answer_id)
        and @packets.get(answer_id) == Packet { from: id, to: :one(request.from), message }
    }
  }

  // Nothing that's done around `Node.receive` loses the node's ballot, or what it sends for that.
  claim if input is :receive(packet_id) and (old @packets).get(packet_id) is some(packet) {
    sent = reaction_of(@packets, result)
    sees_its_ballot_through(old @nodes[id], @nodes[id], packet.from, packet.message, sent)
  }

  // A node restarts with all that it saved, and nothing else.
  claim if input is :restart {
    result == Sent {}
      and @nodes[id].saved == old @nodes[id].saved
      and identical(@nodes[id], Node(id, @nodes.size, old @nodes[id].saved))
  }

  // Only a proposal, or that cab's withdrawal, changes the cab that a node wants.
  claim if input is :propose(cab) and old @nodes[id].saved.confirmed is none {
    @nodes[id].saved.wanted == cab
  } else {
    old @nodes[id].saved.wanted is not some(cab)
      or @nodes[id].saved.wanted == cab
      or input == :withdraw(cab)
  }

  // A withdrawal lasts, through restarts too, until the node is told to propose that cab. Nothing
  // else withdraws a cab.
  claim if old @nodes[id].saved.confirmed is none {
    every cab: Cab {
      @nodes[id].saved.withdrawn.has(cab)
        == (input == :withdraw(cab)
          or ((old @nodes[id].saved.withdrawn).has(cab) and input != :propose(cab)))
    }
  }

  // A node never offers others a cab that it has withdrawn, and only asks for it if some node has
  // already accepted it.
  claim if message_of(@packets, result.packet) is some(:prepare(_, some(cab))) {
    not @nodes[id].saved.withdrawn.has(cab)
  }

  claim if message_of(@packets, result.packet) is some(:accept(proposal)) {
    not @nodes[id].saved.withdrawn.has(proposal.cab) or any earlier: Proposal {
      (old @history).was_accepted(earlier) and earlier.cab == proposal.cab
    }
  }

  // However often it's told to propose, a node starts at most one ballot between two retries.
  claim if message_of(@packets, result.packet) is some(:prepare(ballot, _)) {
    ballot.proposer == id and ballot.round == @nodes[id].saved.last_round
  }

  claim if input is not :retry {
    is_same_ballot = @nodes[id].saved.last_round == old @nodes[id].saved.last_round
    if old @nodes[id].saved.has_proposed_since_retry {
      is_same_ballot and @nodes[id].saved.has_proposed_since_retry
    } else {
      is_same_ballot or @nodes[id].saved.has_proposed_since_retry
    }
  }

  // A follow-up is a `prepare`, which adds nothing to the history, and keeps to the same rules.
  claim if message_of(@packets, result.follow_up) is some(message) {
    message is :prepare(ballot, some(cab))
      and not @nodes[id].saved.withdrawn.has(cab)
      and ballot.proposer == id
      and ballot.round == @nodes[id].saved.last_round
  }

  spec was = @nodes[id]
  spec earlier = with_input(@history, input)
  proof if input is :propose(cab) { an_offer_is_safe(@history, earlier, cab) }
  proof evidence_lasts(@history, earlier)

  reaction = react(edit @nodes[id], input, @packets, proof_only(earlier))

  spec later = earlier.with_move(@nodes[id], reaction.outgoing?.message)
  proof a_legal_move_is_safe(earlier, later, was, @nodes[id], reaction.outgoing?.message)
  proof evidence_lasts(earlier, later)
  proof only_one_cab_is_chosen(later)
  @history = proof_only(later)

  Reaction { outgoing, follow_up } = take reaction
  Sent { packet: @post(id, outgoing), follow_up: @post(id, follow_up) }
}

fn Agreement.post(edit self, from: NodeId, take outgoing: Outgoing?) -> PacketId? {
  proved require outgoing is not some(sent) or @history.backs_message(from, sent.message)

  Outgoing { to, message } = try outgoing
  packet_id = @next_packet_id
  @next_packet_id += 1
  @packets[packet_id] = Packet { from, to, message }
  packet_id
}

fn react(
  edit node: Node,
  input: Input,
  packets: Map<PacketId, Packet>,
  past: ProofOnly<History>,
) -> Reaction {
  proved require past.is_sound() and past.backs_node(node)
  proved require input is not :propose(cab) or past.offered.has(cab)
  proved require every _, packet in packets { past.backs_message(packet.from, packet.message) }
  claim past.is_legal(old node, node, result.outgoing?.message)

  match input {
    :propose(cab) => Reaction { outgoing: node.propose(cab) }
    :withdraw(cab) => {
      node.withdraw(cab)
      Reaction {}
    }
    :ask => Reaction { outgoing: node.ask() }
    :retry => Reaction { outgoing: node.retry() }
    :restart => {
      node = Node(node.id, node.node_count, node.saved)
      Reaction {}
    }
    :receive(packet_id) => {
      packet = packets[packet_id]
      proof a_majority_is_enough(past, node, packet.from, packet.message)
      node.receive(packet.from, packet.message)
    }
  }
}

pub spec fn with_input(past: History, input: Input) -> History {
  if input is :propose(cab) { past.with_offer(cab) } else { past }
}

pub spec fn message_of(packets: Map<PacketId, Packet>, packet_id: PacketId?) -> Message? {
  packets.get(try packet_id)?.message
}

spec fn reaction_of(packets: Map<PacketId, Packet>, sent: Sent) -> Reaction {
  Reaction {
    outgoing: outgoing_of(packets, sent.packet),
    follow_up: outgoing_of(packets, sent.follow_up),
  }
}

spec fn outgoing_of(packets: Map<PacketId, Packet>, packet_id: PacketId?) -> Outgoing? {
  packet = try packets.get(try packet_id)
  Outgoing { to: packet.to, message: packet.message }
}

// Frees a packet that won't be delivered again.
pub fn Agreement.discard(edit self, packet_id: PacketId) {
  claim identical(@nodes, old @nodes) and identical(@history, old @history)

  @packets.swap_remove(packet_id)
}

// The ride's cab, if any node has confirmed one.
pub fn Agreement.cab(self) -> Cab? {
  claim every node in @nodes {
    node.saved.confirmed is none or node.saved.confirmed == result
  }

  claim result is none or any node in @nodes { node.saved.confirmed == result }

  for node in @nodes {
    if node.saved.confirmed is some(cab) { return cab }
  }

  none
}
