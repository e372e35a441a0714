// One ride's agreement: every node's state for that ride, and the messages between them.
//
// The caller plays the network and the faults. It may deliver a packet to any node, at any time and
// any number of times, and restart any node. It can't forge a packet, or reach inside a node.
import ./node { Node, Saved }
import ./protocol { Audience, Cab, Message, NodeId }

pub type PacketId = Int

pub data Packet { from: NodeId, to: Audience, message: Message }

// All that can happen to a node.
pub type Input = propose(Cab) | ask | retry | restart | receive(PacketId)

pub type Agreement {
  pub readonly nodes: List<Node>,
  pub readonly packets: Map<PacketId, Packet> = Map(),
  next_packet_id: PacketId = 0,
}

pub fn Agreement.new(node_count: Size) -> Agreement {
  Agreement { nodes: List.filled_by(node_count, id => Node(id, node_count, Saved {})) }
}

// Gives one node an input, and returns the packet that it sends.
pub fn Agreement.step(edit self, id: NodeId, input: Input) -> PacketId? {
  require id < @nodes.size

  edit node = @nodes[id]
  outgoing = try match input {
    :propose(cab) => node.propose(cab)
    :ask => node.ask()
    :retry => node.retry()
    :restart => {
      node = Node(id, node.node_count, node.saved)
      none
    }
    :receive(packet_id) => node.receive(@packets[packet_id].from, @packets[packet_id].message)
  }

  sent = @next_packet_id
  @next_packet_id += 1
  @packets[sent] = Packet { from: id, to: outgoing.to, message: outgoing.message }
  sent
}

// Frees a packet that won't be delivered again.
pub fn Agreement.discard(edit self, packet_id: PacketId) { @packets.swap_remove(packet_id) }

// The ride's cab, if any node has confirmed one.
pub fn Agreement.cab(self) -> Cab? {
  for node in @nodes {
    if node.saved.confirmed is some(cab) { return cab }
  }

  none
}
