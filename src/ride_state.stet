// What a run records of one ride, beside its agreement: when it was proposed and confirmed, and the
// questions that were asked about it.
import ./agreement { Agreement, Input, PacketId, Sent }
import ./protocol { Cab, NodeId }

pub type Answer = pending | given(cab: Cab, at: Duration) | crashed(at: Duration)

pub data Question { node: NodeId, asked_at: Duration, answer: Answer = :pending }

pub type RideState {
  pub readonly agreement: Agreement,
  pub readonly proposed_at: Duration? = none,  // This is the time of the earliest `propose`.
  pub readonly learned_at: List<Duration?>,    // When each node confirmed the cab.
  pub readonly questions: List<Question> = [],
  // For each node, the place in `questions` before which none of its own is pending.
  pending_from: List<Size>,
}
  claim @pending_from.size == @agreement.nodes.size
  claim every start in @pending_from { start <= @questions.size }
  claim every index, question in @questions {
    if question.answer is :pending {
      @pending_from.get(question.node) is some(start) and start <= index
    }
  }
  // A question is only given its node's confirmed cab, and never waits once there is one.
  claim every question in @questions {
    question.node < @agreement.nodes.size
      and question.answer.fits(@agreement.nodes[question.node].saved.confirmed)
  }
  // Nobody is told a different cab from anybody else, whichever node they ask and whenever.
  claim every first in @questions {
    every second in @questions {
      if first.answer is :given(cab, _) and second.answer is :given(other, _) { cab == other }
    }
  }
  // A node has a time of confirmation as soon as it has a cab.
  claim @learned_at.size == @agreement.nodes.size and every id, node in @agreement.nodes {
    (@learned_at[id] is none) == (node.saved.confirmed is none)
  }
  claim every method {
    keeps_cabs_and_promises(old @agreement, @agreement)
      and keeps_answers(old @questions, @questions)
  }
  // A node's time of confirmation never changes, even if it crashes.
  claim every method {
    @learned_at.size == old @learned_at.size
      and every id, at in old @learned_at { at is none or @learned_at[id] == at }
  }

spec fn Answer.fits(self, confirmed: Cab?) -> Bool {
  match self {
    :pending => confirmed is none
    :given(cab, _) => confirmed == cab
    :crashed(_) => true
  }
}

pub fn RideState.new(node_count: Size) -> RideState {
  RideState {
    agreement: Agreement(node_count),
    learned_at: List.filled(node_count, none),
    pending_from: List.filled(node_count, 0),
  }
}

// When the first node confirmed the cab.
pub fn RideState.confirmed_at(self) -> Duration? {
  claim (result is none) == @agreement.nodes.all(node => node.saved.confirmed is none)
  claim result is none or @learned_at.has(result)
  claim every time in @learned_at {
    if time is some(at) { result is some(first) and first <= at }
  }

  @learned_at.filter_map(at => at).min()
}

// From the earliest `propose` to the first confirmation. This is none if the ride has no cab.
pub fn RideState.wait(self) -> Duration? {
  confirmed_at = try @confirmed_at()
  confirmed_at - (@proposed_at else panic("only a cab that was proposed is confirmed"))
}

pub fn RideState.ask(edit self, node: NodeId, now: Duration) {
  known = @agreement.nodes[node].saved.confirmed
  answer: Answer = if known is some(cab) { :given(cab, now) } else { :pending }
  @questions.push(Question { node, asked_at: now, answer })
}

pub fn RideState.crash(edit self, node: NodeId, now: Duration) {
  answer_pending(edit @questions, edit @pending_from[node], node, :crashed(now))
}

// What came of one input: the packets that the node sent, and the cab if it has just confirmed it.
pub data Outcome { sent: Sent, learned: Cab? = none }

// Gives a node an input, and answers its questions if it learns the cab.
pub fn RideState.step(edit self, node: NodeId, input: Input, now: Duration) -> Outcome {
  if input is :propose(_) { @proposed_at = @proposed_at else now }
  sent = @agreement.step(node, input)
  if @learned_at[node] is none and @agreement.nodes[node].saved.confirmed is some(cab) {
    @learned_at[node] = now
    answer_pending(edit @questions, edit @pending_from[node], node, :given(cab, now))
    return Outcome { sent, learned: cab }
  }

  Outcome { sent }
}

pub fn RideState.discard(edit self, packet_id: PacketId) { @agreement.discard(packet_id) }

// Moves `start` past the questions that it has seen, so that no node goes through one twice.
fn answer_pending(edit questions: List<Question>, edit start: Size, node: NodeId, answer: Answer) {
  proved require start <= questions.size
  proved require every index, question in questions {
    if question.node == node and question.answer is :pending { start <= index }
  }

  claim start == questions.size
  claim questions == (old questions).map(question => {
    is_answered = question.node == node and question.answer is :pending
    if is_answered { Question { ..question, answer } } else { question }
  })

  for edit question in questions[start..] {
    if question.node == node and question.answer is :pending { question.answer = answer }
  }

  start = questions.size
}

pub spec fn keeps_cabs_and_promises(was: Agreement, now: Agreement) -> Bool {
  now.nodes.size == was.nodes.size and every id, node in was.nodes {
    saved = now.nodes[id].saved
    (node.saved.confirmed is none or saved.confirmed == node.saved.confirmed)
      and not saved.acceptor.promised.is_older(node.saved.acceptor.promised)
  }
}

pub spec fn keeps_answers(was: [Question], now: [Question]) -> Bool {
  now.size >= was.size
    and every index, question in was { question.answer is :pending or now[index] == question }
}
