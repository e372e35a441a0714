// Plays a scenario in simulated time. Every choice comes from the seed, so a run can be repeated.
// `uses nothing` keeps the real clock and the machine's random numbers out.
import random { Rng }
import ./agreement { Agreement, Input, Packet, PacketId, Sent }
import ./network { Network, random_duration }
import ./protocol { Cab, NodeId }
import ./scenario { Event, Ride, Scenario }

// A ride's position in `Simulation.rides`.
pub type RideId = Int

// Tasks are numbered as they're scheduled, and those due at the same time run in that order.
type TaskId = Int

type Task =
  | play(Event)
  | deliver(ride: RideId, packet: PacketId, to: NodeId)
  | discard(ride: RideId, packet: PacketId)
  | time_out(ride: RideId, node: NodeId)

type Scheduled { at: Duration, id: TaskId, task: Task }

fn is_sooner(first: Scheduled, second: Scheduled) -> Bool {
  (first.at, first.id) < (second.at, second.id)
}

pub type Answer = pending | given(cab: Cab, at: Duration) | crashed(at: Duration)

pub data Question { node: NodeId, asked_at: Duration, answer: Answer = :pending }

pub type RideState {
  pub readonly agreement: Agreement,
  pub readonly proposed_at: Duration? = none,  // This is the time of the earliest `propose`.
  pub readonly learned_at: List<Duration?>,    // When each node confirmed the cab.
  pub readonly questions: List<Question> = [],
  // For each node, the place in `questions` before which none of its own is pending.
  pending_from: List<Size>,
}
  claim @pending_from.size == @agreement.nodes.size
  claim every start in @pending_from { start <= @questions.size }
  claim every index, question in @questions {
    if question.answer is :pending {
      @pending_from.get(question.node) is some(start) and start <= index
    }
  }
  // A question is only given its node's confirmed cab, and never waits once there is one.
  claim every question in @questions {
    question.node < @agreement.nodes.size
      and question.answer.fits(@agreement.nodes[question.node].saved.confirmed)
  }
  // Nobody is told a different cab from anybody else, whichever node they ask and whenever.
  claim every first in @questions {
    every second in @questions {
      if first.answer is :given(cab, _) and second.answer is :given(other, _) { cab == other }
    }
  }
  // A node has a time of confirmation as soon as it has a cab.
  claim @learned_at.size == @agreement.nodes.size and every id, node in @agreement.nodes {
    (@learned_at[id] is none) == (node.saved.confirmed is none)
  }
  claim every method {
    keeps_cabs_and_promises(old @agreement, @agreement)
      and keeps_answers(old @questions, @questions)
  }
  // A node's time of confirmation never changes, even if it crashes.
  claim every method {
    @learned_at.size == old @learned_at.size
      and every id, at in old @learned_at { at is none or @learned_at[id] == at }
  }

spec fn Answer.fits(self, confirmed: Cab?) -> Bool {
  match self {
    :pending => confirmed is none
    :given(cab, _) => confirmed == cab
    :crashed(_) => true
  }
}

fn RideState.new(node_count: Size) -> RideState {
  RideState {
    agreement: Agreement(node_count),
    learned_at: List.filled(node_count, none),
    pending_from: List.filled(node_count, 0),
  }
}

// When the first node confirmed the cab.
pub fn RideState.confirmed_at(self) -> Duration? {
  claim (result is none) == @agreement.nodes.all(node => node.saved.confirmed is none)
  claim result is none or @learned_at.has(result)
  claim every time in @learned_at {
    if time is some(at) { result is some(first) and first <= at }
  }

  @learned_at.filter_map(at => at).min()
}

// From the earliest `propose` to the first confirmation. This is none if the ride has no cab.
pub fn RideState.wait(self) -> Duration? {
  confirmed_at = try @confirmed_at()
  confirmed_at - (@proposed_at else panic("only a cab that was proposed is confirmed"))
}

fn RideState.ask(edit self, node: NodeId, now: Duration) {
  known = @agreement.nodes[node].saved.confirmed
  answer: Answer = if known is some(cab) { :given(cab, now) } else { :pending }
  @questions.push(Question { node, asked_at: now, answer })
}

fn RideState.crash(edit self, node: NodeId, now: Duration) {
  answer_pending(edit @questions, edit @pending_from[node], node, :crashed(now))
}

// Gives a node an input, and answers its questions if it learns the cab.
fn RideState.step(edit self, node: NodeId, input: Input, now: Duration) -> Sent {
  if input is :propose(_) { @proposed_at = @proposed_at else now }
  knew_cab = @agreement.nodes[node].saved.confirmed is not none
  sent = @agreement.step(node, input)
  if not knew_cab and @agreement.nodes[node].saved.confirmed is some(cab) {
    @learned_at[node] = now
    answer_pending(edit @questions, edit @pending_from[node], node, :given(cab, now))
  }

  sent
}

// Moves `start` past the questions that it has seen, so that no node goes through one twice.
fn answer_pending(edit questions: List<Question>, edit start: Size, node: NodeId, answer: Answer) {
  proved require start <= questions.size
  proved require every index, question in questions {
    if question.node == node and question.answer is :pending { start <= index }
  }

  claim start == questions.size
  claim questions == (old questions).map(question => {
    is_answered = question.node == node and question.answer is :pending
    if is_answered { Question { ..question, answer } } else { question }
  })

  for edit question in questions[start..] {
    if question.node == node and question.answer is :pending { question.answer = answer }
  }

  start = questions.size
}

pub type Fate = delivered | lost | cut_off | receiver_down

// Something that happened, for a trace.
pub type Note =
  | played(Event)
  | carried(ride: RideId, id: PacketId, packet: Packet, to: NodeId, fate: Fate)
  | retried(ride: RideId, node: NodeId)
  | idled(ride: RideId, node: NodeId)  // A retry was due, but the node had nothing to try for.
  | learned(ride: RideId, node: NodeId, cab: Cab)

pub type Simulation {
  pub readonly scenario: Scenario,
  pub readonly now: Duration = 0s,
  pub readonly rides: Map<Ride, RideState>,
  pub readonly notes: List<Note> = [],  // These are from the latest `advance`.
  is_up: List<Bool>,
  // For each node, the rides that have a retry coming, with the `time_out` of each.
  timers: List<Map<RideId, TaskId>>,
  // For each node, the open rides that it has dealt with since it last started, while it wasn't
  // waiting on them. A withdrawal can leave such a ride with a paused ballot or a refusal. The node
  // has saved all that matters of the rest, so a restart only touches these and those with timers.
  set_aside: List<Set<RideId>>,
  network: Network = Network(),
  rng: Rng,
  queue: Heap<Scheduled> = Heap(),
  next_task_id: TaskId = 0,
}
  // No ride is dropped or started over, so cabs, promises and answers last for the whole run.
  claim every method {
    every name, was in old @rides {
      @rides.get(name) is some(now)
        and keeps_cabs_and_promises(was.agreement, now.agreement)
        and keeps_answers(was.questions, now.questions)
    }
  }

spec fn keeps_cabs_and_promises(was: Agreement, now: Agreement) -> Bool {
  now.nodes.size == was.nodes.size and every id, node in was.nodes {
    saved = now.nodes[id].saved
    (node.saved.confirmed is none or saved.confirmed == node.saved.confirmed)
      and not saved.acceptor.promised.is_older(node.saved.acceptor.promised)
  }
}

spec fn keeps_answers(was: [Question], now: [Question]) -> Bool {
  now.size >= was.size
    and every index, question in was { question.answer is :pending or now[index] == question }
}

pub fn Simulation.new(scenario: Scenario, seed: Int) -> Simulation uses nothing {
  is_up = List.filled(scenario.nodes.size, true)
  timers = List.filled(scenario.nodes.size, Map<RideId, TaskId>())
  set_aside = List.filled(scenario.nodes.size, Set<RideId>())
  rides = listed_rides(scenario)
  var simulation = Simulation { scenario, rides, is_up, timers, set_aside, rng: random.new(seed) }
  for event in scenario.events { simulation.schedule(event.at, :play(event)) }
  simulation
}

// Every ride of the scenario, in the order of its first `propose` or `ask`.
fn listed_rides(scenario: Scenario) -> Map<Ride, RideState> {
  var rides = Map<Ride, RideState>()
  for event in scenario.events {
    if event.action is :propose(_, ride, _) | :ask(_, ride) and not rides.has(ride) {
      rides[ride] = RideState(scenario.nodes.size)
    }
  }

  rides
}

// Plays the scenario to its end.
pub fn run(scenario: Scenario, seed: Int) -> Simulation uses nothing {
  claim identical(result.scenario, scenario)

  var simulation = Simulation(scenario, seed)
  while simulation.advance() {}
  simulation
}

// Does the next thing that's due. Returns false if the run is over.
pub fn Simulation.advance(edit self) -> Bool uses nothing {
  @notes.clear()
  next = @queue.pop(is_sooner) else return false
  if next.at >= @scenario.end { return false }
  @now = next.at
  match next.task {
    :play(event) => @play(event)
    :deliver(ride_id, packet_id, to) => @deliver(ride_id, packet_id, to)
    :discard(ride_id, packet_id) => @rides.value_at(ride_id).agreement.discard(packet_id)
    :time_out(ride_id, node) => @time_out(ride_id, node, next.id)
  }

  true
}

fn Simulation.schedule(edit self, wait: Duration, take task: Task) -> ignorable TaskId {
  id = @next_task_id
  @next_task_id += 1
  @queue.push(Scheduled { at: @now + wait, id, task }, is_sooner)
  id
}

fn Simulation.play(edit self, event: Event) {
  @notes.push(:played(event))
  match event.action {
    :propose(node, ride, cab) => @step(@id_of(ride), node, :propose(cab))
    :withdraw(node, ride, cab) => @step(@id_of(ride), node, :withdraw(cab))
    :ask(node, ride) => @ask(@id_of(ride), node)
    :crash(node) => {
      @is_up[node] = false
      for ride_id in @timers[node].keys() { @rides.value_at(ride_id).crash(node, @now) }
    }
    :restart(node) => {
      @is_up[node] = true
      lost_timers = replace(edit @timers[node], Map())
      unsaved = Set.of(lost_timers.keys()).union(@set_aside[node])
      for ride_id in unsaved.keys().sorted() { @step(ride_id, node, :restart) }
      @set_aside[node] = Set()
    }
    :network(change) => @network.apply(change)
  }
}

fn Simulation.id_of(self, ride: Ride) -> RideId {
  @rides.position(ride) else panic("a scenario only names rides that it proposes for")
}

fn Simulation.ask(edit self, ride_id: RideId, node: NodeId) {
  @rides.value_at(ride_id).ask(node, @now)
  @step(ride_id, node, :ask)
}

fn Simulation.deliver(edit self, ride_id: RideId, packet_id: PacketId, to: NodeId) {
  packet = @rides.value_at(ride_id).agreement.packets[packet_id]
  fate = fate_on_arrival(@network.connects(packet.from, to), @is_up[to])
  @notes.push(:carried(ride_id, packet_id, packet, to, fate))
  if fate is :delivered { @step(ride_id, to, :receive(packet_id)) }
}

table fate_on_arrival(is_connected: Bool, is_up: Bool) -> Fate {
  false | _     => :cut_off
  true  | false => :receiver_down
  true  | true  => :delivered
}

fn Simulation.time_out(edit self, ride_id: RideId, node: NodeId, timer: TaskId) {
  if not @is_up[node] or @timers[node].get(ride_id) != timer { return }
  @timers[node].swap_remove(ride_id)
  is_waiting = @rides.value_at(ride_id).agreement.nodes[node].is_waiting()
  @notes.push(if is_waiting { :retried(ride_id, node) } else { :idled(ride_id, node) })
  @step(ride_id, node, :retry)
}

fn Simulation.step(edit self, ride_id: RideId, node: NodeId, input: Input) {
  edit ride = @rides.value_at(ride_id)
  knew_cab = ride.agreement.nodes[node].saved.confirmed is not none
  sent = ride.step(node, input, @now)
  if not knew_cab and ride.agreement.nodes[node].saved.confirmed is some(cab) {
    @notes.push(:learned(ride_id, node, cab))
  }

  // Each of these may draw random numbers, so another order would change the run that a seed gives.
  if sent.packet is some(packet_id) { @send(ride_id, packet_id) }
  @update_timer(ride_id, node)
  if sent.follow_up is some(packet_id) { @send(ride_id, packet_id) }
}

fn Simulation.send(edit self, ride_id: RideId, packet_id: PacketId) {
  packet = @rides.value_at(ride_id).agreement.packets[packet_id]
  (first, last) = match packet.to {
    :everyone => (0, @scenario.nodes.size - 1)
    :one(node) => (node, node)
  }

  var longest = 0s
  for to in first..=last {
    travel_times = @network.travel_times(packet.from, to, edit @rng)
    if travel_times.is_empty() {
      fate: Fate = if @network.connects(packet.from, to) { :lost } else { :cut_off }
      @notes.push(:carried(ride_id, packet_id, packet, to, fate))
    }

    for travel_time in travel_times {
      @schedule(travel_time, :deliver(ride_id, packet_id, to))
      longest = max(longest, travel_time)
    }
  }

  @schedule(longest, :discard(ride_id, packet_id))
}

// A node that's waiting on the ride always has a timer, and a withdrawal leaves that running.
fn Simulation.update_timer(edit self, ride_id: RideId, node: NodeId) {
  state = @rides.value_at(ride_id).agreement.nodes[node]
  if state.saved.confirmed is not none {
    @timers[node].swap_remove(ride_id)
  } else if not state.is_waiting() {
    @set_aside[node].add(ride_id)
  } else if not @timers[node].has(ride_id) {
    // The wait is random, so that rival proposers don't keep interrupting each other.
    patience = state.patience(@scenario.first_wait)
    timer = @schedule(random_duration(patience, patience * 2, edit @rng), :time_out(ride_id, node))
    @timers[node][ride_id] = timer
  }
}
