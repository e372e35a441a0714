// Plays a scenario in simulated time. Every choice comes from the seed, so a run can be repeated.
import random { Rng }
import ./agreement { Agreement, Input, Packet, PacketId }
import ./network { Network, random_duration }
import ./protocol { Cab, NodeId }
import ./scenario { Event, Ride, Scenario }

// A ride's position in `Simulation.rides`.
pub type RideId = Int

// Tasks are numbered as they're scheduled, and those due at the same time run in that order.
type TaskId = Int

type Task =
  | play(Event)
  | deliver(ride: RideId, packet: PacketId, to: NodeId)
  | discard(ride: RideId, packet: PacketId)
  | time_out(ride: RideId, node: NodeId)

type Scheduled { at: Duration, id: TaskId, task: Task }

fn is_sooner(first: Scheduled, second: Scheduled) -> Bool {
  (first.at, first.id) < (second.at, second.id)
}

pub type Answer = pending | given(cab: Cab, at: Duration) | crashed(at: Duration)

pub data Question { node: NodeId, asked_at: Duration, answer: Answer = :pending }

pub type RideState {
  pub readonly agreement: Agreement,
  pub readonly confirmed_at: Duration? = none,
  pub readonly questions: List<Question> = [],
  // Each node's retry timer. A `time_out` that isn't listed here was lost in a crash.
  timers: List<TaskId?>,
}

fn RideState.new(node_count: Size) -> RideState {
  RideState { agreement: Agreement(node_count), timers: List.filled(node_count, none) }
}

fn RideState.answer(edit self, node: NodeId, answer: Answer) {
  for edit question in @questions {
    if question.node == node and question.answer is :pending { question.answer = answer }
  }
}

pub type Fate = delivered | lost | cut_off | receiver_down

// Something that happened, for a trace.
pub type Note =
  | played(Event)
  | carried(ride: RideId, packet: Packet, to: NodeId, fate: Fate)
  | retried(ride: RideId, node: NodeId)
  | learned(ride: RideId, node: NodeId, cab: Cab)

pub type Simulation {
  pub readonly scenario: Scenario,
  pub readonly now: Duration = 0s,
  pub readonly rides: Map<Ride, RideState> = Map(),
  pub readonly notes: List<Note> = [],  // These are from the latest `advance`.
  is_up: List<Bool>,
  network: Network = Network(),
  rng: Rng,
  queue: Heap<Scheduled> = Heap(),
  next_task_id: TaskId = 0,
}

pub fn Simulation.new(scenario: Scenario, seed: Int) -> Simulation {
  is_up = List.filled(scenario.nodes.size, true)
  var simulation = Simulation { scenario, is_up, rng: random.new(seed) }
  for event in scenario.events { simulation.schedule(event.at, :play(event)) }
  simulation
}

// Does the next thing that's due. Returns false if the run is over.
pub fn Simulation.advance(edit self) -> Bool {
  @notes.clear()
  next = @queue.pop(is_sooner) else return false
  if next.at >= @scenario.end { return false }
  @now = next.at
  match next.task {
    :play(event) => @play(event)
    :deliver(ride_id, packet_id, to) => @deliver(ride_id, packet_id, to)
    :discard(ride_id, packet_id) => @rides.value_at(ride_id).agreement.discard(packet_id)
    :time_out(ride_id, node) => @time_out(ride_id, node, next.id)
  }

  true
}

fn Simulation.schedule(edit self, wait: Duration, take task: Task) -> ignorable TaskId {
  id = @next_task_id
  @next_task_id += 1
  @queue.push(Scheduled { at: @now + wait, id, task }, is_sooner)
  id
}

fn Simulation.play(edit self, event: Event) {
  @notes.push(:played(event))
  match event.action {
    :propose(node, ride, cab) => @step(@find_or_add(ride), node, :propose(cab))
    :ask(node, ride) => @ask(@find_or_add(ride), node)
    :crash(node) => {
      @is_up[node] = false
      for _, edit ride in @rides {
        ride.timers[node] = none
        ride.answer(node, :crashed(@now))
      }
    }
    :restart(node) => {
      @is_up[node] = true
      for ride_id in 0..@rides.size { @step(ride_id, node, :restart) }
    }
    :network(change) => @network.apply(change)
  }
}

fn Simulation.find_or_add(edit self, ride: Ride) -> RideId {
  @rides.position_or_insert(ride, RideState(@scenario.nodes.size))
}

fn Simulation.ask(edit self, ride_id: RideId, node: NodeId) {
  edit ride = @rides.value_at(ride_id)
  known = ride.agreement.nodes[node].saved.confirmed
  answer: Answer = if known is some(cab) { :given(cab, @now) } else { :pending }
  ride.questions.push(Question { node, asked_at: @now, answer })
  @step(ride_id, node, :ask)
}

fn Simulation.deliver(edit self, ride_id: RideId, packet_id: PacketId, to: NodeId) {
  packet = @rides.value_at(ride_id).agreement.packets[packet_id]
  fate = fate_on_arrival(@network.connects(packet.from, to), @is_up[to])
  @notes.push(:carried(ride_id, packet, to, fate))
  if fate is :delivered { @step(ride_id, to, :receive(packet_id)) }
}

table fate_on_arrival(is_connected: Bool, is_up: Bool) -> Fate {
  false | _     => :cut_off
  true  | false => :receiver_down
  true  | true  => :delivered
}

fn Simulation.time_out(edit self, ride_id: RideId, node: NodeId, timer: TaskId) {
  edit ride = @rides.value_at(ride_id)
  if ride.timers[node] != timer { return }
  ride.timers[node] = none
  if ride.agreement.nodes[node].is_waiting() { @notes.push(:retried(ride_id, node)) }
  @step(ride_id, node, :retry)
}

fn Simulation.step(edit self, ride_id: RideId, node: NodeId, input: Input) {
  edit ride = @rides.value_at(ride_id)
  knew_cab = ride.agreement.nodes[node].saved.confirmed is not none
  sent = ride.agreement.step(node, input)
  if not knew_cab and ride.agreement.nodes[node].saved.confirmed is some(cab) {
    ride.confirmed_at = ride.confirmed_at else @now
    @notes.push(:learned(ride_id, node, cab))
    ride.answer(node, :given(cab, @now))
  }

  if sent is some(packet_id) { @send(ride_id, packet_id) }
  @set_timer(ride_id, node)
}

fn Simulation.send(edit self, ride_id: RideId, packet_id: PacketId) {
  packet = @rides.value_at(ride_id).agreement.packets[packet_id]
  (first, last) = match packet.to {
    :everyone => (0, @scenario.nodes.size - 1)
    :one(node) => (node, node)
  }

  var longest = 0s
  for to in first..=last {
    travel_times = @network.travel_times(packet.from, to, edit @rng)
    if travel_times.is_empty() {
      fate: Fate = if @network.connects(packet.from, to) { :lost } else { :cut_off }
      @notes.push(:carried(ride_id, packet, to, fate))
    }

    for travel_time in travel_times {
      @schedule(travel_time, :deliver(ride_id, packet_id, to))
      longest = max(longest, travel_time)
    }
  }

  @schedule(longest, :discard(ride_id, packet_id))
}

// The wait is random, so that rival proposers don't keep interrupting each other.
fn Simulation.set_timer(edit self, ride_id: RideId, node: NodeId) {
  ride = @rides.value_at(ride_id)
  if ride.timers[node] is not none or not ride.agreement.nodes[node].is_waiting() { return }
  patience = ride.agreement.nodes[node].patience(@scenario.first_wait)
  timer = @schedule(random_duration(patience, patience * 2, edit @rng), :time_out(ride_id, node))
  @rides.value_at(ride_id).timers[node] = timer
}
