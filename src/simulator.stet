// Plays a scenario in simulated time. Every choice comes from the seed, so a run can be repeated.
// `uses nothing` keeps the real clock and the machine's random numbers out.
import random { Rng }
import ./agreement { Agreement, Input, Packet, PacketId }
import ./network { Network, random_duration }
import ./protocol { Cab, NodeId }
import ./ride_state { Outcome, RideState, keeps_answers, keeps_cabs_and_promises }
import ./scenario { Event, Ride, Scenario }

// A ride's position in `Simulation.rides`.
pub type RideId = Int

// Tasks are numbered as they're scheduled, and those due at the same time run in that order.
type TaskId = Int

type Task =
  // This is a position in `Scenario.events`, since whole events would make the queue slow.
  | play(event: Size)
  | deliver(ride: RideId, packet: PacketId, to: NodeId)
  | discard(ride: RideId, packet: PacketId)
  | time_out(ride: RideId, node: NodeId)

type Scheduled { at: Duration, id: TaskId, task: Task }

fn is_sooner(first: Scheduled, second: Scheduled) -> Bool {
  (first.at, first.id) < (second.at, second.id)
}

pub type Fate = delivered | lost | cut_off | receiver_down

// Something that happened, for a trace.
pub type Note =
  | played(Event)
  | carried(ride: RideId, id: PacketId, packet: Packet, to: NodeId, fate: Fate)
  | retried(ride: RideId, node: NodeId)
  | idled(ride: RideId, node: NodeId)  // A retry was due, but the node had nothing to try for.
  | learned(ride: RideId, node: NodeId, cab: Cab)

// A running timer names its `time_out`, so that one from before a crash can be ignored.
type Timer = stopped | running(TaskId)

// What a node runs on.
type Machine {
  is_up: Bool = true,
  // The rides whose cab the node doesn't know, and that it's waiting on or has dealt with since it
  // last started, each with its retry timer. Only these can have anything to lose in a crash. Even
  // one with no timer may have a paused ballot or a refusal, which a withdrawal left behind.
  open_rides: Map<RideId, Timer> = Map(),
}

pub type Simulation {
  pub readonly scenario: Scenario,
  pub readonly now: Duration = 0s,
  pub readonly rides: Map<Ride, RideState>,
  pub readonly notes: List<Note> = [],  // These are from the latest `advance`.
  machines: List<Machine>,              // There's one for each node.
  network: Network = Network(),
  rng: Rng,
  queue: Heap<Scheduled> = Heap(),
  next_task_id: TaskId = 0,
}
  // No ride is dropped or started over, so cabs, promises and answers last for the whole run.
  claim every method {
    every name, was in old @rides {
      @rides.get(name) is some(now)
        and keeps_cabs_and_promises(was.agreement, now.agreement)
        and keeps_answers(was.questions, now.questions)
    }
  }

pub fn Simulation.new(scenario: Scenario, seed: Int) -> Simulation uses nothing {
  machines = List.filled(scenario.nodes.size, Machine {})
  rides = listed_rides(scenario)
  var simulation = Simulation { scenario, rides, machines, rng: random.new(seed) }
  for index, event in scenario.events { simulation.schedule(event.at, :play(index)) }
  simulation
}

// Every ride of the scenario, in the order of its first `propose` or `ask`.
fn listed_rides(scenario: Scenario) -> Map<Ride, RideState> {
  var rides = Map<Ride, RideState>()
  for event in scenario.events {
    if event.action is :propose(_, ride, _) | :ask(_, ride) and not rides.has(ride) {
      rides[ride] = RideState(scenario.nodes.size)
    }
  }

  rides
}

// Plays the scenario to its end.
pub fn run(scenario: Scenario, seed: Int) -> Simulation uses nothing {
  claim identical(result.scenario, scenario)

  var simulation = Simulation(scenario, seed)
  while simulation.advance() {}
  simulation
}

// Does the next thing that's due. Returns false if the run is over.
pub fn Simulation.advance(edit self) -> Bool uses nothing {
  @notes.clear()
  next = @queue.pop(is_sooner) else return false
  if next.at >= @scenario.end { return false }
  @now = next.at
  match next.task {
    :play(index) => @play(@scenario.events[index])
    :deliver(ride_id, packet_id, to) => @deliver(ride_id, packet_id, to)
    :discard(ride_id, packet_id) => @rides.value_at(ride_id).discard(packet_id)
    :time_out(ride_id, node) => @time_out(ride_id, node, next.id)
  }

  true
}

fn Simulation.schedule(edit self, wait: Duration, take task: Task) -> ignorable TaskId {
  id = @next_task_id
  @next_task_id += 1
  @queue.push(Scheduled { at: @now + wait, id, task }, is_sooner)
  id
}

fn Simulation.play(edit self, event: Event) {
  @notes.push(:played(event))
  match event.action {
    :propose(node, ride, cab) => @step(@id_of(ride), node, :propose(cab))
    :withdraw(node, ride, cab) => @step(@id_of(ride), node, :withdraw(cab))
    :ask(node, ride) => @ask(@id_of(ride), node)
    :crash(node) => @crash(node)
    :restart(node) => @restart(node)
    :network(change) => @network.apply(change)
  }
}

fn Simulation.id_of(self, ride: Ride) -> RideId {
  @rides.position(ride) else panic("a scenario only names rides that it proposes for")
}

fn Simulation.ask(edit self, ride_id: RideId, node: NodeId) {
  @rides.value_at(ride_id).ask(node, @now)
  @step(ride_id, node, :ask)
}

fn Simulation.crash(edit self, node: NodeId) {
  @machines[node].is_up = false

  // This finds every pending question, since an `ask` opens its ride, and until the next restart
  // only the cab's confirmation closes it, which answers the question too.
  for ride_id in @machines[node].open_rides.keys() { @rides.value_at(ride_id).crash(node, @now) }
}

fn Simulation.restart(edit self, node: NodeId) {
  crashed = replace(edit @machines[node], Machine {})
  for ride_id in crashed.open_rides.keys().sorted() { @step(ride_id, node, :restart) }

  // A ride that it isn't waiting on has nothing more to lose, and would only slow each later crash.
  @machines[node].open_rides.retain((_, timer) => timer is :running(_))
}

fn Simulation.deliver(edit self, ride_id: RideId, packet_id: PacketId, to: NodeId) {
  packet = @rides.value_at(ride_id).agreement.packets[packet_id]
  fate = fate_on_arrival(@network.connects(packet.from, to), @machines[to].is_up)
  @notes.push(:carried(ride_id, packet_id, packet, to, fate))
  if fate is :delivered { @step(ride_id, to, :receive(packet_id)) }
}

table fate_on_arrival(is_connected: Bool, is_up: Bool) -> Fate {
  false | _     => :cut_off
  true  | false => :receiver_down
  true  | true  => :delivered
}

fn Simulation.time_out(edit self, ride_id: RideId, node: NodeId, task_id: TaskId) {
  edit machine = @machines[node]
  if not machine.is_up or machine.open_rides.get(ride_id) != :running(task_id) { return }
  machine.open_rides[ride_id] = :stopped
  is_waiting = @rides.value_at(ride_id).agreement.nodes[node].is_waiting()
  @notes.push(if is_waiting { :retried(ride_id, node) } else { :idled(ride_id, node) })
  @step(ride_id, node, :retry)
}

fn Simulation.step(edit self, ride_id: RideId, node: NodeId, input: Input) {
  Outcome { sent, learned } = @rides.value_at(ride_id).step(node, input, @now)
  if learned is some(cab) {
    @notes.push(:learned(ride_id, node, cab))
    @machines[node].open_rides.swap_remove(ride_id)
  }

  // Each of these may draw random numbers, so another order would change the run that a seed gives.
  if sent.packet is some(packet_id) { @send(ride_id, packet_id) }
  @keep_open(ride_id, node)
  if sent.follow_up is some(packet_id) { @send(ride_id, packet_id) }
}

fn Simulation.send(edit self, ride_id: RideId, packet_id: PacketId) {
  packet = @rides.value_at(ride_id).agreement.packets[packet_id]
  (first, last) = match packet.to {
    :everyone => (0, @scenario.nodes.size - 1)
    :one(node) => (node, node)
  }

  var longest = 0s
  for to in first..=last {
    travel_times = @network.travel_times(packet.from, to, edit @rng)
    if travel_times.is_empty() {
      fate: Fate = if @network.connects(packet.from, to) { :lost } else { :cut_off }
      @notes.push(:carried(ride_id, packet_id, packet, to, fate))
    }

    for travel_time in travel_times {
      @schedule(travel_time, :deliver(ride_id, packet_id, to))
      longest = max(longest, travel_time)
    }
  }

  @schedule(longest, :discard(ride_id, packet_id))
}

// Keeps the ride open at a node that doesn't know its cab. One that's waiting on the ride always
// has a timer running, and a withdrawal doesn't stop that.
fn Simulation.keep_open(edit self, ride_id: RideId, node: NodeId) {
  state = @rides.value_at(ride_id).agreement.nodes[node]
  if state.saved.confirmed is not none { return }
  timer = @machines[node].open_rides.get_or_insert(ride_id, :stopped)
  if timer is :running(_) or not state.is_waiting() { return }

  // The wait is random, so that rival proposers don't keep interrupting each other.
  patience = state.patience(@scenario.first_wait)
  task_id = @schedule(random_duration(patience, patience * 2, edit @rng), :time_out(ride_id, node))
  @machines[node].open_rides[ride_id] = :running(task_id)
}
