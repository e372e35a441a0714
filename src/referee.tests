// Checks each step of a run against its scenario, without taking the simulator's word for anything.
// It works out what may become of each message, and when each retry is due, from README.md and
// NOTES.md. It also feeds nodes of its own, which the simulator's have to match.
import ./agreement { Agreement, Input, Packet, PacketId }
import ./node { Node }
import ./protocol { NodeId }
import ./scenario { Action, Ride, Scenario }
import ./simulator { Fate, Note, RideId, Simulation }

data Window { from: Duration, until: Duration }

// A packet on its way to one node. The counts are of the copies that are still to arrive.
data Flight { arrival: Window, is_cut_off: Bool, fewest: Int, most: Int, may_be_lost: Bool }

pub type Referee {
  first_wait: Duration,
  now: Duration = 0s,
  events_played: Int = 0,
  is_up: List<Bool>,
  sides: List<Int>,
  loss: F64 = 0.0,
  repeat: F64 = 0.0,
  delay: Window = Window { from: 5ms, until: 20ms },
  rides: Map<Ride, Agreement> = Map(),
  flights: Map<(RideId, PacketId, NodeId), Flight> = Map(),
  timers: Map<(RideId, NodeId), Window> = Map(),
  retries: Map<(RideId, NodeId), Int> = Map(),
  learned: List<Note> = [],  // These are the confirmations that this step has to tell of.
}

pub fn Referee.new(scenario: Scenario) -> Referee {
  var referee = Referee {
    first_wait: scenario.first_wait,
    is_up: List.filled(scenario.nodes.size, true),
    sides: List.filled(scenario.nodes.size, 0),
  }

  for event in scenario.events {
    if event.action is :propose(_, ride, _) | :ask(_, ride) { _ = referee.id_of(ride) }
  }

  referee
}

pub fn Referee.check_step(edit self, run: Simulation) {
  expect @now <= run.now < run.scenario.end
  @now = run.now

  // The first note is the step's cause. An event that's due comes before anything else.
  cause = run.notes.first()
  if run.scenario.events.get(@events_played) is some(event) and event.at <= @now {
    expect event.at == @now and cause == :played(event)
    @events_played += 1
    @play(event.action)
  } else if cause is some(:carried(ride, id, packet, to, fate)) {
    @check_arrival(ride, id, packet, to, fate)
  } else if cause is some(:retried(ride, node) | :idled(ride, node)) {
    expect (cause is some(:retried(_, _))) == @rides.value_at(ride).nodes[node].is_waiting()
    timer = @timers.swap_remove((ride, node)) else panic("the node has no retry to make")
    expect timer.from <= @now <= timer.until
    @retries.increment((ride, node))
    @step(ride, node, :retry)
  } else {
    expect cause is none
  }

  for index, note in run.notes {
    if index > 0 and note is not :learned(_, _, _) { @check_loss(note) }
  }

  expect run.notes.filter(note => note is :learned(_, _, _)) == replace(edit @learned, [])
  expect run.rides.size == @rides.size
  for name, ride in @rides {
    for node in run.rides[name].agreement.nodes { expect is_in_step(node, ride.nodes[node.id]) }
  }
}

fn is_in_step(real: Node, own: Node) -> Bool {
  real.saved == own.saved
    and real.is_waiting() == own.is_waiting()
    and (real.phase is :idle) == (own.phase is :idle)
    and (real.saved.confirmed is not none or real.rival_round == own.rival_round)
}

// No event, message or retry that was due has been left out.
pub fn Referee.check_end(self, scenario: Scenario) {
  expect @events_played == scenario.events.size
  for _, timer in @timers { expect timer.until >= scenario.end }
  for _, flight in @flights {
    expect flight.fewest <= 0 or flight.arrival.until >= scenario.end
  }
}

fn Referee.play(edit self, action: Action) {
  match action {
    :propose(node, ride, cab) => @step(@id_of(ride), node, :propose(cab))
    :withdraw(node, ride, cab) => @step(@id_of(ride), node, :withdraw(cab))
    :ask(node, ride) => @step(@id_of(ride), node, :ask)
    :crash(node) => {
      @is_up[node] = false
      for ride in 0..@rides.size { @stop_timer(ride, node) }
    }
    :restart(node) => {
      @is_up[node] = true
      for ride in 0..@rides.size { @step(ride, node, :restart) }
    }
    :network(:split(sides)) => @sides = sides
    :network(:heal) => @sides = List.filled(@sides.size, 0)
    :network(:loss(chance)) => @loss = chance
    :network(:repeat(chance)) => @repeat = chance
    :network(:delay(delay)) => @delay = Window { from: delay.shortest, until: delay.longest }
  }
}

fn Referee.id_of(edit self, ride: Ride) -> RideId {
  @rides.position_or_insert(ride, Agreement(@is_up.size))
}

fn Referee.step(edit self, ride: RideId, node: NodeId, input: Input) {
  knew_cab = @rides.value_at(ride).nodes[node].saved.confirmed is not none
  sent = @rides.value_at(ride).step(node, input)
  for id in [sent.packet, sent.follow_up].filter_map(each => each) {
    audience = @rides.value_at(ride).packets[id].to
    for to in 0..@is_up.size {
      if audience is :everyone or audience == :one(to) {
        @flights[(ride, id, to)] = @flight(node, to)
      }
    }
  }

  if not knew_cab and @rides.value_at(ride).nodes[node].saved.confirmed is some(cab) {
    @learned.push(:learned(ride, node, cab))
  }

  state = @rides.value_at(ride).nodes[node]
  if state.saved.confirmed is not none {
    @stop_timer(ride, node)
  } else if state.is_waiting() and not @timers.has((ride, node)) {
    wait = @first_wait * ((@retries.get((ride, node)) else 0) + 1)
    @timers[(ride, node)] = Window { from: @now + wait, until: @now + wait * 2 }
  }
}

fn Referee.stop_timer(edit self, ride: RideId, node: NodeId) {
  if @timers.swap_remove((ride, node)) is some(timer) { expect @now <= timer.until }
}

fn Referee.flight(self, from: NodeId, to: NodeId) -> Flight {
  if from == to {
    arrival = Window { from: @now, until: @now }
    return Flight { arrival, is_cut_off: false, fewest: 1, most: 1, may_be_lost: false }
  }

  is_cut_off = @sides[from] != @sides[to]
  Flight {
    arrival: Window { from: @now + @delay.from, until: @now + @delay.until },
    is_cut_off,
    fewest: if @repeat == 1.0 { 2 } else { 1 },
    most: if is_cut_off or @loss == 1.0 { 0 } else if @repeat == 0.0 { 1 } else { 2 },
    may_be_lost: @loss > 0.0,
  }
}

// A step's later notes tell of the messages that were lost as it sent them.
fn Referee.check_loss(edit self, note: Note) {
  :carried(ride, id, packet, to, fate) = note else panic("a step has only one cause")
  flight = @flights.swap_remove((ride, id, to)) else panic("no such message was sent")
  expect packet == @rides.value_at(ride).packets[id]
  expect if flight.is_cut_off { fate is :cut_off } else { fate is :lost and flight.may_be_lost }
}

fn Referee.check_arrival(
  edit self,
  ride: RideId,
  id: PacketId,
  packet: Packet,
  to: NodeId,
  fate: Fate,
) {
  edit flight = @flights.get((ride, id, to)) else panic("no such message is on its way")
  expect packet == @rides.value_at(ride).packets[id]
  expect flight.most > 0 and flight.arrival.from <= @now <= flight.arrival.until
  flight.fewest -= 1
  flight.most -= 1

  if @sides[packet.from] != @sides[to] {
    expect fate is :cut_off
  } else if not @is_up[to] {
    expect fate is :receiver_down
  } else {
    expect fate is :delivered
    @step(ride, to, :receive(id))
  }
}
