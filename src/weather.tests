// Draws random scenarios, for src/storms.tests to play.
import random { Rng }
import ./network { Delay }
import ./protocol { NodeId }
import ./scenario { Ride }

// A storm begins with a proposal for each of these, so a run numbers them in this order.
pub const rides: List<Ride> = ["zoo", "pier", "airport"]

// What follows a storm. The `steady` nodes can talk, and have `time_allowed` to answer. Each of the
// others stays down, is cut off, or crashes and restarts on every beat.
pub data Calm { steady: List<NodeId>, delay: Delay, beat: Duration, time_allowed: Duration }

pub data Storm { text: Text, calm: Calm, calm_at: Duration }

// An offer is a ride and a cab, as in "zoo red".
type Action = propose(node: NodeId, offer: Text) | crash(NodeId) | restart(NodeId) | other(Text)

// `is_up` has the nodes' state just after the action.
data Line { at: Duration, action: Action, is_up: List<Bool> }

// A scenario that's being drawn. Its nodes are n0, n1 and so on.
type Script { first_wait: Duration, is_up: List<Bool>, now: Duration = 0s, lines: List<Line> = [] }

type Kind = crash | split | heal | loss | repeat | delay | ask | propose

// A dense storm's events are milliseconds apart. A sparse one's gaps and delays are of any scale.
type Pace = dense | sparse

// Up to a few seconds of rival proposals and faults, and then a calm.
pub fn storm(node_count: Size, edit rng: Rng, has_withdrawals: Bool = false) -> Storm {
  var script = Script(node_count, rng.between(5, 100) * 1ms)
  for ride in rides {
    script.add(0s, :propose(rng.below(node_count), "{ride} first-{ride}"))
  }

  script.draw_events(rng.below(150), :dense, edit rng)

  calm = random_calm(node_count, script.first_wait, edit rng)
  script.draw_calm(calm, edit rng)
  if rng.chance(0.3) { script.draw_requests(calm, has_withdrawals, edit rng) }
  if has_withdrawals { script.draw_withdrawals(edit rng) }

  // The run goes on after the crashes and requests stop, for a ride that the majority hears of
  // late.
  end = script.now + calm.time_allowed * 2
  Storm { text: "{script.source()}end {end}\n", calm, calm_at: script.now }
}

// A few events, whose gaps and delays are of any scale, and then a network that loses nothing.
pub fn sparse_storm(edit rng: Rng) -> Text {
  var script = Script(rng.between(1, 5), rng.between(1, 100) * 1s)
  script.add(0s, :other("delay {time_of_any_scale(edit rng)}"))
  script.add(0s, :propose(0, "zoo first"))
  script.draw_events(rng.below(10), :sparse, edit rng)

  calm_at = script.now + time_of_any_scale(edit rng)
  script.add(calm_at, :other("loss 0%"))
  script.add(calm_at, :other("delay {script.first_wait * rng.below(80) / 10}"))
  script.source()
}

// Writing a scenario

fn Script.new(node_count: Size, first_wait: Duration) -> Script {
  Script { first_wait, is_up: List.filled(node_count, true) }
}

fn Script.ids(self) -> List<NodeId> { List.filled_by(@is_up.size, id => NodeId(id)) }

fn Script.add(edit self, at: Duration, take action: Action) {
  if action is :crash(id) | :restart(id) { @is_up[id] = action is :restart(_) }
  @lines.push(Line { at, action, is_up: @is_up })
}

fn Script.source(self) -> Text {
  var text = "nodes {@ids().map(id => "n{id}").join(" ")}\nretry {@first_wait}\n"
  for line in @lines { text.add("at {line.at} {line.action.words()}\n") }
  text
}

fn Action.words(self) -> Text {
  match self {
    :propose(id, offer) => "propose n{id} {offer}"
    :crash(id) => "crash n{id}"
    :restart(id) => "restart n{id}"
    :other(words) => words
  }
}

fn split(is_inside: [Bool]) -> Action {
  var inside = "", outside = ""
  for id in 0..is_inside.size {
    if is_inside[id] { inside.add(" n{id}") } else { outside.add(" n{id}") }
  }

  :other("split{inside} |{outside}")
}

fn withdrawal(id: NodeId, offer: Str) -> Action { :other("withdraw n{id} {offer}") }

// The storm

fn Script.draw_events(edit self, count: Int, pace: Pace, edit rng: Rng) {
  kinds = pace.kinds()
  for number in 0..count {
    @now += pace.gap(edit rng)
    id = rng.below(@is_up.size)
    ride = pace.ride(edit rng)
    action: Action = match kinds[rng.below(kinds.size)] {
      _ if not @is_up[id] => :restart(id)
      :crash => :crash(id)
      :split => split(@ids().map(_ => rng.chance(0.5)))
      :heal => :other("heal")
      :loss => :other("loss {pace.loss(edit rng)}%")
      :repeat => :other("repeat {[0, 100, rng.below(101), rng.below(101)][rng.below(4)]}%")
      :delay => :other("delay {pace.delay(edit rng)}")
      :ask => :other("ask n{id} {ride}")
      :propose => :propose(id, "{ride} cab-{number}")
    }

    @add(@now, action)
  }
}

// A kind that's listed more often is that much likelier.
fn Pace.kinds(self) -> List<Kind> {
  if self is :sparse {
    return [:crash, :crash, :split, :heal, :loss, :delay, :ask, :propose]
  }

  others: List<Kind> = [:crash, :crash, :split, :heal, :loss, :repeat, :delay, :ask]
  others + List.filled(4, Kind.propose)
}

fn Pace.gap(self, edit rng: Rng) -> Duration {
  if self is :sparse { time_of_any_scale(edit rng) } else { rng.below(25) * 1ms }
}

fn Pace.ride(self, edit rng: Rng) -> Ride {
  if self is :sparse { "zoo" } else { rides[rng.below(rides.size)] }
}

fn Pace.loss(self, edit rng: Rng) -> Int {
  if self is :sparse { return [0, 50, 100][rng.below(3)] }
  if rng.chance(0.1) { 100 } else { rng.below(70) }
}

fn Pace.delay(self, edit rng: Rng) -> Text {
  if self is :sparse { return "0s {time_of_any_scale(edit rng)}" }
  longest = rng.below(200) * 1ms
  "{[0s, 0s, longest / 2, longest][rng.below(4)]} {longest}"
}

// From a microsecond to about ten days, with each power of ten as likely as any other.
fn time_of_any_scale(edit rng: Rng) -> Duration {
  1us * rng.between(1, 9) * 10.pow(rng.between(0, 11))
}

// Follows some of the storm's lines with withdrawals of one cab. It's usually a recent one, but may
// be the next to be proposed, which is why these are drawn after the proposals.
fn Script.draw_withdrawals(edit self, edit rng: Rng) {
  var offers = List<Text>(), offered = 0
  for line in @lines {
    if line.at <= @now and line.action is :propose(_, offer) { offers.push(offer) }
  }

  for line in replace(edit @lines, []) {
    @lines.push(line)
    if line.at > @now { continue }
    if line.action is :propose(_, _) { offered += 1 }
    if rng.chance(0.6) { continue }

    offer = offers[(offered - rng.below(6)).clamp(0, offers.size - 1)]
    share = [0.3, 1.0][rng.below(2)]  // It goes to some of the nodes that are up, or to them all.
    for id, is_up in line.is_up {
      if is_up and rng.chance(share) { @lines.push(Line { ..line, action: withdrawal(id, offer) }) }
    }

    // The cab may be put back on offer, but not among the opening proposals. Those alone decide how
    // the rides are numbered, which the audits have to know.
    is_past_opening = offered >= rides.size
    if is_past_opening and line.is_up[0] and rng.chance(0.2) {
      @lines.push(Line { ..line, action: :propose(0, offer) })
    }
  }
}

// The calm, which begins at `Script.now`

// Any bare majority, on the default network or on one that's slow beside the wait before a retry.
fn random_calm(node_count: Size, first_wait: Duration, edit rng: Rng) -> Calm {
  var steady = List.filled_by(node_count, id => NodeId(id))
  rng.shuffle(edit steady)
  steady.truncate(node_count / 2 + 1)
  if rng.chance(0.5) {
    delay = Delay { shortest: 5ms, longest: 20ms }
    return Calm { steady, delay, beat: 200ms, time_allowed: 20s }
  }

  // The waits have to outgrow a ballot's four messages, with retries to spare for rivals.
  slowness = rng.between(1, 8)
  retries = 4 * slowness + 30
  longest = first_wait * slowness
  Calm {
    steady,
    delay: Delay { shortest: [0s, longest / 2, longest][rng.below(3)], longest },
    beat: first_wait * rng.between(2, 3 * slowness),
    time_allowed: first_wait * retries * retries,
  }
}

fn Script.draw_calm(edit self, calm: Calm, edit rng: Rng) {
  @add(@now, :other("loss 0%"))
  @add(@now, :other("delay {calm.delay.shortest} {calm.delay.longest}"))
  @add(@now, split(@ids().map(id => calm.steady.has(id) or rng.chance(0.5))))
  for id in @ids() {
    if calm.steady.has(id) {
      if not @is_up[id] { @add(@now, :restart(id)) }
    } else if @is_up[id] {
      for count in 0..calm.time_allowed / calm.beat {
        at = @now + calm.beat * count
        @add(at, :crash(id))
        @add(at, :restart(id))
      }
    }
  }
}

// Proposals and questions about one ride that keep coming, faster than a ballot can finish. They go
// to some of the nodes that are up, whether those are steady or not. With withdrawals, each
// proposal replaces the last that its node has made since the storm.
fn Script.draw_requests(edit self, calm: Calm, has_withdrawals: Bool, edit rng: Rng) {
  var ids = @ids().filter(id => @is_up[id]), last_offers = Map<NodeId, Text>()
  rng.shuffle(edit ids)
  ids.truncate(rng.between(1, ids.size))
  ride = rides[rng.below(rides.size)]
  gap = calm.delay.longest
  for count in 0..calm.time_allowed / gap {
    at = @now + gap * count
    id = ids[rng.below(ids.size)]
    if rng.chance(0.1) {
      @add(at, :other("ask n{id} {ride}"))
      continue
    }

    offer = "{ride} late-{count}"
    if has_withdrawals and at > @now and last_offers.put(id, offer) is some(last) {
      @add(at, withdrawal(id, last))
    }

    @add(at, :propose(id, offer))
  }
}
