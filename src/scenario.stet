// Reads a scenario: the nodes, the rides and faults that they meet, and what's expected to come of
// it. README.md has the format.
import time
import ./network { Chance, Change, Delay, default_delay }
import ./protocol { Cab, NodeId }

const default_first_wait = 100ms

pub type Ride = Text

pub type Action =
  | propose(node: NodeId, ride: Ride, cab: Cab)
  | withdraw(node: NodeId, ride: Ride, cab: Cab)
  | ask(node: NodeId, ride: Ride)
  | crash(NodeId)
  | restart(NodeId)
  | network(Change)

// `text` is the action as the engineer wrote it.
pub data Event { at: Duration, action: Action, line_number: Int, text: Text }

// What's expected of a ride.
pub type Condition =
  | gets(List<Cab>)
  | within(Duration)
  | known_to(node: NodeId, deadline: Duration)
  | waiting_at(Duration)
  | waiting

// `text` is the whole line as the engineer wrote it, without any comment.
pub data Expectation { ride: Ride, condition: Condition, line_number: Int, text: Text }

pub type Scenario {
  pub readonly nodes: List<Text>,
  pub readonly events: List<Event>,  // These are in order of time.
  pub readonly first_wait: Duration,
  pub readonly end: Duration,
  pub readonly expectations: List<Expectation>,  // These are in the order written.
}

pub data Invalid { line_number: Int, reason: Text }

// What's wrong with the line that's being read.
type Mistake { reason: Text }

type Draft {
  nodes: Set<Text> = Set(),
  events: List<Event> = [],
  first_wait: Duration? = none,
  end: Duration? = none,
  expectations: List<Expectation> = [],
}

const nodes_come_first = "a scenario begins with its nodes, as in: nodes a b c"
const line_usage = "expected one of: at TIME EVENT, retry TIME, end TIME, expect RIDE CONDITION"

pub fn parse(source: Str) -> Scenario uses nothing {
  var draft = Draft {}
  for index, line in split_lines(source) {
    line_number = index + 1
    draft.read_line(read_words(line), line_number) catch mistake {
      fail Invalid { line_number, reason: mistake.reason }
    }
  }

  if draft.nodes.is_empty() { fail Invalid { line_number: 1, reason: nodes_come_first } }
  draft.events.sort_by(event => event.at)
  first_wait = draft.first_wait else default_first_wait
  end = draft.end else default_end(draft.events, first_wait, draft.nodes.size)
  scenario = Scenario {
    nodes: draft.nodes.keys(),
    events: draft.events,
    first_wait,
    end,
    expectations: draft.expectations,
  }

  scenario.check_timeline()
  scenario.check_expectations()
  scenario
}

// LF, CRLF and a lone CR each end one line. `lines` also drops a byte order mark at the start.
fn split_lines(source: Str) -> List<Str> {
  source.lines().flat_map(line => line.split('\r').list())
}

// Refuses a character that could make the line mean something other than it seems to.
fn read_words(line: Str) -> List<Str> {
  for char in line.chars {
    if char is '\u{85}' | '\u{2028}' | '\u{2029}' {
      fail Mistake {
        reason: "{code_of(char)} isn't allowed, since a line ends with LF, CRLF or CR",
      }
    }
  }

  words = words_before_comment(line)
  for word in words {
    for char in word.chars { check_word_char(char) }
  }

  words
}

// The joiners U+200C and U+200D are invisible too, but Persian and emoji need them.
fn check_word_char(char: Char) {
  if char.is_unsafe_to_print() { fail Mistake { reason: "the line has a control character" } }
  if char.is_space() or char is '\u{ad}' | '\u{200b}' | '\u{2060}' | '\u{feff}' {
    why = "it's invisible or looks like a space"
    fail Mistake { reason: "{code_of(char)} is only allowed in a comment, since {why}" }
  }
}

fn code_of(char: Char) -> Text { "U+{Int(char).hex(4).upper_ascii()}" }

// Only a # that begins a word begins a comment, so that a name such as cab#12 stays whole.
fn words_before_comment(line: Str) -> List<Str> {
  var words = line.words().list()
  if words.find_where(word => word.starts_with("#")) is some(index) { words.truncate(index) }
  words
}

// A node with no majority retries forever, so a run needs an end. That's at least an hour after the
// last event, and late enough for a steady majority to answer.
fn default_end(events: [Event], first_wait: Duration, node_count: Size) -> Duration {
  var steady_at = events.last()?.at else 0s, last_delay = default_delay.longest
  for event in events {
    :network(:delay(delay)) = event.action else continue

    // When the network speeds up, the messages that are on their way still take as long as before.
    if delay.longest < last_delay { steady_at = max(steady_at, event.at + last_delay) }
    last_delay = delay.longest
  }

  // The waits have to outgrow a ballot's four messages, and by more if many nodes may interrupt it.
  retries = last_delay * (4 + node_count / 4) / first_wait + 100
  time_to_slow_down = first_wait * retries * retries

  // After a long outage, the waits are long already. There has to be time for ten of them.
  most_retries_so_far = (2 * (steady_at / first_wait)).isqrt()
  longest_wait = first_wait * (most_retries_so_far + 1) * 2
  steady_at + max(max(time_to_slow_down, longest_wait * 10), 1h)
}

// Refuses an event that couldn't happen, since skipping it would leave a fault untested.
fn Scenario.check_timeline(self) {
  var is_up = List.filled(@nodes.size, true), rides = Set<Ride>(), unproposed = Set<(Ride, Cab)>()
  for event in @events {
    if event.action is :withdraw(_, ride, cab) { unproposed.add((ride, cab)) }
  }

  for event in @events {
    :propose(_, ride, cab) = event.action else continue
    rides.add(ride)
    unproposed.swap_remove((ride, cab))
  }

  for event in @events {
    if event.at >= @end { fail event.invalid("the run ends at {@end}") }
    match event.action {
      :propose(id, _, _) | :withdraw(id, _, _) | :ask(id, _) | :crash(id) if not is_up[id] => {
        fail event.invalid("{@nodes[id]} is down at {event.at}")
      }
      :restart(id) if is_up[id] => fail event.invalid("{@nodes[id]} isn't down at {event.at}")
      :ask(_, ride) if not rides.has(ride) => fail event.invalid("no cab is proposed for {ride}")
      :withdraw(_, ride, cab) if unproposed.has((ride, cab)) => {
        fail event.invalid("{cab} isn't proposed for {ride}")
      }
      :crash(id) => is_up[id] = false
      :restart(id) => is_up[id] = true
      :propose(_, _, _) | :withdraw(_, _, _) | :ask(_, _) | :network(_) => {}
    }
  }
}

fn Event.invalid(self, reason: Str) -> Invalid { Invalid { line_number: @line_number, reason } }

// Refuses an expectation that's likely to be a slip, since it could hold or fail for that alone.
fn Scenario.check_expectations(self) {
  var proposed = Map.of(@expectations, expectation => (expectation.ride, Set<Cab>()))
  for event in @events {
    :propose(_, ride, cab) = event.action else continue
    if edit proposed.get(ride) is some(cabs) { cabs.add(cab) }
  }

  for expectation in @expectations {
    if expectation.problem(proposed[expectation.ride], @end) is some(reason) {
      fail Invalid { line_number: expectation.line_number, reason }
    }
  }
}

fn Expectation.problem(self, proposed: Set<Cab>, end: Duration) -> Text? {
  if proposed.is_empty() { return "no cab is proposed for {@ride}" }
  match @condition {
    :gets(cabs) => {
      stranger = try cabs.first_where(cab => not proposed.has(cab))
      "{stranger} isn't proposed for {@ride}"
    }
    :known_to(_, at) | :waiting_at(at) if at >= end => "the run ends at {end}"
    :known_to(_, _) | :waiting_at(_) | :within(_) | :waiting => none
  }
}

fn Draft.read_line(edit self, words: [Str], line_number: Int) {
  match words {
    [] => {}
    ["nodes", _, ..] if @nodes.is_empty() => for name in words[1..] { @add_node(name) }
    _ if @nodes.is_empty() => fail Mistake { reason: nodes_come_first }
    ["retry", wait] if @first_wait is none => @first_wait = read_wait(wait)
    ["end", at] if @end is none => @end = read_time(at)
    ["nodes", ..] | ["retry", _] | ["end", _] => fail Mistake { reason: "{words[0]} is set twice" }
    ["at", at, _, ..] => {
      text = words[2..].join(" ")
      @events.push(Event { at: read_time(at), action: @read_action(words[2..]), line_number, text })
    }
    ["expect", ..] => {
      condition = @read_condition(words)
      text = words.join(" ")
      @expectations.push(Expectation { ride: words[1], condition, line_number, text })
    }
    else => fail Mistake { reason: line_usage }
  }
}

fn Draft.add_node(edit self, name: Str) {
  if name.has('|') { fail Mistake { reason: "a node's name can't contain |" } }
  if not @nodes.add(name) { fail Mistake { reason: "{name} is named twice" } }
}

fn Draft.read_action(self, words: [Str]) -> Action {
  match words {
    ["propose", node, ride, cab] => :propose(@read_node(node), ride, cab)
    ["withdraw", node, ride, cab] => :withdraw(@read_node(node), ride, cab)
    ["ask", node, ride] => :ask(@read_node(node), ride)
    ["crash", node] => :crash(@read_node(node))
    ["restart", node] => :restart(@read_node(node))
    ["split", ..] if words.any(word => word.has('|')) =>
      :network(:split(@read_sides(words[1..].join(" "))))
    ["heal"] => :network(:heal)
    ["loss", percent] => :network(:loss(read_chance(percent)))
    ["repeat", percent] => :network(:repeat(read_chance(percent)))
    ["delay", exact] => :network(:delay(read_delay(exact, exact)))
    ["delay", shortest, longest] => :network(:delay(read_delay(shortest, longest)))
    else => fail Mistake { reason: "expected {usage(words[0])}" }
  }
}

table usage(verb: Str) -> Str {
  "propose"  => "propose NODE RIDE CAB"
  "withdraw" => "withdraw NODE RIDE CAB"
  "ask"      => "ask NODE RIDE"
  "crash"    => "crash NODE"
  "restart"  => "restart NODE"
  "split"    => "split NODES | NODES"
  "heal"     => "nothing after heal"
  "loss"     => "loss PERCENT"
  "repeat"   => "repeat PERCENT"
  "delay"    => "delay TIME, or delay SHORTEST LONGEST"
  else       => "propose, withdraw, ask, crash, restart, split, heal, loss, repeat or delay"
}

const expectation_usage = "expected expect RIDE, and then one of: gets CAB..., within TIME, "
  + "known to NODE by TIME, waiting at TIME, waiting"

fn Draft.read_condition(self, words: [Str]) -> Condition {
  match words {
    ["expect", _, "gets", _, ..] => :gets(words[3..].map(cab => "{cab}"))
    ["expect", _, "within", wait] => :within(read_time(wait))
    ["expect", _, "known", "to", node, "by", at] => :known_to(@read_node(node), read_time(at))
    ["expect", _, "waiting", "at", at] => :waiting_at(read_time(at))
    ["expect", _, "waiting"] => :waiting
    else => fail Mistake { reason: expectation_usage }
  }
}

fn Draft.read_node(self, name: Str) -> NodeId {
  @nodes.position(name) else fail Mistake { reason: "there's no node called {name}" }
}

// Reads a split such as "a b | c", and returns each node's side.
fn Draft.read_sides(self, text: Str) -> List<Int> {
  var sides = Map<NodeId, Int>()
  for side, names in text.split('|').list() {
    for name in names.words() {
      if sides.put(@read_node(name), side) is not none {
        fail Mistake { reason: "{name} is named twice" }
      }
    }
  }

  @nodes.map(name => {
    sides.get(@read_node(name)) else fail Mistake { reason: "{name} is on no side of the split" }
  })
}

fn read_time(word: Str) -> Duration {
  if time.parse_duration(word) is some(duration) and duration >= 0s { return duration }
  fail Mistake { reason: "expected a time such as 250ms or 2s, but found {word}" }
}

fn read_wait(word: Str) -> Duration {
  wait = read_time(word)
  if wait == 0s {
    fail Mistake { reason: "the wait before a retry can't be zero" }
  }

  wait
}

fn read_delay(first: Str, second: Str) -> Delay {
  (shortest, longest) = (read_time(first), read_time(second))
  if shortest > longest { fail Mistake { reason: "the shortest delay comes first" } }
  Delay { shortest, longest }
}

fn read_chance(word: Str) -> Chance {
  if word.strip_suffix("%")?.to_float() is some(percent) and 0.0 <= percent <= 100.0 {
    return percent / 100.0
  }

  fail Mistake { reason: "expected 0% to 100%, but found {word}" }
}
