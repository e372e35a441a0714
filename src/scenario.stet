// Reads a scenario: the nodes, the rides and faults that they meet, and what's expected to come of
// it. README.md has the format.
import time
import ./network { Chance, Change, Delay, default_delay }
import ./protocol { Cab, NodeId }

part scenario_lines, scenario_checks

const default_first_wait = 100ms

pub type Ride = Text

pub type Action =
  | propose(node: NodeId, ride: Ride, cab: Cab)
  | withdraw(node: NodeId, ride: Ride, cab: Cab)
  | ask(node: NodeId, ride: Ride)
  | crash(NodeId)
  | restart(NodeId)
  | network(Change)

// `text` is the action as the engineer wrote it.
pub data Event { at: Duration, action: Action, line_number: Int, text: Text }

// What's expected of a ride.
pub type Condition =
  | gets(List<Cab>)
  | within(Duration)
  | known_to(node: NodeId, deadline: Duration)
  | waiting_at(Duration)
  | waiting

// `text` is the whole line as the engineer wrote it, without any comment.
pub data Expectation { ride: Ride, condition: Condition, line_number: Int, text: Text }

pub type Scenario {
  pub readonly nodes: List<Text>,
  pub readonly events: List<Event>,  // These are in order of time.
  pub readonly first_wait: Duration,
  pub readonly end: Duration,
  pub readonly expectations: List<Expectation>,  // These are in the order written.
}

pub data Invalid { line_number: Int, reason: Text }

// What's wrong with the line that's being read or checked.
type Mistake { reason: Text }

fn Mistake.on_line(self, line_number: Int) -> Invalid { Invalid { line_number, reason: @reason } }

pub fn parse(source: Str) -> Scenario uses nothing {
  var draft = Draft {}
  for index, line in split_lines(source) {
    line_number = index + 1
    draft.read_line(read_words(line), line_number) catch mistake {
      fail mistake.on_line(line_number)
    }
  }

  if draft.nodes.is_empty() { fail Invalid { line_number: 1, reason: nodes_come_first } }
  draft.events.sort_by(event => event.at)
  first_wait = draft.first_wait else default_first_wait
  end = draft.end else default_end(draft.events, first_wait, draft.nodes.size)
  scenario = Scenario {
    nodes: draft.nodes.keys(),
    events: draft.events,
    first_wait,
    end,
    expectations: draft.expectations,
  }

  scenario.check()
  scenario
}

// A node with no majority retries forever, so a run needs an end. That's at least an hour after the
// last event, and late enough for a steady majority to answer.
fn default_end(events: [Event], first_wait: Duration, node_count: Size) -> Duration {
  var steady_at = events.last()?.at else 0s, last_delay = default_delay.longest
  for event in events {
    :network(:delay(delay)) = event.action else continue

    // When the network speeds up, the messages that are on their way still take as long as before.
    if delay.longest < last_delay { steady_at = max(steady_at, event.at + last_delay) }
    last_delay = delay.longest
  }

  // The waits have to outgrow a ballot's four messages, and by more if many nodes may interrupt it.
  retries = last_delay * (4 + node_count / 4) / first_wait + 100
  time_to_slow_down = first_wait * retries * retries

  // After a long outage, the waits are long already. There has to be time for ten of them.
  most_retries_so_far = (2 * (steady_at / first_wait)).isqrt()
  longest_wait = first_wait * (most_retries_so_far + 1) * 2
  steady_at + max(max(time_to_slow_down, longest_wait * 10), 1h)
}
