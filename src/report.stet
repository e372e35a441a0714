// Describes a run, or the runs of many seeds, for the engineer.
import unicode
import ./ride_state { Answer, RideState }
import ./scenario { Expectation }
import ./simulator { Simulation }
import ./tally { Count, RideTally, Seeds, Spread, Tally }
import ./verdict { holds }

// A table of the cab that each ride got, the answer to each `ask`, and how each expectation fared.
pub fn summary(ended: Simulation) -> Text {
  var rows: List<List<Text>> = [["ride", "cab", "confirmed at", "known to"]]
  for name, ride in ended.rides { rows.push(ride_row(name, ride, ended.scenario.nodes)) }
  outcomes = ended.scenario.expectations.map(expectation => {
    expectation_line(expectation, if holds(expectation, ended) { "held" } else { "failed" })
  })

  paragraphs([unicode.format_table(rows, []), answer_lines(ended), outcomes.join("")])
}

// The seeds, a table of each ride's cabs, one of its waits, and how each expectation fared.
pub fn overview(seeds: Seeds, totals: Tally, expectations: [Expectation]) -> Text {
  var cabs: List<List<Text>> = [["ride", "cab", "runs", "first seed"]]
  var waits: List<List<Text>> = [["ride", "shortest wait", "median", "longest", "longest seed"]]
  for name, ride in totals.rides {
    for (cab, count) in ride.ranked_cabs() { cabs.push(cab_row(name, cab, count)) }
    if ride.left_waiting is some(count) { cabs.push(cab_row(name, "still waiting", count)) }
    waits.push(wait_row(name, ride))
  }

  var outcomes = ""
  for index, expectation in expectations {
    outcomes.add(expectation_line(expectation, outcome_text(totals.failures[index], totals.runs)))
  }

  paragraphs([
    "seeds {seeds.first} to {seeds.last}\n",
    unicode.format_table(cabs, []),
    unicode.format_table(waits, []),
    outcomes,
  ])
}

fn cab_row(name: Str, cab: Str, count: Count) -> List<Text> {
  [name, cab, "{count.runs}", "{count.first_seed}"]
}

fn wait_row(name: Str, ride: RideTally) -> List<Text> {
  Spread { shortest, median, longest, longest_seed } =
    ride.spread() else return [name, "-", "-", "-", "-"]
  [name, timestamp(shortest), timestamp(median), timestamp(longest), "{longest_seed}"]
}

fn outcome_text(failures: Count?, runs: Int) -> Text {
  failed = failures else return "held"
  "failed in {failed.runs} of {runs}, first with seed {failed.first_seed}"
}

// Puts a blank line between the parts, and leaves out any that's empty.
fn paragraphs(take parts: List<Text>) -> Text {
  parts.retain(part => not part.is_empty())
  parts.join("\n")
}

fn expectation_line(expectation: Expectation, outcome: Str) -> Text {
  "line {expectation.line_number}: {expectation.text}: {outcome}\n"
}

fn ride_row(name: Str, ride: RideState, names: [Text]) -> List<Text> {
  cab = ride.agreement.cab() else return [name, "-", "still waiting"]
  confirmed_at = ride.confirmed_at() else panic("the first confirmation is always timed")
  informed = ride.agreement.nodes.filter(node => node.saved.confirmed == cab)
  [name, cab, timestamp(confirmed_at), informed.map(node => names[node.id]).join(" ")]
}

fn answer_lines(ended: Simulation) -> Text {
  var lines = ""
  for name, ride in ended.rides {
    for question in ride.questions {
      asked = "asked {ended.scenario.nodes[question.node]} about {name}"
      lines.add("{asked} at {timestamp(question.asked_at)}: {answer_text(question.answer)}\n")
    }
  }

  lines
}

fn answer_text(answer: Answer) -> Text {
  match answer {
    :pending => "no answer"
    :given(cab, at) => "{cab}, at {timestamp(at)}"
    :crashed(at) => "no answer, since it crashed at {timestamp(at)}"
  }
}

pub fn timestamp(at: Duration) -> Text { "{at.seconds()}.{(at.ms() % 1000).zero_pad(3)}s" }
