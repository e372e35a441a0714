// Describes a run for the engineer.
import unicode
import ./simulator { RideState, Simulation }

// A table of the cab that each ride got.
pub fn summary(ended: Simulation) -> Text {
  var rows: List<List<Text>> = [["ride", "cab", "confirmed at", "known to"]]
  for name, ride in ended.rides { rows.push(ride_row(name, ride, ended.scenario.nodes)) }
  unicode.format_table(rows, [])
}

fn ride_row(name: Str, ride: RideState, names: [Text]) -> List<Text> {
  cab = ride.agreement.cab() else return [name, "-", "still waiting"]
  confirmed_at = ride.confirmed_at else panic("the first confirmation is always timed")
  informed = ride.agreement.nodes.filter(node => node.saved.confirmed == cab)
  [name, cab, timestamp(confirmed_at), informed.map(node => names[node.id]).join(" ")]
}

fn timestamp(at: Duration) -> Text { "{at.seconds()}.{(at.ms() % 1000).zero_pad(3)}s" }
