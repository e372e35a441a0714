// Plays outages of any length. After each, a bare majority can talk steadily while the ride's cabs
// are withdrawn and replaced. These tests only look at what the engineer reads.
import random { Rng }
import ./ride_state { RideState }
import ./scenario { parse }
import ./simulator { run }

// A scenario in which no node hears from another until `calm_at`. From then on `steady` can talk.
data Outage {
  text: Text,
  steady: List<Text>,
  others: List<Text>,
  calm_at: Duration,
  delay: Duration,         // No message takes longer than this.
  longest_wait: Duration,  // The outage has made no wait for a retry longer than this.
}

fn random_outage(edit rng: Rng) -> Outage {
  var names = List.filled_by(rng.between(3, 5), id => "n{id}")
  first_wait = [20ms, 100ms, 1s][rng.below(3)]
  delay = first_wait / [1, 2, 10][rng.below(3)]
  retries = rng.between(10, 60)
  calm_at = first_wait * retries * retries / 2
  var text = """
    nodes {names.join(" ")}
    retry {first_wait}
    at 0s delay {[delay / 4, delay][rng.below(2)]} {delay}
    at 0s split {names.join(" | ")}

    """
  for name in names {
    text.add("at {calm_at * rng.below(3) / 4} propose {name} zoo cab-0\n")
  }

  rng.shuffle(edit names)
  others = names.split_off(names.size / 2 + 1)
  longest_wait = first_wait * (retries + 1) * 2
  Outage { text, steady: names, others, calm_at, delay, longest_wait }
}

// Who is told to propose each cab. An outsider crashes at once, so the majority only hears of it.
type Source = one_node | any_node | outsider

// Offers one cab after another until `end`. Each stays for `stay` at the steady nodes, and then
// there's none for `gap`.
fn Outage.replace_cabs(
  self,
  source: Source,
  stay: Duration,
  gap: Duration,
  end: Duration,
  edit rng: Rng,
) -> Text {
  var text = "end {end}\n"
  for number in 0..(end - @calm_at) / (stay + gap) {
    at = @calm_at + (stay + gap) * number
    for name in @steady { text.add("at {at} withdraw {name} zoo cab-{number}\n") }
    proposer = match source {
      :one_node => @steady[0]
      :any_node => @steady[rng.below(@steady.size)]
      :outsider => @others[0]
    }

    text.add("at {at + gap} propose {proposer} zoo cab-{number + 1}\n")
    if source is :outsider {
      text.add("at {at + gap} crash {proposer}\nat {at + gap} restart {proposer}\n")
    }
  }

  text
}

fn Outage.play(self, lines: Str, seed: Int) -> RideState {
  run(parse(@text + lines), seed).rides["zoo"]
}

fn check_replacements(source: Source, seed: Int) {
  var rng = random.new(seed)
  outage = random_outage(edit rng)
  var calm = "at {outage.calm_at} heal\n"
  for index, name in outage.others {
    calm.add("at {outage.calm_at} withdraw {name} zoo cab-0\n")
    if (index > 0 or source is not :outsider) and rng.chance(0.5) {
      calm.add("at {outage.calm_at} crash {name}\n")
    }
  }

  // A ballot takes four messages, and an outsider's cab takes one more to reach the majority.
  ballot = outage.delay * (if source is :outsider { 5 } else { 4 }) + 1us
  stay = [ballot, ballot * 2, ballot + outage.longest_wait / 5][rng.below(3)]
  gap = [0s, stay, outage.longest_wait / 3, outage.longest_wait * 3][rng.below(4)]
  end = outage.calm_at + (outage.longest_wait + stay + gap) * 15
  lines = calm + outage.replace_cabs(source, stay, gap, end, edit rng)
  expect outage.play(lines, seed).confirmed_at() is not none
}

test "after any outage, a steady majority answers while it's told of one cab after another" {
  set_time_limit(120s)
  source = each(Source.one_node, Source.any_node)
  for seed in 0..300 { check_replacements(source, seed) }
}

test "after any outage, a steady majority answers while it only hears of one cab after another" {
  set_time_limit(120s)
  for seed in 0..300 { check_replacements(:outsider, seed) }
}

// A bare majority accepts red, and its proposer is cut off as it confirms it. Every other node
// withdraws it, so the steady nodes may have just one acceptance among them.
fn outage_after_confirmation(edit rng: Rng) -> Outage {
  var names = List.filled_by(rng.between(2, 6), id => "n{id}")
  majority = (names.size + 1) / 2 + 1
  retries = rng.between(10, 30)
  var text = "nodes first {names.join(" ")}\nat 0s delay 10ms\n"
  rng.shuffle(edit names)
  text.add("""
    at 0s split first {names[..majority - 1].join(" ")} | {names[majority - 1..].join(" ")}
    at 0s propose first zoo red
    at 45ms split first | {names.join(" | ")}
    at 45ms delay 25ms 100ms

    """)
  for name in names {
    text.add("at {[0s, 15ms, 35ms, 2s][rng.below(4)]} withdraw {name} zoo red\n")
    if rng.chance(0.3) { text.add("at 1s crash {name}\nat 1s restart {name}\n") }
  }

  rng.shuffle(edit names)
  others = names.split_off(majority) + ["first"]
  calm_at = 100ms * retries * retries / 2
  Outage { text, steady: names, others, calm_at, delay: 100ms, longest_wait: 200ms * (retries + 1) }
}

fn check_question(has_brief_cabs: Bool, seed: Int) {
  var rng = random.new(seed)
  outage = outage_after_confirmation(edit rng)
  asked = outage.steady[rng.below(outage.steady.size)]
  end = outage.calm_at + outage.longest_wait * 5
  var lines = """
    at {outage.calm_at} split {outage.steady.join(" ")} | {outage.others.join(" ")}
    at {[1.5s, outage.calm_at][rng.below(2)]} ask {asked} zoo

    """

  // None of these cabs stays for long enough to win.
  source = [Source.one_node, Source.any_node][rng.below(2)]
  brief_cabs = outage.replace_cabs(source, 45ms, [0s, 45ms][rng.below(2)], end, edit rng)
  lines.add(if has_brief_cabs { "{brief_cabs}at 1s propose first zoo cab-0" } else { "end {end}" })

  ride = outage.play(lines, seed)
  expect ride.confirmed_at() == 40ms
  expect ride.questions[0].answer is :given("red", _)
}

test "an ask in any steady majority gets a confirmed cab, though all have withdrawn it" {
  for seed in 0..300 { check_question(false, seed) }
}

test "an ask gets a confirmed cab even while withdrawals come faster than a ballot" {
  set_time_limit(120s)
  for seed in 0..300 { check_question(true, seed) }
}
