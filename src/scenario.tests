// Unicode's white space past ASCII, but for its line endings, and then four invisible characters.
const blank_codes =
  "00A0 1680 2000 2001 2002 2003 2004 2005 2006 2007 2008 2009 200A 202F 205F 3000 "
    + "00AD 200B 2060 FEFF"

table Ending | text: Str {
  lf         | "\n"
  crlf       | "\r\n"
  cr         | "\r"
}

table SampleLine | text: Str {
  blank          | ""
  comment        | "# at 1s heal"
  event          | "at 0s propose a zoo red"
  remarked       | "at 1s propose b zoo blue # late"
  expectation    | "expect zoo waiting"
}

fn problem(source: Str) -> Text {
  _ = parse(source) catch invalid { return "{invalid.line_number}: {invalid.reason}" }
  "no problem"
}

fn line_problem(line: Str) -> Text { problem("nodes a b c\n{line}").trim_prefix("2: ") }

fn withdrawal_problem(lines: Str) -> Text {
  problem("nodes a b c\n{lines}\nat 2s propose a zoo red\nat 2s propose b pier blue\nend 5s")
}

// The default end is an hour after the last event, at 3601s.
fn expectation_problem(lines: Str) -> Text {
  problem("nodes a b c\n{lines}\nat 0s propose a zoo red\nat 1s propose b pier blue")
}

fn char_of(code: Str) -> Char {
  Char.of(u32(code.parse_digits(16) else panic("not hex"))) else panic("not a character")
}

// Nodes, settings and events

test "reads every kind of line" {
  scenario = parse("""
    # A comment
    nodes a b c
    retry 1s
    end 2m

    at 0s delay 1ms 2ms
    at 0s delay 3ms
    at 0s loss 12.5%
    at 0s repeat 100%  # Another
    at 1s propose b airport red
    at 2s split a c|b
    at 3s heal
    at 4s crash c
    at 5s restart c
    at 6s ask c airport
    at 7s withdraw a airport red
    """)
  expect scenario.nodes == ["a", "b", "c"]
  expect scenario.first_wait == 1s and scenario.end == 2m
  expect scenario.events.map(event => event.action) == [
    :network(:delay(Delay { shortest: 1ms, longest: 2ms })),
    :network(:delay(Delay { shortest: 3ms, longest: 3ms })),
    :network(:loss(0.125)),
    :network(:repeat(1.0)),
    :propose(1, "airport", "red"),
    :network(:split([0, 1, 0])),
    :network(:heal),
    :crash(2),
    :restart(2),
    :ask(2, "airport"),
    :withdraw(0, "airport", "red"),
  ]
}

test "events are put in order of time, and ties stay as they were written" {
  scenario = parse("nodes a\nat 2s crash a\nat 2s restart a\nat 1s heal")
  expect scenario.events.map(event => event.text) == ["heal", "crash a", "restart a"]
  expect scenario.end == 2s + 1h and scenario.first_wait == 100ms
}

test problem {
  ""                                        => "1: {nodes_come_first}"
  "\nat 0s heal"                            => "2: {nodes_come_first}"
  "nodes"                                   => "1: {nodes_come_first}"
  "nodes a a"                               => "1: a is named twice"
  "nodes a|b"                               => "1: a node's name can't contain |"
  "nodes a\u{1b}"                           => "1: the line has a control character"
  "nodes a\nnodes b"                        => "2: nodes is set twice"
  "nodes a\nretry 1s\nretry 2s"             => "3: retry is set twice"
  "nodes a\nend 1s\nend 2s"                 => "3: end is set twice"
  "nodes a\nend 1s\nat 1s heal"             => "3: the run ends at 1s"
  "nodes a\nat 2s propose a zoo red\nat 1s crash a" => "2: a is down at 2s"
  "nodes a\nat 1s crash a\nat 2s ask a zoo" => "3: a is down at 2s"
  "nodes a\nat 1s crash a\nat 2s crash a"   => "3: a is down at 2s"
}

test line_problem {
  "heal"                  => "expected one of: at TIME EVENT, retry TIME, end TIME, expect RIDE CONDITION"
  "at 1s cancel a zoo"    => "expected propose, withdraw, ask, crash, restart, split, heal, loss, repeat or delay"
  "retry 0s"              => "the wait before a retry can't be zero"
  "at -1s heal"           => "expected a time such as 250ms or 2s, but found -1s"
  "at 5 heal"             => "expected a time such as 250ms or 2s, but found 5"
  "at 1s propose a zoo"   => "expected propose NODE RIDE CAB"
  "at 1s ask a zoo"       => "no cab is proposed for zoo"
  "at 1s crash d"         => "there's no node called d"
  "at 1s restart a"       => "a isn't down at 1s"
  "at 1s split a b c"     => "expected split NODES | NODES"
  "at 1s split a | b"     => "c is on no side of the split"
  "at 1s split a b | b c" => "b is named twice"
  "at 1s heal a"          => "expected nothing after heal"
  "at 1s loss -1%"        => "expected 0% to 100%, but found -1%"
  "at 1s loss 101%"       => "expected 0% to 100%, but found 101%"
  "at 1s loss nan%"       => "expected 0% to 100%, but found nan%"
  "at 1s repeat 0.5"      => "expected 0% to 100%, but found 0.5"
  "at 1s delay 2s 1s"     => "the shortest delay comes first"
}

test withdrawal_problem {
  "at 1s withdraw c zoo red"                           => "no problem"
  "at 3s withdraw a zoo red\nat 3s withdraw a zoo red" => "no problem"
  "at 1s withdraw a zoo"                               => "2: expected withdraw NODE RIDE CAB"
  "at 1s withdraw a zoo red blue"                      => "2: expected withdraw NODE RIDE CAB"
  "at 1s withdraw d zoo red"                           => "2: there's no node called d"
  "at 1s withdraw a zoo blue"                          => "2: blue isn't proposed for zoo"
  "at 1s withdraw a park red"                          => "2: red isn't proposed for park"
  "at 1s withdraw c zoo red\nat 0s crash c"            => "2: c is down at 1s"
  "at 5s withdraw a zoo red"                           => "2: the run ends at 5s"
}

// The default end

test "the default end allows for the default delay, as it does for one that's written" {
  start = "nodes a b c\nretry 1us\n"
  expect parse(start).end == parse("{start}at 0s delay 5ms 20ms").end
  expect parse(start).end > 1h
}

test "the default end doesn't overflow for the longest times" {
  names = List.filled_by(100, id => "n{id}").join(" ")
  scenario = parse("nodes {names}\nretry {each("1us", "36000y")}\nat 36000y delay 36000y")
  expect scenario.end > scenario.events[0].at
}

// Expectations

test "reads every kind of expectation, in the order written and wherever it comes" {
  scenario = parse("""
    nodes a b c
    expect zoo gets blue red
    at 1s propose a zoo red
    expect\tzoo   within  0.25s  # A comment
    expect zoo known to c by 2s
    at 0s propose b zoo blue
    expect zoo waiting at 1ms
    expect zoo waiting
    """)
  expect scenario.expectations.map(each => (each.line_number, each.ride, each.condition)) == [
    (2, "zoo", :gets(["blue", "red"])),
    (4, "zoo", :within(250ms)),
    (5, "zoo", :known_to(2, 2s)),
    (7, "zoo", :waiting_at(1ms)),
    (8, "zoo", :waiting),
  ]
  expect scenario.expectations[1].text == "expect zoo within 0.25s"
}

test "a name in an expectation may be one of the format's own words" {
  name = each("expect", "gets", "within", "known", "to", "by", "waiting", "at")
  scenario = parse("""
    nodes {name}
    at 0s propose {name} {name} {name}
    expect {name} gets {name}
    expect {name} known to {name} by 1s
    expect {name} waiting
    """)
  expect scenario.expectations.map(expectation => expectation.condition)
    == [:gets([name]), :known_to(0, 1s), :waiting]
}

test expectation_problem {
  "expect zoo gets red red"                    => "no problem"
  "expect zoo gets red blue"                   => "2: blue isn't proposed for zoo"
  "expect zoo gets Red"                        => "2: Red isn't proposed for zoo"
  "expect park waiting"                        => "2: no cab is proposed for park"
  "expect zoo waiting\nexpect Zoo gets red"    => "3: no cab is proposed for Zoo"
  "expect zoo known to d by 1s"                => "2: there's no node called d"
  "expect zoo within -1s"                      => "2: expected a time such as 250ms or 2s, but found -1s"
  "expect zoo within 2h"                       => "no problem"
  "expect zoo waiting at 3600.999999s"         => "no problem"
  "expect zoo waiting at 3601s"                => "2: the run ends at 3601s"
  "expect zoo known to a by 2h"                => "2: the run ends at 3601s"
  "expect zoo waiting at 2h\nend 3h"           => "no problem"
  "expect zoo waiting at 5s\nend 5s"           => "2: the run ends at 5s"
  "end 5s\nexpect zoo known to a by 5s"        => "3: the run ends at 5s"
  "end 5s\nexpect zoo known to a by 4999999us" => "no problem"
}

test "an expectation of any other form is refused" {
  rest = each(
    "",
    "zoo",
    "zoo gets",
    "zoo gets # red",
    "zoo got red",
    "gets red",
    "zoo within",
    "zoo within 1s 2s",
    "zoo known to a",
    "zoo known to a at 1s",
    "zoo known by a by 1s",
    "zoo known to a b by 1s",
    "zoo known to a by 1s 2s",
    "zoo waiting at",
    "zoo waiting 1s",
    "zoo waiting by 1s",
    "zoo waiting at 1s 2s",
  )
  expect expectation_problem("expect {rest}") == "2: {expectation_usage}"
}

expect problem("expect zoo waiting\nnodes a\nat 0s propose a zoo red") == "1: {nodes_come_first}"

// Names and their characters

test "a # inside a name doesn't start a comment" {
  scenario = parse("nodes a\nat 0s propose a zoo cab#12  # The blue one")
  expect scenario.events[0].action == :propose(0, "zoo", "cab#12")
}

test "every name is read just as it's written, with or without a comment after it" {
  mark = each(List.filled_by(94, index => "{Char(u8('!' + index))}") + ["é", "№", "🚕"])
  name = each("x{mark}y", "x{mark}", "{mark}y")
  comment = each("", " #", "\t#note", " # at 2s crash {name}")
  if name.starts_with("#") { return }  // That's a comment, and not a name.

  node = name.replace("|", "/")  // Only a node's name can't contain |.
  scenario = parse("""
    nodes a {node}{comment}
    at 0s propose {node} {name} {name}{comment}
    at 0s ask {node} {name}{comment}
    at 0s split a | {node}{comment}
    at 0s crash {node}{comment}
    at 0s restart {node}{comment}
    """)
  expect scenario.nodes == ["a", node]
  expect scenario.events.map(event => event.action)
    == [:propose(1, name, name), :ask(1, name), :network(:split([0, 1])), :crash(1), :restart(1)]
}

test "a character that looks blank is refused anywhere but in a comment" {
  code = each(blank_codes.words().list())
  line = "at 0s propose a zoo cab#1 # note"
  for at in 0..=line.size {
    found = problem("nodes a\n{line[..at]}{char_of(code)}{line[at..]}")
    is_in_comment = line[..at].contains(" #")
    expect if is_in_comment { found == "no problem" } else { found.starts_with("2: U+{code} ") }
  }
}

test "any other character past ASCII may be in a name, unless it's a control character" {
  blanks = blank_codes.words().map(code => char_of(code))
  for code in 0x80..0x20000 {
    char = Char.of(u32(code)) else continue
    is_refused = blanks.has(char) or char.is_unsafe_to_print()
    expect (problem("nodes a{char}b") != "no problem") == is_refused
  }
}

// Line endings

test "a scenario means the same with any line endings" (lines: List<(SampleLine, Ending)>) {
  var plain = "nodes a b\nat 0s propose a zoo red\n"
  var mixed = copy plain
  for (line, ending) in lines {
    plain.add("{line.text}\n")

    // A CR and then an LF would be one ending, and not two.
    if mixed.ends_with("\r") and line is :blank and ending is :lf { mixed.add(" ") }
    mixed.add("{line.text}{ending.text}")
  }

  expect parse(mixed) == parse(plain)
  expect problem("{mixed}oops") == "{lines.size + 3}: {line_usage}"
}

test "any other line ending is refused, wherever it is" {
  (ending, code) = each(("\u{85}", "U+0085"), ("\u{2028}", "U+2028"), ("\u{2029}", "U+2029"))
  line = "at 0s heal # note"
  at = each(0..=line.size)
  expect problem("nodes a\n{line[..at]}{ending}{line[at..]}").starts_with("2: {code} ")
}
