// Reads each line of a scenario by itself, from its characters to its meaning.
part of scenario

type Draft {
  nodes: Set<Text> = Set(),
  events: List<Event> = [],
  first_wait: Duration? = none,
  end: Duration? = none,
  expectations: List<Expectation> = [],
}

const nodes_come_first = "a scenario begins with its nodes, as in: nodes a b c"
const line_usage = "expected one of: at TIME EVENT, retry TIME, end TIME, expect RIDE CONDITION"

// LF, CRLF and a lone CR each end one line. `lines` also drops a byte order mark at the start.
fn split_lines(source: Str) -> List<Str> {
  source.lines().flat_map(line => line.split('\r').list())
}

// Refuses a character that could make the line mean something other than it seems to.
fn read_words(line: Str) -> List<Str> {
  for char in line.chars {
    if char is '\u{85}' | '\u{2028}' | '\u{2029}' {
      fail Mistake {
        reason: "{code_of(char)} isn't allowed, since a line ends with LF, CRLF or CR",
      }
    }
  }

  words = words_before_comment(line)
  for word in words {
    for char in word.chars { check_word_char(char) }
  }

  words
}

// The joiners U+200C and U+200D are invisible too, but Persian and emoji need them.
fn check_word_char(char: Char) {
  if char.is_unsafe_to_print() { fail Mistake { reason: "the line has a control character" } }
  if char.is_space() or char is '\u{ad}' | '\u{200b}' | '\u{2060}' | '\u{feff}' {
    why = "it's invisible or looks like a space"
    fail Mistake { reason: "{code_of(char)} is only allowed in a comment, since {why}" }
  }
}

fn code_of(char: Char) -> Text { "U+{Int(char).hex(4).upper_ascii()}" }

// Only a # that begins a word begins a comment, so that a name such as cab#12 stays whole.
fn words_before_comment(line: Str) -> List<Str> {
  var words = line.words().list()
  if words.find_where(word => word.starts_with("#")) is some(index) { words.truncate(index) }
  words
}

fn Draft.read_line(edit self, words: [Str], line_number: Int) {
  match words {
    [] => {}
    ["nodes", _, ..] if @nodes.is_empty() => for name in words[1..] { @add_node(name) }
    _ if @nodes.is_empty() => fail Mistake { reason: nodes_come_first }
    ["retry", wait] if @first_wait is none => @first_wait = read_wait(wait)
    ["end", at] if @end is none => @end = read_time(at)
    ["nodes", ..] | ["retry", _] | ["end", _] => fail Mistake { reason: "{words[0]} is set twice" }
    ["at", at, _, ..] => {
      text = words[2..].join(" ")
      @events.push(Event { at: read_time(at), action: @read_action(words[2..]), line_number, text })
    }
    ["expect", ..] => {
      condition = @read_condition(words)
      text = words.join(" ")
      @expectations.push(Expectation { ride: words[1], condition, line_number, text })
    }
    else => fail Mistake { reason: line_usage }
  }
}

fn Draft.add_node(edit self, name: Str) {
  if name.has('|') { fail Mistake { reason: "a node's name can't contain |" } }
  if not @nodes.add(name) { fail Mistake { reason: "{name} is named twice" } }
}

fn Draft.read_action(self, words: [Str]) -> Action {
  match words {
    ["propose", node, ride, cab] => :propose(@read_node(node), ride, cab)
    ["withdraw", node, ride, cab] => :withdraw(@read_node(node), ride, cab)
    ["ask", node, ride] => :ask(@read_node(node), ride)
    ["crash", node] => :crash(@read_node(node))
    ["restart", node] => :restart(@read_node(node))
    ["split", ..] if words.any(word => word.has('|')) =>
      :network(:split(@read_sides(words[1..].join(" "))))
    ["heal"] => :network(:heal)
    ["loss", percent] => :network(:loss(read_chance(percent)))
    ["repeat", percent] => :network(:repeat(read_chance(percent)))
    ["delay", exact] => :network(:delay(read_delay(exact, exact)))
    ["delay", shortest, longest] => :network(:delay(read_delay(shortest, longest)))
    else => fail Mistake { reason: "expected {usage(words[0])}" }
  }
}

table usage(verb: Str) -> Str {
  "propose"  => "propose NODE RIDE CAB"
  "withdraw" => "withdraw NODE RIDE CAB"
  "ask"      => "ask NODE RIDE"
  "crash"    => "crash NODE"
  "restart"  => "restart NODE"
  "split"    => "split NODES | NODES"
  "heal"     => "nothing after heal"
  "loss"     => "loss PERCENT"
  "repeat"   => "repeat PERCENT"
  "delay"    => "delay TIME, or delay SHORTEST LONGEST"
  else       => "propose, withdraw, ask, crash, restart, split, heal, loss, repeat or delay"
}

const expectation_usage = "expected expect RIDE, and then one of: gets CAB..., within TIME, "
  + "known to NODE by TIME, waiting at TIME, waiting"

fn Draft.read_condition(self, words: [Str]) -> Condition {
  match words {
    ["expect", _, "gets", _, ..] => :gets(words[3..].map(cab => "{cab}"))
    ["expect", _, "within", wait] => :within(read_time(wait))
    ["expect", _, "known", "to", node, "by", at] => :known_to(@read_node(node), read_time(at))
    ["expect", _, "waiting", "at", at] => :waiting_at(read_time(at))
    ["expect", _, "waiting"] => :waiting
    else => fail Mistake { reason: expectation_usage }
  }
}

fn Draft.read_node(self, name: Str) -> NodeId {
  @nodes.position(name) else fail Mistake { reason: "there's no node called {name}" }
}

// Reads a split such as "a b | c", and returns each node's side.
fn Draft.read_sides(self, text: Str) -> List<Int> {
  var sides = Map<NodeId, Int>()
  for side, names in text.split('|').list() {
    for name in names.words() {
      if sides.put(@read_node(name), side) is not none {
        fail Mistake { reason: "{name} is named twice" }
      }
    }
  }

  @nodes.map(name => {
    sides.get(@read_node(name)) else fail Mistake { reason: "{name} is on no side of the split" }
  })
}

fn read_time(word: Str) -> Duration {
  if time.parse_duration(word) is some(duration) and duration >= 0s { return duration }
  fail Mistake { reason: "expected a time such as 250ms or 2s, but found {word}" }
}

fn read_wait(word: Str) -> Duration {
  wait = read_time(word)
  if wait == 0s {
    fail Mistake { reason: "the wait before a retry can't be zero" }
  }

  wait
}

fn read_delay(first: Str, second: Str) -> Delay {
  (shortest, longest) = (read_time(first), read_time(second))
  if shortest > longest { fail Mistake { reason: "the shortest delay comes first" } }
  Delay { shortest, longest }
}

fn read_chance(word: Str) -> Chance {
  if word.strip_suffix("%")?.to_float() is some(percent) and 0.0 <= percent <= 100.0 {
    return percent / 100.0
  }

  fail Mistake { reason: "expected 0% to 100%, but found {word}" }
}
