// These tests run the real main on a simulated machine. So do those in src/command/, which has a
// file for each other subject, and uses these helpers.
import server/scenarios { CommandResult, run_command }

with scenarios

pub const split = """
  nodes a b c
  at 0s delay 10ms
  at 0s propose a zoo red
  at 1s split a | b c
  at 1s propose b airport blue
  """

// Runs one command on a new machine, which has these files.
pub fn run_tool(arguments: Str, input: Str = "", files: [(Str, [u8])] = []) -> CommandResult {
  var outcome: CommandResult? = none
  scenarios.run(main, autostart: false, files: files, () => {
    outcome = run_command(arguments, input: input)
  })

  outcome else panic("the command didn't run")
}

pub fn refusal(message: Str) -> CommandResult {
  CommandResult { exit_code: 2, stderr: "rides: {message}\n" }
}

// The report

test "prints each ride's cab" {
  stdout = """
    ride     cab   confirmed at  known to
    zoo      red   0.040s        a b c
    airport  blue  1.040s        b c

    """
  expect run_tool("split", files: [("split", split)]) == CommandResult { stdout }
  expect run_tool("", split) == CommandResult { stdout }
  expect run_tool("", "\u{feff}" + split.replace("\n", "\r\n")) == CommandResult { stdout }
}

test "exits with 1 if a ride is still waiting" {
  stdout = """
    ride  cab  confirmed at   known to
    zoo   -    still waiting

    """
  expect run_tool("", "nodes a b\nat 0s crash b\nat 0s propose a zoo red")
    == CommandResult { exit_code: 1, stdout }
}

test "exits with 1 even if the other rides got their cabs" {
  stdout = """
    ride     cab   confirmed at   known to
    zoo      red   0.040s         a b c
    airport  blue  1.040s         b c
    pier     -     still waiting

    """
  expect run_tool("", "{split}\nat 2s propose a pier green")
    == CommandResult { exit_code: 1, stdout }
}

test "repeated messages don't make half of the nodes a majority" {
  input = """
    nodes a b c d
    retry 1h
    end 2.05s
    at 0s delay 10ms
    at 0s repeat 100%
    at 0s split a b | c d
    at 0s propose a zoo red
    at 1s heal
    at 2s propose d pier blue
    """
  stdout = """
    ride  cab   confirmed at   known to
    zoo   -     still waiting
    pier  blue  2.040s         d

    """
  expect run_tool("", input) == CommandResult { exit_code: 1, stdout }
}

test "a crash ends a question, and one that's asked after the restart is answered" {
  input = """
    nodes a b c
    at 0s delay 10ms
    at 0s split a b | c
    at 0s propose a zoo cab#12
    at 1s ask c zoo
    at 2s crash c
    at 3s restart c
    at 3s split a b c |
    at 4s ask c zoo
    at 5s crash b
    """
  stdout = """
    ride  cab     confirmed at  known to
    zoo   cab#12  0.040s        a b c

    asked c about zoo at 1.000s: no answer, since it crashed at 2.000s
    asked c about zoo at 4.000s: cab#12, at 4.020s

    """
  expect run_tool("", input) == CommandResult { stdout }
}

// Messages that reach a node during its ballot

test "a ballot goes on through other nodes' inquiries, in either step" {
  input = """
    nodes a b c
    at 0s delay 10ms
    at 0s propose a zoo red
    at 5ms ask b zoo
    at 25ms ask c zoo
    """
  stdout = """
    ride  cab  confirmed at  known to
    zoo   red  0.040s        a b c

    asked b about zoo at 0.005s: red, at 0.050s
    asked c about zoo at 0.025s: red, at 0.050s

    """
  expect run_tool("", input) == CommandResult { stdout }
}

test "a ballot goes on collecting promises after a refusal" {
  input = """
    nodes a b c
    at 0s delay 10ms
    at 0s split a c | b
    at 0s propose b zoo blue
    at 1ms heal
    at 2ms propose a zoo red
    """
  stdout = """
    ride  cab  confirmed at  known to
    zoo   red  0.042s        a b c

    """
  expect run_tool("", input) == CommandResult { stdout }
}

test "a ballot goes on collecting acceptances after a rival's prepare" {
  input = """
    nodes a b c
    at 0s delay 10ms
    at 0s propose a zoo red
    at 25ms propose c zoo blue
    """
  stdout = """
    ride  cab  confirmed at  known to
    zoo   red  0.040s        a b c

    """
  expect run_tool("", input) == CommandResult { stdout }
}

// The file and the options

test "the same seed repeats a run, and another varies it" {
  input = "nodes a b c\nat 0s loss 30%\nat 0s propose a zoo red\nat 0s propose b zoo blue"
  first = run_tool("--seed 7", input)
  expect run_tool("--seed 7", input) == first
  expect run_tool("--seed 8", input) != first
  expect run_tool("--trace", input) == run_tool("--trace --seed 1", input)
}

test "exits with 2 for a scenario that it can't use" {
  expect run_tool("binary", files: [("binary", [0xff])]) == refusal("the scenario isn't UTF-8")
  expect run_tool("missing") == refusal("\"missing\": no such file or folder")
  expect run_tool("", "nodes a\nat 1s crash b") == refusal("line 2: there's no node called b")
}

test "exits with 2 for an option that it can't use" {
  result = run_tool(each("split --seed x", "split --fast"), files: [("split", split)])
  expect result.exit_code == 2 and result.stdout == "" and result.stderr != ""
}
