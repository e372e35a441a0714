// These tests run the real main on a simulated machine.
import server/scenarios { CommandResult, run_command, write_file }

const split = """
  nodes a b c
  at 0s delay 10ms
  at 0s propose a zoo red
  at 1s split a | b c
  at 1s propose b airport blue
  """

fn with_tool(scene: fn()) {
  scenarios.run(main, autostart: false, files: [("split", split)], scene)
}

fn refusal(message: Str) -> CommandResult {
  CommandResult { exit_code: 2, stderr: "rides: {message}\n" }
}

test "prints each ride's cab" with scenarios {
  stdout = """
    ride     cab   confirmed at  known to
    zoo      red   0.040s        a b c
    airport  blue  1.040s        b c

    """
  with_tool(() => {
    expect run_command("split") == CommandResult { stdout }
    expect run_command("", input: split) == CommandResult { stdout }
    expect run_command("", input: "\u{feff}" + split.replace("\n", "\r\n"))
      == CommandResult { stdout }
  })
}

test "exits with 1 if a ride is still waiting" with scenarios {
  stdout = """
    ride  cab  confirmed at   known to
    zoo   -    still waiting

    """
  with_tool(() => {
    expect run_command("", input: "nodes a b\nat 0s crash b\nat 0s propose a zoo red")
      == CommandResult { exit_code: 1, stdout }
  })
}

test "the same seed repeats a run, and another varies it" with scenarios {
  input = "nodes a b c\nat 0s loss 30%\nat 0s propose a zoo red\nat 0s propose b zoo blue"
  with_tool(() => {
    first = run_command("--seed 7", input: input)
    expect run_command("--seed 7", input: input) == first
    expect run_command("--seed 8", input: input) != first
  })
}

test "exits with 2 for a scenario that it can't use" with scenarios {
  with_tool(() => {
    write_file("binary", [0xff])
    expect run_command("binary") == refusal("the scenario isn't UTF-8")
    expect run_command("missing") == refusal("\"missing\": no such file or folder")
    expect run_command("", input: "nodes a\nat 1s crash b")
      == refusal("line 2: there's no node called b")
  })
}
