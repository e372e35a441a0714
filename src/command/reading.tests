// How the command reads a scenario's text, and which line it refuses.
import server/scenarios { CommandResult }
import ../main { refusal, run_tool }

with scenarios

const red_to_zoo = "ride  cab  confirmed at  known to\nzoo   red  0.040s        a b c\n"

test "a comment ends at a lone carriage return" {
  plain = "nodes a b c # three\rat 0s delay 10ms\rat 0s propose a zoo red\r"
  mixed = "nodes a b c\r\nat 0s delay 10ms\n\rat 0s propose a zoo red # first\rexpect zoo waiting\n"
  stdout = "{red_to_zoo}\nline 5: expect zoo waiting: failed\n"
  expect run_tool("", plain) == CommandResult { stdout: red_to_zoo }
  expect run_tool("", mixed) == CommandResult { exit_code: 4, stdout }
}

test "exits with 2 for a line separator, even in a comment" {
  input = "nodes a b c\nat 0s propose a zoo red # first\u{2028}expect zoo waiting\n"
  expect run_tool("", input)
    == refusal("line 2: U+2028 isn't allowed, since a line ends with LF, CRLF or CR")
}

test "exits with 2 for a pasted space outside a comment" {
  (input, place) = each(
    ("nodes a b\u{a0}c\nat 0s propose a zoo red\n", "line 1: U+00A0"),
    ("nodes a b c\u{3000}# three nodes\nat 0s propose a zoo red\n", "line 1: U+3000"),
    ("nodes a b c\nat 0s propose a zoo red\nat 1s propose b zoo\u{200b} blue\n", "line 3: U+200B"),
    ("\u{feff}\u{feff}nodes a b c\n", "line 1: U+FEFF"),
  )
  expect run_tool("", input)
    == refusal("{place} is only allowed in a comment, since it's invisible or looks like a space")
}

test "allows a byte order mark, joiners in names, and any space in a comment" {
  names = "a b\u{200c}b c\u{200d}c"
  input = """
    \u{feff}nodes {names} # three\u{a0}nodes\u{200b}
    at 0s\tdelay 10ms
    at 0s propose a zoo red

    """
  expect run_tool("", input) == CommandResult { stdout: red_to_zoo.replace("a b c", names) }
}

test "exits with 2 for the earliest event that's wrong, ahead of any expectation" {
  input = """
    nodes a b c
    expect pier waiting
    at 0s propose a zoo red
    at 2s ask a park
    at 1s withdraw a zoo blue
    """
  expect run_tool("", input) == refusal("line 5: blue isn't proposed for zoo")
}
