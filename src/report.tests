import ./simulator { run }
import ./scenario { parse }

test "a question is answered once its node knows, unless the node crashes first" {
  scenario = parse("""
    nodes a b c
    at 0s delay 10ms
    at 0s split a b | c
    at 0s ask b zoo
    at 1s propose a zoo red
    at 2s ask a zoo
    at 2s ask c zoo
    at 3s crash c
    at 4s restart c
    at 4s heal
    at 5s ask c zoo
    at 6s split a b | c
    at 6s propose a pier blue
    at 7s ask c pier
    """)
  expect summary(run(scenario, 1)) == """
    ride  cab   confirmed at  known to
    zoo   red   1.040s        a b c
    pier  blue  6.040s        a b

    asked b about zoo at 0.000s: red, at 1.050s
    asked a about zoo at 2.000s: red, at 2.000s
    asked c about zoo at 2.000s: no answer, since it crashed at 3.000s
    asked c about zoo at 5.000s: red, at 5.020s
    asked c about pier at 7.000s: no answer

    """
}

test "a node that's down at the end is still listed as knowing the cab" {
  scenario = parse("nodes a b c\nat 0s delay 10ms\nat 0s propose a zoo red\nat 1s crash b")
  expect summary(run(scenario, 1)).ends_with("zoo   red  0.040s        a b c\n")
}
