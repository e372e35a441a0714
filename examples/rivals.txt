# Either cab may win, so the last expectation fails with some seeds.
nodes a b c
at 0s loss 30%
at 0s propose a zoo red
at 0s propose b zoo blue
expect zoo gets red blue
expect zoo gets blue
