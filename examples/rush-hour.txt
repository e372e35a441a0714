# Rival proposers on a bad network. Which cabs win depends on the seed.
nodes north south east west depot

at 0s     delay 5ms 80ms
at 0s     loss 30%
at 0s     repeat 20%
at 0s     propose north airport cab-1
at 0s     propose south airport cab-2
at 0s     propose east airport cab-3
at 100ms  split north south | east west | depot
at 200ms  propose south stadium cab-4
at 200ms  propose west stadium cab-5
at 500ms  crash east
at 1s     split north south depot | east west
at 1s     ask west airport
at 1.2s   crash south
at 2s     restart east
at 3s     restart south
at 5s     heal
at 5s     loss 0%
