# Node a gets red accepted, and crashes before it finds out. Then c wants blue.
nodes a b c

at 0s    delay 10ms
at 0s    split a b | c
at 0s    propose a airport red
at 35ms  crash a
at 50ms  heal
at 50ms  propose c airport blue
at 60ms  propose b station green
at 2s    restart a
at 3s    ask a station
