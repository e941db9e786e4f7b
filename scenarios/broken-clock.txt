# The promise needs good clocks. This one is a single second beyond its error.
clock-error 1h
nodes shelter mirror
link shelter mirror
post shelter Biscuit
adopt shelter Biscuit
clock mirror +1h
wait 14d1h
clock mirror -1h1s
replay mirror Biscuit listings
