#!/bin/sh
# Takes several minutes. Run it from the package's top.
set -eu

stet build slow/whole_lap.stet -o tmp/whole_lap
tmp/whole_lap idle >tmp/idle_lap &
busy=$(tmp/whole_lap)
wait $!

# Each damage costs the two records on their way. The three flipped frames are at ticks that were
# accepted, so they cost only their own. The fourth costs its own, and those of the row's first two.
test "$busy" = 10

# The idle link accepted those ticks too.
test "$(cat tmp/idle_lap)" = 10
