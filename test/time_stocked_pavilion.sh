#!/bin/sh
# With plenty of cables in four lengths of each kind, the example has 15 seconds for eight wishes.
set -eu
. "$(dirname "$0")/timing.sh"

cat "$pavilion_file" - > job <<'END'
stock HDMI/digital: 20 × 1 m, 20 × 2 m, 20 × 5 m, 20 × 10 m
stock RJ45/HDBaseT: 20 × 5 m, 20 × 20 m, 20 × 40 m, 20 × 70 m
stock VGA/analog: 20 × 2 m, 20 × 5 m, 20 × 10 m, 20 × 15 m
stock RCA/line: 20 × 0.5 m, 20 × 1 m, 20 × 3 m, 20 × 5 m
stock XLR/balanced: 20 × 1 m, 20 × 10 m, 20 × 30 m, 20 × 80 m
END

expect_within 15 1 job
grep -q '^Tidal Rooms: 8 of 9 wishes connected, with 18 cables' lists || { cat lists; exit 1; }
[ "$(grep -c ', take ' lists)" = 18 ] || { cat lists; exit 1; }
