#!/bin/sh
# Draws jobs whose crates hold up to 100 of each part, and holds each to README.md's 15 seconds.
set -eu
. "$(dirname "$0")/timing.sh"

# Each model is its in socket, its out sockets and, if it's passive, a p. Kinds go by one letter.
draw_job() {
  awk -v seed="$1" -v wishes="$2" -v adapters="$3" -v cables="$4" '
    function below(n) { seed = (seed * 16807) % 2147483647; return seed % n }
    BEGIN {
      kinds = split("H:15 R:70 S:100 V:30 D:5", kind, " ")
      lengths = split("0.5 1 1.5 2 3 5 7.5 10 15 20 25 30 50", listed, " ")
      models = split("H:HH H:HHHH H:H H:R R:H H:S S:H H:V V:VV S:SS H:H:p R:R:p S:S:p H:D:p D:H:p", model, " ")
      print "slack: " below(3) / 4 " m"
      for (k = 1; k <= kinds; k++) {
        split(kind[k], part, ":")
        printf "cable %s/x: picture, %s m\nstock %s/x: %d x 4 m", part[1], part[2], part[1], cables
        for (l = 1; l <= lengths; l++) if (below(4)) printf ", %d x %s m", cables, listed[l]
        print ""
      }
      for (m = 1; m <= models; m++) {
        split(model[m], part, ":")
        print "adapter A" m ": " adapters (part[3] ? ", passive" : "") "\nin: " part[1] "/x"
        for (o = 1; o <= length(part[2]); o++) print "out " o ": " substr(part[2], o, 1) "/x"
      }
      places = 2 + below(29)
      for (p = 1; p < places; p++) print "distance " below(p) " -- " p ": " 1 + below(30) " m"
      sources = 1 + int(wishes / 6)
      for (s = 0; s < sources; s++) print "device Player " s ": " below(places) "\nout: H/x"
      for (w = 0; w < wishes; w++) {
        print "device Screen " w ": " below(places) "\nin: " substr("HHHVD", 1 + below(5), 1) "/x"
        print "wish Player " below(sources) " -> Screen " w ": picture"
      }
    }'
}

# These crates are plainly enough.
for shape in '11 2 100 100' '12 9 100 20' '13 20 50 50' '14 50 100 100'; do
  draw_job $shape > "job $shape"
  expect_within 15 0 "job $shape"
done

# These run out of cables or of adapters, and are too rich to search in full.
for shape in '15 40 100 1' '16 100 12 100'; do
  draw_job $shape > "job $shape"
  expect_within 15 1 "job $shape"
  expect_listed "The search didn't try every arrangement"
done
