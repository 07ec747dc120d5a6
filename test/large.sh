#!/bin/sh
# Runs a job far larger than a pavilion's through the built program, and audits what it prints.
set -eu

# 142 eight-way splitters have 995 free sockets between them, so five screens must go without.
awk 'BEGIN {
  print "cable HDMI/digital: picture, 10 m"
  print "device Player: Bay 0\nout: HDMI/digital"
  print "adapter Splitter: 142\nin: HDMI/digital\nout 1, 2, 3, 4, 5, 6, 7, 8: HDMI/digital"
  for (bay = 1; bay < 20; bay++) print "distance Bay " bay - 1 " -- Bay " bay ": 1 m"
  for (screen = 0; screen < 1000; screen++) {
    print "device Screen " screen ": Bay " screen % 20 "\nin: HDMI/digital"
    print "wish Player -> Screen " screen ": picture"
  }
}' > job

expect_same() {
  [ "$2" = "$3" ] || { echo "$1: expected '$2', but got '$3'"; exit 1; }
}

code=0
"$PROGRAM" job -o job.svg > lists || code=$?
expect_same 'exit code' 1 "$code"
expect_same summary \
  'Signal hookup: 995 of 1,000 wishes connected, with 1,137 cables and 142 adapters' \
  "$(head -n 1 lists)"
expect_same shortfalls 5 "$(grep -c 'the hookup that was found is short of 1 × Splitter' lists)"
expect_same warnings 1 "$(grep -c "The search didn't try every arrangement" lists)"

grep 'HDMI/digital' lists > cables
expect_same 'cables listed' 1137 "$(grep -c . cables)"
expect_same 'cables drawn' 1137 "$(grep -c '>HDMI/digital</text>' job.svg)"
expect_same 'cables over the limit' '' "$(awk '$3 != "patch" && $3 + 0 > 10' cables)"
expect_same 'sockets with two plugs' '' \
  "$(grep -oE '(Player|Splitter|Screen)[^]]*]' cables | sort | uniq -d)"
expect_same 'splitters cabled' 142 "$(grep -oE 'Splitter #[0-9]+' cables | sort -u | grep -c .)"
