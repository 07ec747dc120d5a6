#!/bin/sh
# Tests the output and exit codes of the built program, $PROGRAM. It runs in an empty folder.
set -eu

# Runs a command, saves what it prints in the files out and err, and checks its exit code.
expect_exit() {
  expected_code=$1
  shift
  code=0
  "$@" > out 2> err || code=$?
  if [ "$code" != "$expected_code" ]; then
    echo "$*: expected exit code $expected_code, but got $code: $(cat err)"
    exit 1
  fi
}

expect_text() {
  grep -qF -- "$2" "$1" || { echo "expected '$2' in $1, but got: $(cat "$1")"; exit 1; }
}

cat > job <<'END'
cable HDMI/digital: picture+sound, 10 m
distance Booth -- Hall: 8 m
device Player: Booth
  out: HDMI/digital
device Screen: Hall
  in: HDMI/digital
wish Player -> Screen: picture
END
expect_exit 0 "$PROGRAM" job -o job.svg
expect_text job.svg '>8 m</text>'
expect_text out '1  HDMI/digital  8 m  Player [HDMI]  -> Screen [HDMI]'

sed 's/8 m/18 m/' job > far
expect_exit 1 "$PROGRAM" far
expect_text out '</svg>'
expect_text err "it's 18 m away, and the longest chain reaches 10 m"

expect_exit 2 "$PROGRAM" missing
expect_text err 'no such file or folder'

expect_exit 0 "$PROGRAM" --help
expect_text out usage

# However the job comes in, and whatever its file is called after -o, it's still there afterward.
cp job original
ln job hard
ln -s job soft
for out in job ./job "$PWD/job" hard soft; do
  for feed in '"$0" job' '"$0" soft' '"$0" /dev/stdin < job' '"$0" - < job' 'cat job | "$0" -'; do
    expect_exit 2 sh -c "$feed -o \"\$1\"" "$PROGRAM" "$out"
    expect_text err 'the drawing would overwrite the job'
    cmp original "$out"
  done
done

# Any other file is replaced, even one that's just as long as the job.
expect_exit 0 "$PROGRAM" job -o job.svg
sed 's/8 m/9 m/' job > other
expect_exit 0 "$PROGRAM" - -o other < job
cmp job.svg other

# It's a failure to lose either the drawing or the lists, whichever stream it was going to.
for lost in '> /dev/full' '2> /dev/full' '-o job.svg > /dev/full'; do
  expect_exit 3 sh -c "\"\$0\" job $lost" "$PROGRAM"
done
