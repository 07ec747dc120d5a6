# Helpers that the time_*.sh scripts share. It isn't a test itself.

pavilion_file="$(dirname "$0")/../examples/pavilion.txt"

# expect_within SECONDS EXIT_CODE JOB runs the job, and leaves what it prints in the file lists.
# The limit is on processor time, so that a busy machine doesn't count against it.
expect_within() {
  code=0
  (ulimit -t "$1" && exec "$PROGRAM" "$3" -o job.svg > lists) || code=$?
  if [ "$code" != "$2" ]; then
    echo "$3: expected exit code $2 within $1 s, but got $code: $(head -n 1 lists)"
    exit 1
  fi
}

# Expects some line of the lists to contain this text.
expect_listed() {
  grep -qF -- "$1" lists || { echo "expected '$1' in:"; cat lists; exit 1; }
}
