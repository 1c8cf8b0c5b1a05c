#!/bin/sh
# Default runs that have to be cut short. Each takes seconds, and would otherwise take minutes.
set -eu

# Takes the name of a report, and then the arguments of a run that should soon print just that.
check_run() {
  expected="$(dirname "$0")/reports/$1"
  shift
  timeout 60 "$PROGRAM" run "$@" > out || { echo "run $*: exit code $?"; exit 1; }
  diff "$expected" out
}

# Twenty loops of about 1 ms, which allocate nothing.
{
  echo '{ "chunk_bytes": 64, "collector": { "mark_ns": 400, "sweep_ns": 60, "switch_ns": 5000 },'
  separator='"tasks": ['
  for number in $(seq 0 19); do
    echo "$separator { \"name\": \"loop $number\", \"period_us\": $((1000 + 7 * number)), \"run_us\": 20,"
    echo '"allocates": { "bytes": 0, "arrays": 0 }, "live": { "bytes": 4096, "arrays": 4 } }'
    separator=,
  done
  echo ']}'
} > loops.json

check_run loops_run.txt loops.json
check_run loops_run.txt loops.json --for 532485876us

# The turbine, with a task that runs once a day.
daily='{ "name": "daily", "period_us": 86400000000, "run_us": 1000,'
daily="$daily"' "allocates": { "bytes": 100, "arrays": 1 }, "live": { "bytes": 0, "arrays": 0 } },'
sed "s/\"tasks\": \[/& $daily/" "$(dirname "$0")/../examples/turbine.json" > daily.json

check_run daily_run.txt daily.json
check_run daily_run.txt daily.json --for 500s
