#!/bin/sh
# Runs the built program on a long run, a large array and many tasks. It exits with 0 only if the
# plan is accepted and the run doesn't fail.
set -eu

"$PROGRAM" run "$(dirname "$0")/../examples/turbine.json" --for 10m --workload varied > out
grep -qF '(12,000 whole cycles)' out

for workload in heavy varied; do
  "$PROGRAM" run "$(dirname "$0")/../examples/timed.json" --for 66s --workload $workload > out
  grep -qF '(1,000 whole cycles)' out
done

# The smallest chunks give the deepest index.
cat > array.json <<'END'
{
  "chunk_bytes": 16,
  "collector": { "mark_ns": 10, "sweep_ns": 2, "switch_ns": 1000, "longest_slot_us": 500 },
  "tasks": [{
    "name": "waveform", "period_us": 10000, "run_us": 5000,
    "allocates": { "bytes": 100000, "arrays": 4 }, "live": { "bytes": 100000000, "arrays": 1 }
  }]
}
END
"$PROGRAM" run array.json > out
grep -qF '(10 whole cycles)' out

# A cycle takes months, so the run ends after 10 million periods, of which 2 are the slow task's.
cat > rare.json <<'END'
{
  "chunk_bytes": 64,
  "collector": { "mark_ns": 400, "sweep_ns": 60, "switch_ns": 5000 },
  "tasks": [{
    "name": "pitch", "period_us": 1000, "run_us": 300,
    "allocates": { "bytes": 0, "arrays": 0 }, "live": { "bytes": 4096, "arrays": 4 }
  }, {
    "name": "log", "period_us": 3600000000, "run_us": 1000,
    "allocates": { "bytes": 100, "arrays": 1 }, "live": { "bytes": 4096, "arrays": 4 }
  }]
}
END
"$PROGRAM" run rare.json --heap 4000000 > out
grep -q '^Ran for  *9,999,998,000 us' out

{
  echo '{ "chunk_bytes": 64, "collector": { "mark_ns": 100, "sweep_ns": 10, "switch_ns": 1000 },'
  separator='"tasks": ['
  for number in $(seq 300); do
    period=$((10000 + number * 997))
    echo "$separator { \"name\": \"task $number\", \"period_us\": $period, \"run_us\": $((period / 600)),"
    echo '"allocates": { "bytes": 1000, "arrays": 4 }, "live": { "bytes": 20000, "arrays": 30 } }'
    separator=,
  done
  echo ']}'
} > tasks.json
"$PROGRAM" run tasks.json --workload steady > out
test "$(grep -c '^task ' out)" = 600

# The same tasks all have a short deadline, jitter and a lock.
sed 's/"run_us"/"deadline_us": 10000, "jitter_us": 500, "lock_us": 10, &/' tasks.json |
  sed 's/"run_us": [0-9]*/"run_us": 20/' > timed_tasks.json
"$PROGRAM" run timed_tasks.json > out
test "$(grep -c '^task ' out)" = 600

# The largest block, of the smallest chunks.
sed 's/"chunk_bytes": 64,/"chunk_bytes": 16, "block_bytes": 1073741824,/' \
  "$(dirname "$0")/../examples/turbine.json" > block.json
"$PROGRAM" run block.json --for 6m > out
grep -qF 'Heap    1,073,741,824 bytes (67,108,864 chunks)' out
grep -qF '(1 whole cycle)' out
