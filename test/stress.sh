#!/bin/sh
# Races real threads through the built lock. The program's referee ends it at any broken rule.
set -eu

# Takes the numbers of sockets, clusters and cores, the turns for each thread, and the lock's flags.
stress() {
  cat > machine.json <<END
{
  "machine": [
    { "name": "socket", "count": $1, "transfer_ns": 1 },
    { "name": "cluster", "count": $2, "transfer_ns": 1 },
    { "name": "core", "count": $3, "transfer_ns": 1 }
  ],
  "workload": { "turns": 1, "hold_ns": 1, "think_ns": 1, "data": [] }
}
END
  total=$(($1 * $2 * $3 * $4))
  turns=$4
  shift 4
  timeout 300 "$PROGRAM" stress machine.json --turns "$turns" "$@" > out
  tr -d , < out | grep -qx "turns  *$total" || { echo "expected $total turns:"; cat out; exit 1; }
  grep -q '^timeouts  *[1-9]' out || { echo "no waiter timed out:"; cat out; exit 1; }
  tail -n 1 out | grep -q '^No two threads' || { echo "unexpected verdict:"; cat out; exit 1; }
  cat out >> all
}

stress 2 1 2 20000 --limits 2,2
stress 2 2 2 10000 --limits 3,2 --active 1 --rotate 2
stress 2 2 2 10000 --active 2
stress 4 8 8 100 --limits 16,4 --active 2

# A close call takes two threads that run at the same instant.
[ "$(nproc)" -gt 1 ] || exit 0
grep -q '^close calls  *[1-9]' all || { echo "no timeout raced with a handoff:"; cat all; exit 1; }
