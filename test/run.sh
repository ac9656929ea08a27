#!/bin/sh
# Tries the built program, $PROGRAM, with a real socket, real commands and real signals.
set -eu

fail() { echo "$*"; cat log; exit 1; }

# Waits up to 20 seconds for a command to succeed.
eventually() {
  for _ in $(seq 400); do
    if "$@"; then return; fi
    sleep 0.05
  done
  fail "gave up waiting for: $*"
}

start_daemon() {
  : > ready
  "$PROGRAM" serve --socket purge.sock --customers customers.json --run ./evict "$@" > ready 2>> log &
  daemon=$!
  eventually grep -q listening ready
}

trap 'kill "$daemon" 2> /dev/null || true' EXIT

cat > customers.json <<END
[{"name": "acme", "root": "/acme/", "users": [$(id -u)], "widen_at": 3},
 {"name": "bolt", "root": "/bolt/", "users": [$(($(id -u) + 1))]}]
END

start_daemon
[ "$(stat -c %a purge.sock)" = 666 ] || fail "other users can't reach the socket"
kill -TERM "$daemon"
wait "$daemon" || fail "the daemon didn't stop cleanly"
