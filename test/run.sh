#!/bin/sh
# Tries the built program, $PROGRAM, with a real socket, real commands and real signals.
set -eu

fail() { echo "$*"; cat log; exit 1; }

# Waits up to 20 seconds for a command to succeed.
eventually() {
  for _ in $(seq 400); do
    if "$@"; then return; fi
    sleep 0.05
  done
  fail "gave up waiting for: $*"
}

start_daemon() {
  : > ready
  "$PROGRAM" serve --socket purge.sock --customers customers.json --run ./evict "$@" > ready 2>> log &
  daemon=$!
  eventually grep -q listening ready
}

trap 'kill "$daemon" 2> /dev/null || true' EXIT

cat > customers.json <<END
[{"name": "acme", "root": "/acme/", "users": [$(id -u)], "widen_at": 3},
 {"name": "bolt", "root": "/bolt/", "users": [$(($(id -u) + 1))]}]
END

# The command notes its run and its path. While the file `hold` exists, it doesn't finish.
cat > evict <<'END'
#!/bin/sh
echo $$ > pid
printf '%s %s\n' "$PURGE_RUN" "$1" >> runs
case $1 in
  /acme/a) echo "out ${EDGE-} $1"; echo "err $1" >&2 ;;
  /acme/hangs) sleep 60 ;;
  /acme/killed) kill -KILL $$ ;;
  /acme/unfinished) sleep 60 & ;;
esac
while [ -e hold ]; do sleep 0.05; done
END
chmod +x evict

purge() { "$PROGRAM" purge --socket purge.sock "$@"; }
is_gone() { ! kill -0 "$1" 2> /dev/null; }

expect_no_receipt() {
  if purge "$1" > out 2> err; then fail "$1 succeeded"; fi
  [ ! -s out ] || fail "$1 got a receipt"
  grep -qF "$2" err || fail "expected '$2' for $1, but got: $(cat err)"
}

start_daemon --timeout 2s --tries 1
[ "$(stat -c %a purge.sock)" = 666 ] || fail "other users can't reach the socket"

# A path reaches the command as it's written, and the receipt, the command and the log agree.
odd='/acme/a b/$(touch oops) * é'
purge "$odd" > out
run=$(sed 's/.*"run":"\([^"]*\)".*/\1/' out)
[ "$(cat runs)" = "$run $odd" ] || fail "the command got: $(cat runs)"
grep -q "run $run purged" log || fail "the run isn't in the log"

# The longest path fits in a request and in its receipt, however JSON escapes it.
for character in '"' '<'; do
  purge "/acme/$(printf '%4090s' | tr ' ' "$character")" > out
done

expect_no_receipt "$(printf '/acme/caf\351')" "of UTF-8"
expect_no_receipt /bolt/a "doesn't belong"
expect_no_receipt /acme/hangs "timed out"
expect_no_receipt /acme/killed "killed by signal"
expect_no_receipt /acme/unfinished "left a process running"

# A daemon that's killed takes its command with it, and gives no receipt.
touch hold
purge /acme/interrupted > out 2> err &
caller=$!
eventually grep -q interrupted runs
kill -KILL "$daemon"
if wait "$caller"; then fail "an interrupted purge succeeded"; fi
eventually is_gone "$(cat pid)"
rm hold

# The next daemon replaces the stale socket, and doesn't reuse a run's name.
export EDGE=west
start_daemon
purge /acme/a > out 2> err
[ -z "$(cut -d ' ' -f 1 runs | sort | uniq -d)" ] || fail "two runs have the same name"

# That command had the daemon's environment and its output, and the caller only saw the receipt.
grep -qx "out west /acme/a" ready || fail "the daemon printed: $(cat ready)"
grep -qx "err /acme/a" log || fail "the command's errors aren't in the log"
[ "$(cut -d , -f 1 out err)" = '{"type":"receipt"' ] || fail "purge printed: $(cat out err)"

kill -TERM "$daemon"
wait "$daemon" || fail "the daemon didn't stop cleanly"
