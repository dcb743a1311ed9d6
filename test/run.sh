#!/bin/bash
# Plays the built server over real sockets.
set -e
source "$(dirname "$0")/server.bash"

# Starts the server, and boards as ann on file descriptor 3.
start_and_board() {
  start_server 10ms
  exec 3<> "/dev/tcp/127.0.0.1/$PORT"
  send ann
  await 'Welcome aboard, ann.'
}

send() { printf '%s\r\n' "$1" >&3; }

# Reads until a line contains $1, and fails if none does within 30 seconds.
await() {
  local deadline=$((SECONDS + 30))
  while ((SECONDS < deadline)) && read -r -t 30 line <&3; do
    [[ $line == *"$1"* ]] && return
  done
  echo "never saw: $1"
  exit 1
}

# Runs another server with the options after $1, and fails unless it exits with the code $1.
expect_exit() {
  local code=0
  timeout 30 "$PROGRAM" --listen "127.0.0.1:$((PORT + 1))" "${@:2}" 2> complaint || code=$?
  ((code == $1)) || { echo "exited with $code, not $1"; exit 1; }
}

start_and_board
send 'build roomy thick'
await 'Chamber 8 is sealed'
send 'trim'
await 'N  hour  balance'
send 'balance 8'
await 'Chamber 8 stops at 5% full: balanced'
send 'pump 8'
await 'Chamber 8 is now 0% full'

# A second server refuses the same data, and a tick that's too short. Ann plays on.
expect_exit 3 --data data
expect_exit 2 --data other --tick 0ms
grep -qF -- '--tick has to be at least 1ms' complaint
send 'say still here'
await '<ann> still here'

# Seven more fill the crew. Each sends its longest lines, and none of them reads.
longest=$(printf 'x%.0s' $(seq 396))
for name in bo cy di ed flo gus hal; do
  exec {player}<> "/dev/tcp/127.0.0.1/$PORT"
  printf '%s\n' "$name" >&"$player"
  for _ in $(seq 20); do printf 'say %s\n' "$longest" >&"$player"; done
  await "<$name> $longest"
done
exec 4<> "/dev/tcp/127.0.0.1/$PORT"
echo ivy >&4
timeout 20 grep -q 'All 8 berths are taken' <&4

# The shell outlives a kill.
kill -9 "$pid"
wait "$pid" 2> /dev/null || true
start_and_board
send shell
await '0.31 ml  0.75 mm  700 m    0%  ann'

send 'flood 8'
send 'steer 900'
await 'WARNING: chamber 8 bears only 700 m'
await 'the shell implodes'

kill "$pid"
await 'The server is stopping.'
wait "$pid"
