#!/bin/bash
# Plays the built server over real sockets. The test runner sets PROGRAM and PORT.
set -e
trap 'kill "$pid" 2> /dev/null || true' EXIT

# Starts the server, and boards as ann on file descriptor 3.
start_server() {
  "$PROGRAM" --listen "127.0.0.1:$PORT" --data data &
  pid=$!
  for _ in $(seq 100); do
    (exec 3<> "/dev/tcp/127.0.0.1/$PORT") 2> /dev/null && break
    sleep 0.1
  done
  exec 3<> "/dev/tcp/127.0.0.1/$PORT"
  send ann
  await 'Welcome aboard, ann.'
}

send() { printf '%s\r\n' "$1" >&3; }

# Reads until a line contains $1, and fails if none does within 30 seconds.
await() {
  local deadline=$((SECONDS + 30))
  while ((SECONDS < deadline)) && read -r -t 30 line <&3; do
    [[ $line == *"$1"* ]] && return
  done
  echo "never saw: $1"
  exit 1
}

start_server
send 'say hello'
await '<ann> hello'

kill "$pid"
await 'The server is stopping.'
wait "$pid"
