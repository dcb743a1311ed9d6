# The scripts here source this. The test runner sets PROGRAM and PORT.
trap 'kill "$pid" 2> /dev/null || true' EXIT

# Starts the built server with the tick $1, sets pid, and waits until it's listening.
start_server() {
  "$PROGRAM" --listen "127.0.0.1:$PORT" --data data --tick "$1" &
  pid=$!
  for _ in $(seq 100); do
    (exec 3<> "/dev/tcp/127.0.0.1/$PORT") 2> /dev/null && break
    sleep 0.1
  done
}
