#!/bin/bash
# Seven hushed players catch up on a whole log of the longest lines, from the built server.
set -e
source "$(dirname "$0")/server.bash"

# Prints what arrives on file descriptor $1, up to the line $2. Fails if that takes over 30 seconds.
read_until() { timeout 30 sed -u "/^$2\$/q" <&"$1"; }

start_server 24h
hushed=()
for name in ann bo cy di ed flo gus; do
  exec {player}<> "/dev/tcp/127.0.0.1/$PORT"
  printf '%s\nwho\n' "$name" >&"$player"
  read_until "$player" 'Aboard: .*' > /dev/null
  hushed+=("$player")
done
for player in "${hushed[@]}"; do
  echo hush >&"$player"
  read_until "$player" 'The log is held.*' > /dev/null
done

# A connection is slowed after 20 lines, so the talk comes in 50 visits of 20 entries each.
padding=$(printf 'x%.0s' $(seq 390))
echo 'The log is back.' > expected
for visit in $(seq 10 59); do
  lines=$(printf "$visit $padding %s\n" $(seq 10 27))
  exec 3<> "/dev/tcp/127.0.0.1/$PORT"
  printf 'hal\n%s\nquit\n' "$(sed 's/^/say /' <<< "$lines")" >&3
  timeout 30 cat <&3 > /dev/null
  exec 3>&-
  printf 'hal comes aboard.\n%s\nhal leaves.\n' "$(sed 's/^/<hal> /' <<< "$lines")" >> expected
done

for player in "${hushed[@]:1}"; do echo 'hush off' >&"$player"; done
for player in "${hushed[@]:1}"; do timeout 30 head -n 1001 <&"$player" | cmp - expected; done

# Ann catches up by an order, whose own entry is one more than the log has room for.
echo 'steer 900' >&"${hushed[0]}"
echo 'ann steers for 900 m.' >> expected
echo "!! WARNING: that's past the 750 m that the shell can bear." >> expected
timeout 30 head -n 1003 <&"${hushed[0]}" | cmp - expected
