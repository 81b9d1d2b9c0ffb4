#!/bin/bash
# Holds a dialogue with the built server, and stops it. The test runner sets PROGRAM and PORT.
set -e
"$PROGRAM" --listen "127.0.0.1:$PORT" > ready &
pid=$!
trap 'kill "$pid" 2> /dev/null || true' EXIT
for _ in $(seq 100); do
  grep -q listening ready && break
  sleep 0.1
done

exec 3<> "/dev/tcp/127.0.0.1/$PORT"
printf 'tank stand 0.3 low 0.15 full 1.2\nquit\n' >&3
timeout 20 cat <&3 > replies
exec 3<&-
grep -qx 'ok tank on a 0.3 m stand, judged with 0.15 m of water' replies

kill "$pid"
wait "$pid"
