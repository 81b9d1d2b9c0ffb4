#!/bin/bash
# Holds README.md's dialogues with the built server, and stops it.
# The test runner sets PROGRAM and PORT.
set -e
"$PROGRAM" --listen "127.0.0.1:$PORT" > ready &
pid=$!
trap 'kill "$pid" 2> /dev/null || true' EXIT
for _ in $(seq 100); do
  grep -q listening ready && break
  sleep 0.1
done

exec 3<> "/dev/tcp/127.0.0.1/$PORT"
cat "$(dirname "$0")/../examples/house.txt" >&3
printf 'test shower\nremedies\nconfirm 1\ntest shower at 0.9\nquit\n' >&3
timeout 20 cat <&3 > replies
exec 3<&-
if grep '^error' replies; then exit 1; fi
grep -qxF 'ok FAIL at shower, with the tank down to 0.15 m' replies
grep -qxF 'ok $1,166.50 in materials for a 1 m stand' replies
grep -qxF '  shower  open     1.800     0.851  0.949  0.800  WEAK, though a full tank hides it' replies

exec 3<> "/dev/tcp/127.0.0.1/$PORT"
{ sed '/^tank/q' "$(dirname "$0")/../examples/house.txt"; cat; } >&3 << END
pipe run cu13
drop 0.3
length 20
vent edge cu13 1.8
pipe down cu19
drop 3
faucet shower 8 0.8
test shower
remedies
confirm 1
quit
END
timeout 20 cat <&3 > replies
exec 3<&-
if grep '^error' replies; then exit 1; fi
grep -qxF 'ok FAIL at vent edge, with the tank down to 0.15 m' replies
grep -qxF 'ok $1,718.50 in materials for a 1.5 m stand, vent edge raised 1.1 m' replies

kill "$pid"
wait "$pid"
