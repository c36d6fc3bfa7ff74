#!/bin/bash
# Runs the built broker with little memory. In a scene, memory has no limit.
set -eu

# A ring of 20,000 roads, each 50 m long, with an exit halfway along.
awk 'BEGIN {
  for (i = 0; i < 20000; i++) {
    print "road r" i, "j" i, "j" (i + 1) % 20000, 50
    print "exit e" i, "r" i, 25
  }
}' > city.roads
mkfifo output
broker=
trap 'if [ $? != 0 ]; then tail -n 5 log >&2; stop; fi' EXIT

# Starts the broker with these options, and signs in as an operator.
start() {
  STET_MEMORY=${memory:-64M} OPERATOR_TOKENS=ann:0123456789abcdef "$PROGRAM" --network city.roads \
    --signs "127.0.0.1:$PORT" --operators "127.0.0.1:$((PORT + 1))" "$@" > output 2> log &
  broker=$!
  exec {output}< output
  for _ in signs operators; do
    read -r -t 60 -u "$output" _ || { echo "the broker didn't start" >&2; exit 1; }
  done

  sign_in
}

sign_in() {
  exec {operator}<> "/dev/tcp/127.0.0.1/$((PORT + 1))"
  expect "AUTH 0123456789abcdef" "OK"
}

stop() { kill "$broker" && wait "$broker"; }

ask() {
  echo "$1" >&"$operator"
  read -r -t 30 -u "$operator" reply || reply="nothing"
}

expect() {
  ask "$1"
  if [ "$reply" != "$2" ]; then echo "'$1' got '$reply', and not '$2'" >&2; exit 1; fi
}

# Publishes incidents with this queue until the broker refuses one, and sets `count`.
fill() {
  for count in $(seq 0 1000); do
    ask "PUBLISH n$count r$count 0 $1 Crash"
    if [ "$reply" != "OK" ]; then break; fi
  done

  if [ "$reply" != "ERR down" ] || [ "$count" -lt 5 ]; then
    echo "after $count incidents, the reply was '$reply'" >&2
    exit 1
  fi
}

# Whatever the broker has accepted, be that many small incidents or a few large ones, it can start
# again with them, divert them, shorten their queues and clear them.
for sizes in "5000 1000000" "50000 20000" "1000000 0" "1000000 1000000"; do
  read -r distance queue <<< "$sizes"
  rm -rf data
  start --warning-distance "$distance"
  fill "$queue"
  sign_in
  expect "QUEUE n0 $queue" "OK"
  stop

  start --warning-distance "$distance"
  for i in $(seq 0 $((count - 1))); do expect "DIVERT n$i e19990" "OK"; done
  expect "QUEUE n0 $((queue / 2))" "OK"
  for i in $(seq 0 $((count - 1))); do expect "CLEAR n$i" "OK"; done
  expect "LIST" "OK 0"
  expect "PUBLISH n0 r0 0 $queue Crash" "OK"
  stop
done

# Queues that grow can fill memory too.
rm -rf data
start
expect "PUBLISH c r0 0 0 Crash" "OK"
for i in $(seq 50); do expect "PUBLISH n$i r$i 0 0 Crash" "OK"; done
for i in $(seq 50); do
  ask "QUEUE n$i 1000000"
  if [ "$reply" != "OK" ]; then break; fi
done

# That may be past the limit by less than a closed connection frees, so lower the limit.
[ "$reply" = "ERR down" ]
stop
memory=54M start
expect "QUEUE n50 1000000" "ERR down"

# Then a RANGE is refused just if it lengthens the distance, which is 5000 at first.
for request in "RANGE c 6000 -" "RANGE c - 5001" "OPEN d r0 0 0 0 0 Crash"; do
  sign_in
  expect "$request" "ERR down"
done

sign_in
expect "RANGES" "OK 51"
read -r -t 30 -u "$operator" line
[ "$line" = "RANGE c - - 5000" ]
sign_in
expect "RANGE d 6000 -" "ERR no_such_incident"
for settings in "5000 -" "0 5000" "1000 -"; do expect "RANGE c $settings" "OK"; done
expect "RANGE c - -" "ERR down"

# A DIVERT is always taken, even for the largest incident.
sign_in
expect "QUEUE n50 1000000" "ERR down"
sign_in
for request in "c e19990" "n1 e0" "n1 e19999" "n1 -"; do expect "DIVERT $request" "OK"; done
expect "DIVERT c r0" "ERR no_such_exit"
expect "CLEAR c" "OK"
expect "CLEAR n1" "OK"
stop

# So can warning distances, and shortening those makes room again.
rm -rf data
start
for i in $(seq 100); do expect "PUBLISH n$i r$i 0 0 Crash" "OK"; done
for count in $(seq 100); do
  ask "RANGE n$count 1000000 -"
  if [ "$reply" != "OK" ]; then break; fi
done

[ "$reply" = "ERR down" ]
[ "$count" -ge 5 ]
stop
start
for i in $(seq "$count"); do expect "RANGE n$i - -" "OK"; done
expect "RANGE n100 1000000 -" "OK"
stop

# So can many operators at once.
rm -rf data
start
operators=()
for _ in $(seq 50); do
  sign_in
  operators+=("$operator")
done

for operator in "${operators[@]}"; do echo "PUBLISH n$operator r0 0 1000000 Crash" >&"$operator"; done
published=()
for operator in "${operators[@]}"; do
  read -r -t 60 -u "$operator" reply
  if [ "$reply" = "OK" ]; then published+=("n$operator"); else [ "$reply" = "ERR down" ]; fi
done

sign_in
[ "${#published[@]}" -ge 5 ]
for name in "${published[@]}"; do expect "CLEAR $name" "OK"; done
expect "LIST" "OK 0"
stop
