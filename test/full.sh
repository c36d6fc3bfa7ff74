#!/bin/bash
# Fills the signs' port, whose size comes from the limit on open files, so a scene can't reach it.
set -eu

echo "road ramp a b 400" > city.roads
mkfifo output
(
  ulimit -n 456
  OPERATOR_TOKENS=ann:0123456789abcdef exec "$PROGRAM" --network city.roads \
    --signs "127.0.0.1:$PORT" --operators "127.0.0.1:$((PORT + 1))" > output
) &
broker=$!
trap 'kill $broker; wait $broker' EXIT
exec {output}< output
for _ in signs operators; do read -r -t 30 -u "$output" _; done

hear() {
  read -r -t 30 -u "$1" line || line="nothing"
  if [ "$line" != "$2" ]; then echo "expected '$2', but got '$line'" >&2; exit 1; fi
}

signs=()
for _ in $(seq 456); do
  exec {sign}<> "/dev/tcp/127.0.0.1/$PORT"
  echo "SIGN ramp 0" >&"$sign"
  read -r -t 30 -u "$sign" reply
  if [ "$reply" != "OK 0" ]; then break; fi
  signs+=("$sign")
done

# OPERATING.md says to allow two files for each sign, and 200 more.
if [ "$reply" != "ERR full" ] || [ "${#signs[@]}" -lt 128 ]; then
  echo "after ${#signs[@]} signs, the reply was '$reply'" >&2
  exit 1
fi

# An operator still gets in, there's a file left to save with, and no sign has lost its place.
exec {operator}<> "/dev/tcp/127.0.0.1/$((PORT + 1))"
for request in "AUTH 0123456789abcdef" "PUBLISH crash ramp 100 0 Crash" "CLEAR crash"; do
  echo "$request" >&"$operator"
  hear "$operator" "OK"
  for sign in "${signs[@]}"; do
    case $request in
      PUBLISH*) hear "$sign" "WARN crash 100 0 - - Crash" ;;
      CLEAR*) hear "$sign" "CLEAR crash" ;;
    esac
  done
done
