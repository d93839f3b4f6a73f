#!/bin/sh
# Usage: rehearse.sh PROGRAM
# Runs the example job with no crane, by playing both the crew and the radio receiver. The link
# drops once, while P2 is on the hook.
set -eu
program=$1
work=$(mktemp -d)
trap 'rm -r "$work"' EXIT
mkdir "$work/receiver"
mkfifo "$work/replies"

# Puts a gross load on the cell, and then gives the crew's reply.
reply() {
  echo "$1" > "$work/receiver/load"
  echo "> $2 (the cell shows $1)"
  echo "$2" >&3
}

play() {
  p2_load=lost
  while IFS= read -r line; do
    printf '%s\n' "$line"
    case $line in
      "P3: hang"*) reply 60 tare ;;
      "P3: raise"*) reply 472.5 weigh ;;
      "P2: hang"*) reply 85 tare ;;
      "P2: raise"*) reply $p2_load weigh; p2_load=563 ;;
      "P1: hang"*) reply 85 tare ;;
      "P1: raise"*) reply 706 weigh ;;
    esac
  done
}

"$program" "$(dirname "$0")/job.json" --cell "$work/receiver" < "$work/replies" 2>&1 |
  play 3> "$work/replies"
