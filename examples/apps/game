#!/bin/sh
# Counts button presses, and takes half a second to save, which leaves time to switch back.
presses=0
while read -r notice first second; do
  case $notice in
    input) presses=$((presses + 1)); echo "game: $first is press $presses" >&2 ;;
    save) sleep 0.5; echo "game: saved $presses presses" >&2; echo "saved $first" ;;
  esac
done
