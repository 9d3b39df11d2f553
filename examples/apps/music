#!/bin/sh
# Wants background turns for as long as it runs.
echo "work music"
while read -r notice first second; do
  case $notice in
    turn) echo "music: filling the buffer for $second ms" >&2 ;;
    save) echo "saved $first" ;;
  esac
done
