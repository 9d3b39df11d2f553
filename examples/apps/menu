#!/bin/sh
# An overlay with nothing to save.
while read -r notice first second; do
  case $notice in
    input) echo "menu: $first" >&2 ;;
    save) echo "saved $first" ;;
  esac
done
