#!/bin/sh
# Downloads one part in each turn, and gives up its turns after the last.
echo "work download"
parts=0
while read -r notice first second; do
  case $notice in
    turn)
      parts=$((parts + 1))
      echo "store: downloaded part $parts of 3" >&2
      if [ $parts = 3 ]; then echo "work none"; fi
      ;;
    save) echo "saved $first" ;;
  esac
done
