#!/bin/sh
# Plays the session in README.md with the example apps, and looks for the transitions that it shows.
set -e
project=$(cd "$(dirname "$0")/.." && pwd)

mkdir tmp
ln -s "$PROGRAM" tmp/main
ln -s "$project/examples" examples
{
  echo 'trap "kill \$! 2> /dev/null; wait" EXIT'
  sed -n '/^```sh$/,/^```$/p' "$project/README.md" | grep -v '^```'
} > session.sh
bash session.sh > timeline

sed -n '/^```text$/,/^```$/p' "$project/README.md" | grep -v '^```' | cut -c 12- > expected
test -s expected
while read -r line; do
  grep -qF "$line" timeline || { echo "missing: $line"; cat timeline; exit 1; }
done < expected
