#!/bin/sh
# Adds the package to a new program, and runs the README's examples there. With --prove, it proves
# them too.
set -eu

package=$PWD
scratch=$(mktemp -d)
trap 'rm -rf "$scratch"' EXIT

stet new "$scratch/caller" tool empty
cd "$scratch/caller"
stet add "$package" edge/tenantheap
option=${1-}

# Takes the example's number, and what it should print.
check_example() {
  awk -v wanted="$1" '/^```/ { inside = /stet/ && ++seen == wanted; next } inside' \
    "$package/README.md" > src/main.stet
  stet run > "$scratch/printed"
  printf '%b' "$2" | diff - "$scratch/printed"
  if [ "$option" = --prove ]; then stet prove; fi
}

check_example 1 '5000\n5300 300\n0\n'
check_example 2 '300 over, 600 inherited\n0\n'
