#!/bin/sh
# Adds the package to a new program, and runs the README's example there. With --prove, it proves
# that program too.
set -eu

package=$PWD
scratch=$(mktemp -d)
trap 'rm -rf "$scratch"' EXIT

stet new "$scratch/caller" tool empty
cd "$scratch/caller"
stet add "$package" edge/tenantheap
awk '/^```/ { inside = /stet/; next } inside' "$package/README.md" > src/main.stet

stet run > "$scratch/printed"
printf '5000\n5300 300\n0\n' | diff - "$scratch/printed"
if [ "${1-}" = --prove ]; then stet prove; fi
