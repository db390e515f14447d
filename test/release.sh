#!/bin/sh
# Adds the package to a new program, as README.md says, and releases that.
#
# A caller's release proves again those of our claims that it relies on, but not the others, and
# without proofs/found/. So it can fail where `stet prove` passes in this folder.
set -eu

package=$PWD
work=$(mktemp -d)
trap 'rm -rf "$work"' EXIT

stet new "$work/program" tool empty
cd "$work/program"
stet add "$package" local/histories

# README.md's later examples carry on from the end of the first one's main.
awk '/^```/ { inside = ($0 == "```stet"); next } inside && $0 != "}"' "$package/README.md" \
  > src/main.stet
echo "}" >> src/main.stet

stet build
stet release
tmp/main > built.txt
out/main > released.txt
grep -q "is new" released.txt
cmp built.txt released.txt
