#!/bin/sh
# Runs each of README.md's programs as a user would, and compares any output that's shown after it.
set -eu
package=$PWD
work=$(mktemp -d)
trap 'rm -rf "$work"' EXIT

awk -v work="$work" '
  /^```stet$/ { file = work "/example" ++count ".stet"; next }
  /^```text$/ { file = work "/example" count ".shown"; next }
  /^```$/ { file = "" }
  file { print > file }
' README.md

cp package.stet "$work"
cd "$work"
stet add "$package" weather/noisepack
for program in example*.stet; do
  stet run "$program" > "${program%.stet}.printed"
done

for shown in example*.shown; do
  diff "$shown" "${shown%.shown}.printed"
done
