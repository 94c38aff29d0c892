#!/bin/sh
# Runs each of README.md's examples in a program that has added the package, as a user's would, and
# expects the text that's shown after it.
set -e
package=$PWD
scratch=$(mktemp -d)
trap 'rm -rf "$scratch"' EXIT
cd "$scratch"

awk '
  /^```stet$/ { examples++; file = examples ".example"; next }
  /^```text$/ { file = examples ".shown"; next }
  /^```$/ { file = "" }
  file { print > file }
' "$package/README.md"

stet new club tool empty
cd club
stet add "$package" federation/draughts
for example in ../*.example; do
  cp "$example" src/main.stet
  stet run src/main.stet > ../printed
  diff "${example%.example}.shown" ../printed
done
