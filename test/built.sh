#!/bin/sh
# Runs the demo as it's built for use, with its vector code optimized. It panics if a line is lost,
# or if a pixel is beyond its declared error.
set -eu
folder=$(mktemp -d)
trap 'rm -rf "$folder"' EXIT
stet build demo/main.stet -o "$folder/demo"

# It prints the table that README.md shows.
"$folder/demo" > "$folder/report"
sed -n '/^    scene  /,/^$/s/^    //p' README.md > "$folder/expected"
sed -n '/^scene  /,$p' "$folder/report" | diff "$folder/expected" -

# Every line of the five scenes comes out, at the limits of a format, with and without guards.
expect_all_lines() {
  for cable in "--slot $3" "--slot $(($3 + 16)) --band 2" "--slot $(($3 + 16)) --band 65536"; do
    "$folder/demo" --depth 12 --width "$1" --height "$2" --buffer "$4" $cable > "$folder/report"
    test "$(grep -cE "^[a-z]+ +$2 " "$folder/report")" = 5
  done
}

expect_all_lines 65536 8 10752 20000
expect_all_lines 2 65536 3 384
expect_all_lines 40 2 16777216 16777216
expect_all_lines 40 4 8 16777216
