#!/bin/sh
# Runs the demo as it's built for use, with its vector code optimized. It panics if a line is lost,
# or if a pixel is beyond its declared error.
set -eu
folder=$(mktemp -d)
trap 'rm -rf "$folder"' EXIT
stet build demo/main.stet -o "$folder/demo"

# It prints the table that README.md shows.
"$folder/demo" > "$folder/report"
sed -n '/^    scene  /,/^$/s/^    //p' README.md > "$folder/expected"
sed -n '/^scene  /,$p' "$folder/report" | diff "$folder/expected" -

# It uses each level that it's given. The noise has no darkness or glare until they're far out.
"$folder/demo" --dark 63 --glare 896 | diff "$folder/report" -
"$folder/demo" --dark 1022 --glare 1023 | grep -qE '^noise .* - +[0-9.]+$'
"$folder/demo" --dark 0 --glare 1 | grep -qE '^noise .* [0-9.]+ +-$'

# It says what's allowed if it refuses one.
for level in "--dark -1" "--dark 896" "--glare 63" "--glare 1024"; do
  status=0
  "$folder/demo" $level 2> "$folder/refusal" || status=$?
  test $status = 2
  grep -q "the levels have to be from 0 to 1023" "$folder/refusal"
done

# Every line of the five scenes comes out, at the limits of a format, with and without guards and
# marks.
expect_all_lines() {
  for cable in "--slot $3" "--slot $(($3 + 16)) --band 2" "--slot $(($3 + 16)) --band 65536"; do
    for levels in "" "--dark 1000 --glare 1001"; do
      "$folder/demo" --depth 12 --width "$1" --height "$2" --buffer "$4" $cable $levels \
        > "$folder/report"
      test "$(grep -cE "^[a-z]+ +$2 " "$folder/report")" = 5
    done
  done
}

expect_all_lines 65536 8 10752 20000
expect_all_lines 2 65536 3 384
expect_all_lines 40 2 16777216 16777216
expect_all_lines 40 4 8 16777216
