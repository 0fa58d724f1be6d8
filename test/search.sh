#!/bin/sh
# In an optimized build, a guarded decoder searches a second of the README's cable in under a
# second, and is as quick with the largest slots.
set -eu
folder=$(mktemp -d)
trap 'rm -rf "$folder"' EXIT
stet build bench/search.stet -o "$folder/search"
"$folder/search"
