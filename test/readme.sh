#!/bin/sh
# Runs each example in README.md, and checks that it prints what's shown after it.
set -eu

mkdir -p tmp
folder=$(mktemp -d tmp/readme_XXXXXX)
trap 'rm -r "$folder"' EXIT

# Prints one of README.md's blocks, given its language and its number among those.
block() {
  awk -v fence='```'"$1" -v wanted="$2" \
    '/^```/ { inside = $0 == fence && ++seen == wanted; next } inside' README.md
}

examples=$(grep -c '^```stet$' README.md)
for example in $(seq "$examples"); do
  block stet "$example" | sed 's|local/effort|effort|' > "$folder/main.stet"
  stet run "$folder/main.stet" < /dev/null > "$folder/printed"
  block text "$example" | diff - "$folder/printed"
done
