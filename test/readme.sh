#!/bin/sh
# Runs each example in README.md, and checks what it prints.
set -eu

mkdir -p tmp
folder=$(mktemp -d tmp/readme_XXXXXX)
trap 'rm -r "$folder"' EXIT

# Takes the example's number, and reads what it should print.
check_example() {
  awk -v wanted="$1" '/^```/ { inside = $0 == "```stet" && ++seen == wanted; next } inside' README.md |
    sed 's|local/effort|effort|' > "$folder/main.stet"
  stet run "$folder/main.stet" < /dev/null > "$folder/printed"
  diff - "$folder/printed"
}

check_example 1 <<END
slow until 75
slow until 80
fast until 93
finished at 93, for 470
END

check_example 2 <<END
wait until 30
slow until 70
finished at 70, for 50
END
