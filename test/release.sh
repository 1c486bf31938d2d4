#!/bin/sh
# Adds the package to new projects as README.md says, and releases them. A release proves the
# package's claims again, for just the code that its program reaches and without proofs/found/. So it
# can fail even though `stet prove` passes here.
set -eu
package=$PWD
projects=$(mktemp -d)
trap 'rm -rf "$projects"' EXIT

# Takes a project's name and what its program should print. The program is on standard input.
release() (
  cat > "$projects/main.stet"
  cd "$projects"
  stet new "$1" tool empty
  cd "$1"
  stet add "$package" local/rewind
  mv ../main.stet src/main.stet
  stet release
  out/main > ../printed
  echo "$2" | diff - ../printed
)

first_example() {
  awk '/^```$/ { exit } is_inside { print } /^```stet$/ { is_inside = 1 }' README.md
}

first_example | release example "$(
  printf 'slot %s saves %s\n' 1 70 2 35 3 35 4 5
  printf 'state %s is %s\n' 6 364 5 121 4 40 3 13 2 4 1 1 0 0
)"
