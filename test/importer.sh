#!/bin/sh
# Releases a program that has added this package, as a user would. Its release proves some of our
# claims again, without proofs/ and with only its own calls, so `stet prove` here can't show that.
set -eu

package=$PWD
program=$(mktemp -d)
trap 'rm -rf "$program"' EXIT
cd "$program"
stet new . tool empty
stet add "$package" local/movein

# Releases the program on standard input, and compares what it prints with the arguments.
release_and_expect() {
  cat > src/main.stet
  stet check --fix
  stet release
  out/main > printed
  printf '%s\n' "$@" | diff - printed
}

sed -n '/^```stet$/,/^```$/p' "$package/README.md" | grep -v '^```' |
  release_and_expect 'clear, comet seen' true
