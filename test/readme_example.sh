#!/bin/sh
# Builds and runs README.md's example in a program that has added this package, as README.md says
# to. slow/importer.sh also releases it, which takes too long for every run.
set -eu

package=$PWD
program=$(mktemp -d)
trap 'rm -rf "$program"' EXIT
cd "$program"
stet new . tool empty
stet add "$package" local/movein
echo '  may use Clock' >> package.stet

sed -n '/^```stet$/,/^```$/p' "$package/README.md" | grep -v '^```' > src/main.stet
stet build src/main.stet --dev -o example
./example > printed
printf '%s\n' true 'clear, comet seen' | diff - printed
