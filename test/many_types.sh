#!/bin/sh
# Builds importers/many_types as a user's program, and runs it. It's a project of its own, since
# otherwise `stet prove` would repeat every proof for each of its kinds of reading.
set -e
package=$(cd "$(dirname "$0")/.." && pwd)
work=$(mktemp -d)
trap 'rm -rf "$work"' EXIT
cp "$package/importers/many_types/main.stet" "$package/importers/many_types/package.stet" "$work"
cd "$work"
stet add "$package" local/cracking
stet build main.stet -o many_types
./many_types
