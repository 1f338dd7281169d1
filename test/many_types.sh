#!/bin/sh
# Runs importers/many_types on nine kinds of reading, as a user's program. The kinds are listed
# here, since `stet prove` would repeat every proof for each kind that a file of this project used.
set -e
package=$(cd "$(dirname "$0")/.." && pwd)
work=$(mktemp -d)
trap 'rm -rf "$work"' EXIT
cd "$work"
cp "$package/package.stet" .
mkdir -p test/support
cp "$package/test/support/checks.stet" test/support
stet add "$package" local/cracking
sed 's|^import cracking |import local/cracking |' "$package/importers/many_types/main.stet" \
  > comparison.stet

cat > main.stet <<'END'
import ./comparison { compare, size }

data Stamped { value: F64, sensor: u8, row: u32 }

Stamped is Ordered

fn main() {
  compare(size, rank => rank - 1000)
  compare(500, rank => rank)
  compare(256, rank => u8(rank))
  compare(size, rank => F64(rank - 1000) / 8.0)
  compare(size, rank => F32(rank - 1000))
  compare(size, rank => (F64(rank / 7), rank % 7 - 3))
  compare(size, rank => (F32(rank / 7), u32(rank % 7)))
  compare(size, rank => [rank / 100, rank % 100])
  compare(size, rank => Stamped {
    value: F64(rank / 15),
    sensor: u8(rank / 5 % 3),
    row: u32(rank % 5),
  })
}
END

stet build main.stet -o many_types
./many_types
