#!/bin/sh
# Releases hosts that have a claim of their own. Any claim makes a release prove the package's too,
# for the host's types, which takes most of a minute for each. `--fresh` keeps the proofs in this
# machine's cache from helping. Run it from the package's folder.
set -eu
. test/hosts/host.sh

with_claim() {
  echo "$1" | sed 's/^fn main() {$/&\n  _ = larger(1, 2)/'
  cat <<'END'

fn larger(a: Int, b: Int) -> Int {
  claim result >= a

  max(a, b)
}
END
}

new_host first "$(with_claim "$(first_program)")"
release --fresh
expect_output 'main.c:65'

new_host saving "$(with_claim "$(example 'trails.json')")"
stet needs --fix > /dev/null 2>&1
release --fresh

for kind in texts numbers records; do
  new_host "$kind" "$(with_claim "$(every_call "$kind")")"
  release --fresh
  expect_output "$every_call_output"
done
