#!/bin/sh
# Releases programs that add the package, each in a new project, and runs them.
set -eu
. test/hosts/host.sh

# A host has to prove the package's guards for its own types. If one of them needs the prover of
# claims, it has to prove nearly all the claims too, which takes minutes and may fail for a type
# that isn't tried here. So passing isn't enough.
release_without_claims() {
  release
  grep -q '^claims: [0-9]*, not proved here' log ||
    fail "$host had to prove the package's claims, so a guard must need one: $(cat log)"
}

# README.md's first commands have to work as they're written, in an empty folder.
commands=$(example 'stet new' | sed 's|/path/to/trail|"$1"|')
mkdir "$hosts/empty"
cd "$hosts/empty"
sh -ec "$commands" sh "$package" > ../log 2>&1 || fail "README.md's commands failed: $(cat ../log)"
grep -qx 'main.c:65' ../log || fail "README.md's commands didn't print main.c:65: $(cat ../log)"
[ "$(editor/out/main)" = 'main.c:65' ] || fail "README.md's commands didn't release the program"

new_host first "$(first_program)"
release_without_claims
expect_output 'main.c:65'

# The tests of demo/restart.stet only cover what hosts copy if it's the same program.
demo=$(sed '1,/^$/d; s|^import trail|import me/trail|' "$package/demo/restart.stet")
[ "$(example 'trails.json')" = "$demo" ] || fail "README.md's example of saving isn't demo/restart.stet"

new_host saving "$(example 'trails.json')"
stet needs --fix > /dev/null 2>&1
release_without_claims
mkdir project
touch project/a.c project/b.c
expect_output 'Back: a.c' a.c b.c
expect_output 'Back: a.c'

mv project away
expect_output 'Back: a.c'
mv away project
expect_output 'Back: a.c'

# The same program, with a rename reported where it says to.
sed '/Here an editor would report/a\
  navigator.renamed("a.c", "z.c", Clock.monotonic())' src/main.stet > renaming
mv renaming src/main.stet
release
mv project/a.c project/z.c
cp trails.json before.json
expect_output 'Back: z.c'

# A file that was renamed and then deleted is gone.
mv before.json trails.json
rm project/z.c
expect_output 'Back: nowhere to go'

for kind in texts numbers records; do
  new_host "$kind" "$(every_call "$kind")"
  release_without_claims
  expect_output "$every_call_output"
done
