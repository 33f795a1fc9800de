#!/bin/sh
# Releases programs that add the package, each in a new project, and runs them.
set -eu
. test/hosts/host.sh

new_host first <<END
$(example 'main.c:65')
END
release
expect_output 'main.c:65'

new_host saving <<END
$(example 'trails.json')
END
stet needs --fix > /dev/null 2>&1
release
mkdir project
touch project/a.c project/b.c
expect_output 'Back: a.c' a.c b.c
expect_output 'Back: a.c'
