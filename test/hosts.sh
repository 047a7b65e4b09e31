#!/bin/sh
set -e
# Builds the library for C, and runs the C programs under the address and leak sanitizers.

stet build --lib c backstage.stet -o dist/c

compile() {
  cc -Wall -Wextra -Werror -g -fsanitize=address,undefined -fno-sanitize-recover=all \
    -iquote dist/c "hosts/c/$1.c" dist/c/backstage_rt.c dist/c/libbackstage.a -pthread -o "dist/$1"
}

compile tests
dist/tests

compile caller
dist/caller > dist/caller.actual
diff hosts/c/caller.expected dist/caller.actual
