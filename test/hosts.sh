#!/bin/sh
set -e
# Builds the library for C, and runs the C programs under the address and leak sanitizers.

stet build --lib c backstage.stet -o dist/c

compile() {
  cc -Wall -Wextra -Werror -g -fsanitize=address,undefined -fno-sanitize-recover=all \
    -iquote dist/c "hosts/c/$1.c" dist/c/backstage_rt.c dist/c/libbackstage.a -pthread -o "dist/$1"
}

compile tests
dist/tests

compile caller
dist/caller > dist/caller.actual
diff hosts/c/caller.expected dist/caller.actual

# Builds the sample caller as README.md says, with one of its texts replaced, and runs it.
run_caller_with() {
  sed "s/TEXT(\"$1\")/TEXT(\"$2\")/" hosts/c/caller.c > dist/edited.c
  cc -O2 -iquote dist/c dist/edited.c dist/c/libbackstage.a -pthread -o dist/edited
  status=0
  dist/edited > dist/edited.out 2> dist/edited.err || status=$?
}

expect_refused() {
  run_caller_with "$1" "$2"
  if [ $status != 1 ] || [ -s dist/edited.out ] || ! grep -q 'must be UTF-8' dist/edited.err; then
    echo "With bad text in place of $1, the caller's status was $status:" >&2
    cat dist/edited.out dist/edited.err >&2
    exit 1
  fi
}

# Zoë can dance if her name is in UTF-8, and in Latin-1 the caller says what to put right.
run_caller_with Ava Zoë
[ $status = 0 ]
sed s/Ava/Zoë/ hosts/c/caller.expected | diff - dist/edited.out
expect_refused Ava 'Zo\\xEB'
