#!/bin/sh
set -e
# Builds the library for C, and runs the C programs under the address and leak sanitizers.

stet build --lib c backstage.stet -o dist/c

compile() {
  cc -Wall -Wextra -Werror -g -fsanitize=address,undefined -fno-sanitize-recover=all \
    -iquote dist/c "hosts/c/$1.c" dist/c/backstage_rt.c dist/c/libbackstage.a -pthread -o "dist/$1"
}

compile tests
dist/tests

compile caller
dist/caller > dist/caller.actual
diff hosts/c/caller.expected dist/caller.actual

# README.md's example is built by the commands that it shows, and prints what it shows.
readme_block() { sed -n "/^\`\`\`$1\$/,/^\`\`\`\$/p" README.md | sed '1d;$d'; }

readme_block c > dist/example.c
readme_block sh | sh -e > dist/example.actual
[ -s dist/example.actual ]
readme_block text | diff - dist/example.actual

# Builds the sample caller as README.md says, with one of its texts replaced, and runs it.
run_caller_with() {
  sed "s/TEXT(\"$1\")/TEXT(\"$2\")/" hosts/c/caller.c > dist/edited.c
  cc -O2 -iquote dist/c dist/edited.c dist/c/libbackstage.a -pthread -o dist/edited
  status=0
  dist/edited > dist/edited.out 2> dist/edited.err || status=$?
}

expect_refused() {
  run_caller_with "$1" "$2"
  if [ $status != 1 ] || [ -s dist/edited.out ] || ! grep -q 'must be UTF-8' dist/edited.err; then
    echo "With bad text in place of $1, the caller's status was $status:" >&2
    cat dist/edited.out dist/edited.err >&2
    exit 1
  fi
}

# Zoë can dance if her name is in UTF-8, and in Latin-1 the caller says what to put right.
run_caller_with Ava Zoë
[ $status = 0 ]
sed s/Ava/Zoë/ hosts/c/caller.expected | diff - dist/edited.out
expect_refused Ava 'Zo\\xEB'

# That goes for every name, title and station in its recital.
grep -oE '\.[a-z_]+ = TEXT\("[^"]*' hosts/c/caller.c | cut -d '"' -f 2 > dist/texts
[ -s dist/texts ]
while read -r text; do expect_refused "$text" 'Caf\\xE9 au lait'; done < dist/texts

# And for a Windows apostrophe, UTF-16, half a character, an overlong one, a surrogate, and one
# that's beyond Unicode.
for bytes in 'O\\x92Neil' '\\xFF\\xFEZ\\0' 'Zo\\xC3' '\\xC0\\xAF' '\\xED\\xA0\\x80' \
  '\\xF4\\x90\\x80\\x80'; do
  expect_refused Ava "$bytes"
done
