#!/bin/sh
# Builds the library for C, and runs the C programs against it. It runs in the package's folder.
set -eu

stet build --lib c rope.stet -o dist/c

compile() {
  cc -O2 -Wall -Wextra -Werror -iquote dist/c "hosts/c/$1.c" dist/c/rope_rt.c dist/c/rope_try.c \
    dist/c/librope.a -pthread -lm -o "dist/$1"
}

# README.md's program prints what it says.
block_in_readme() { sed -n "/^\`\`\`$1\$/,/^\`\`\`\$/p" README.md | grep -v '^```'; }
block_in_readme c > dist/game.c
cc -O2 -iquote dist/c dist/game.c dist/c/rope_rt.c dist/c/librope.a -pthread -lm -o dist/game
dist/game > dist/game.txt
block_in_readme text | diff - dist/game.txt

compile test_rope
dist/test_rope

compile cave
dist/cave dist/cave.svg > dist/cave.txt
for event in 'catches on the ledge' 'comes free of the ledge' 'catches on the ram' 'sawn through' \
  'trimmed off' 'ties on again' 'lets go' '= 20000$'; do
  grep "$event" dist/cave.txt
done

compile large
dist/large
