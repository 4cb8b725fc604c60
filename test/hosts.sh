#!/bin/sh
# Builds the library for C, and runs the programs that call it. It runs in the package's folder.
set -eu

stet build --lib c wagon.stet -o dist/c

compile() {
  cc -O2 -Wall -Wextra -iquote dist/c "hosts/c/$1.c" hosts/c/truss.c \
    dist/c/wagon_rt.c dist/c/libwagon.a -pthread -lm -o "dist/$1"
}

# README.md's example has to print what README.md says that it does.
readme_block() { sed -n "/^\`\`\`$1\$/,/^\`\`\`\$/p" README.md | sed '1d;$d'; }

readme_block c > dist/example.c
cc -O2 -Wall -Wextra -Werror -iquote dist/c dist/example.c \
  dist/c/wagon_rt.c dist/c/libwagon.a -pthread -o dist/example
dist/example > dist/example.txt
readme_block text | diff - dist/example.txt

compile compare
dist/compare > dist/compare.txt
grep -qxF 'brace L2-U3       -889   -5986      +2222  -10458      +4076  -14354' dist/compare.txt
grep -qF '+4676  permanent weight, fire engine heading to L0 on 12 186 240, crowd 0 to 288' dist/compare.txt
grep -qxF 'The hay wagon may cross. Its factor is 1.072, so post 15576 pounds.' dist/compare.txt
grep -A1 '^The hay wagon' dist/compare.txt | grep -qxF '  It needs its load, so its least weight is 7026 pounds.'
test "$(grep -c 'least weight' dist/compare.txt)" = 1
grep -qxF 'The school bus may not cross. Its factor is 0.322, so post 8368 pounds.' dist/compare.txt
grep -qxF 'The fire engine may not cross. Its factor is 0.231, so post 8782 pounds.' dist/compare.txt
grep -qxF '  brace L4-U3 is too weak in tension, with a factor of 0.322' dist/compare.txt

compile test
dist/test

compile older
dist/older

# A caller that still marks the axle itself mustn't compile, since it would lose its mark. The flags
# are README.md's.
compiles() {
  printf '#include "wagon.h"\nwagon_Axle axle = %s;\n' "$1" |
    cc -O2 -Werror -iquote dist/c -fsyntax-only -x c - 2> /dev/null
}

compiles '{0, 2000}'
for marked in '{.offset = 0, .weight = 2000, .is_fixed = true}' '{0, 2000, true}'; do
  if compiles "$marked"; then echo "This compiled: $marked"; exit 1; fi
done
