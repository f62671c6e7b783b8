#!/bin/sh
# Runs the built program on a wide layout, a crowded one and a long run.
set -eu

# Fails unless the last collision in the file out was before the given cycle, and the given number
# of radios had airtime in the last cycle.
expect_settled() {
  last=$(sed -n 's/^Collisions: .* the last in cycle //p' out)
  sending=$(sed -n '/^radio  *drift/,$p' out | awk '$3 + 0 > 0' | wc -l)
  if [ "$last" -ge "$1" ] || [ "$sending" -ne "$2" ]; then
    echo "the last collision was in cycle $last, and $sending radios were sending"
    exit 1
  fi
}

# A square of 2,500 radios, each of which hears the four beside it.
awk 'BEGIN {
  for (x = 0; x < 50; x++) for (y = 0; y < 50; y++) {
    print "radio r" x "_" y " start=eager"
    if (x > 0) print "link r" x "_" y " r" (x - 1) "_" y
    if (y > 0) print "link r" x "_" y " r" x "_" (y - 1)
  }
}' > grid
"$PROGRAM" grid --cycles 60 --loss 10 > out
expect_settled 30 2500

# Once that square has settled, a fifth of its radios go to weight 0, and a fifth to 100.
awk '/^radio/ && ++n % 5 < 2 { print "change " $2 " weight=" n % 5 * 100 " at=35" }' grid > changes
cat grid changes | "$PROGRAM" - --cycles 60 > out
expect_settled 30 2000

# With every seventh radio steady, the square still settles.
awk '/^radio/ && ++n % 7 == 0 { $0 = $0 " place=steady" } 1' grid | "$PROGRAM" - --cycles 60 > out
expect_settled 30 2500

names=$(seq -f 'r%g' 100 | tr '\n' ' ')
printf 'radio %s start=eager\nlink %s\n' "$names" "$names" > crowd
"$PROGRAM" crowd --cycles 80 > out
expect_settled 50 100

printf 'radio a b c d start=eager\nchain a b c d\n' > hall
"$PROGRAM" hall --cycles 200000 --loss 10 --drift 200 > out
expect_settled 20 4
