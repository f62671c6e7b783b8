#!/bin/sh
# Checks the built program's whole report for each layout in reports/, which is sorted by subject.
# A layout's first lines say what it shows and give its options, and its report is beside it.
set -eu

status=0
for layout in "$(dirname "$0")"/reports/*/*.layout; do
  options=$(sed -n 's/^# options: //p' "$layout")
  if ! { "$PROGRAM" - $options < "$layout" > out && diff "${layout%.layout}.report" out; }; then
    echo "wrong report for $layout"
    status=1
  fi
done

exit $status
