#!/bin/sh
# Checks that unequal weights leave a large star quick, and its report as it is.
set -eu

# Writes the file star, of 1,000 sensors. The arguments are the gateway's weight, and an awk
# expression for that of sensor i.
write_star() {
  awk "BEGIN {
    print \"radio g weight=$1\"
    for (i = 0; i < 1000; i++) printf \"radio s%d weight=%d\\nlink g s%d\\n\", i, $2, i
  }" > star
}

options='--beacon 50 --drift 2 --cycles 40'

# The limit goes by this machine's time for equal weights.
write_star 1 1
began=$(date +%s)
"$PROGRAM" star $options > out
limit=$((10 * ($(date +%s) - began + 1)))

# The argument is the checksum of the report from a nudge that tries every pair of rivals.
expect_quick_report() {
  timeout "$limit" "$PROGRAM" star $options > out || { echo "no report in $limit s"; exit 1; }
  [ "$(cksum < out)" = "$1" ] || { echo "the report has changed"; exit 1; }
}

# A gateway that only listens.
write_star 0 1
expect_quick_report "2775403925 154205"

# Sensors of every weight.
write_star 1 "i % 101"
expect_quick_report "1097991203 154205"

# A few heavy sensors, which press from far away.
write_star 100 "i % 100 ? 0 : 100"
expect_quick_report "278613029 154198"
