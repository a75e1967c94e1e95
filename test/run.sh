#!/bin/sh
# Tries the built program, $PROGRAM, on a small recording.
set -e

cat > short.csv <<END
process,uptime_ms,resident_kib,swapped_kib,time
7:1,1000,9000,0,2027-01-09T10:00:00Z
7:1,61000,1000,9240,2027-01-09T10:01:00Z
END
"$PROGRAM" report short.csv > out || [ $? = 3 ]
grep -q '10.0 MiB at the last reading' out
"$PROGRAM" --help | grep -q usage
