#!/bin/sh
# Runs README.md's example through the built program.
set -eu
sh "$(dirname "$0")/../example/rehearse.sh" "$PROGRAM" > transcript
head -n 4 transcript > prompts
diff - prompts <<'END'
P3: hang its rigging on the hook, with no pane. Then type tare, or stop.
> tare (the cell shows 60)
P3: raise it just clear of the stillage. Then type weigh, or stop.
> weigh (the cell shows 472.5)
END
grep -q "^P2 wasn't weighed: the cell's library crashed" transcript
tail -n 4 transcript > order
diff - order <<'END'
Lift  Pane  Opening  Reach m  Capacity kg  Measured kg  Rigging kg  Margin kg
   1  P3    W3        10.817        550.0        412.5        60.0       77.5
   2  P2    W2         7.500        900.0        478.0        85.0      337.0
   3  P1    W1         6.000       1500.0        621.0        85.0      794.0
END
