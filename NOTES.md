# Notes

## Open questions about the spec
- **Which load-cell library?** The spec names none, and none was supplied. The program is built on a
  small one of its own, which reads the radio receiver's latest load from a file, and which crashes
  on a dropped link as the spec says the real one can. It hasn't been run against a real cell.
- **Is a reach inside the chart's first row allowed?** It is here, at the first row's capacity. A
  crane with a minimum radius needs the engineer to check that.
- **What is the listed weight for, if the measured one decides?** A pane whose listed weight already
  overloads the crane is refused before anything is hooked. So both weights have to fit the chart.
- **Where are the panes picked up?** The spec gives no such place, so only the reach to each opening
  is checked, and not the reach to the stillage or along the way.

## Rules that must always hold
1. The crane is never given more capacity than its chart allows. Between two rows it gets that of
   the longer reach, and past the last row it gets none.
2. A reach is never understated.
3. No lift is printed whose measured weight plus rigging is over the capacity at its reach.
4. Every pane is lifted exactly once.
5. No pane is set while an opening that it blocks is still empty.
6. Every weight that a lift uses was read after a tare of its own, and is within the cell's range.
7. A dropped link doesn't end the session, or lose the weights that were already taken.
