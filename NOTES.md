# Notes

## Rules that must always hold
1. The crane is never given more capacity than its chart allows. A reach is never understated.
   Between two rows it gets the capacity of the longer reach, and past the last row it gets none.
2. No lift is printed whose measured weight plus rigging is over the capacity at its reach. Nor is
   one whose weight came from a gross load over that capacity, and no margin is more than that load
   leaves.
3. Every pane is lifted exactly once, even a late one, and none is set while an opening that it
   blocks is still empty.
4. The same job and late panes give the same order, in a run or in `--status`. A lift's figures are
   the same whether its weighing is kept or new, and `--late` changes only its number.
5. Every weight that a lift uses was read for that pane after a tare of its own, which was finished
   before the crew was asked to raise the pane. It's within the cell's range, and is at least half
   of the listed weight. A kept weight is never used after `--again` has named its pane.
6. Wherever the receiver's folder is, the run reads it or says why it can't. A dropped link, a hung
   call, a garbled line or a missing receiver doesn't end a run that's under way, or lose its
   weights. Once the receiver works again, at most one more attempt fails, or else the crew is told
   by the second that trying again won't help, and what will.
7. With a book, once the crew is asked for the next pane, the last weight is in it. No stop, crash
   or power cut loses that weight, or leaves a book that won't open.
8. No run replaces an entry that's too heavy for its job, or prints an order past one, unless
   `--again` has removed it.
9. No run that exits with 2 changes the book, and `--status` never prompts, uses the cell or writes
   a file.
10. The cell's library stays in its sandbox, and may read no file of the user's but what the command
    line names.

## Other rules
**The job**
- A job is refused if it has an unknown field, a repeated name, two panes for one opening, an
  opening that isn't listed, or a number with too many places. Nothing in it is rounded. No weight
  may be over a million tonnes.
- The chart's rows may be in any order. A chart is refused if it's empty, repeats a radius, or
  allows more at a longer reach.
- A name is repeated if it only differs in its spaces at either end, the width of a gap, invisible
  characters or how an accent was typed. Case counts, and so do look-alike letters of another
  alphabet. A pane has to spell an opening's name exactly as it's listed.
- An opening may have no pane, but then it's never set, so no pane may block it.
- A job with several faults is refused for the first of these: no order works, a pane is listed over
  the cell's range, or a pane doesn't fit the chart. Of several such panes, the first to be lifted
  is named.
- A job hasn't changed if only its spacing, the spelling of its numbers or the order of its fields,
  chart rows or openings has. Anything else is a change, even to an opening with no pane or to the
  order of a pane's `blocks`. So is a file that's there but can't be read. A job that came from a
  pipe, or whose file has gone, gets its order.

**Late panes**
- A late pane moves back even if the book has its weight. Of several, one that holds up a pane on
  site gets no priority. If P1 and P3 are late and P2 blocks P3's opening, the order is P1, P3, P2.
- One of several late panes can move forward, since the others move back too. If P1 blocks P3's
  opening and P2 is free, the order P2, P3, P1 becomes P3, P1, P2 with `--late P1 --late P2`.

**Weighing**
- The receiver's loads are taken to the nearest gram. A pane's weight and its tare are each rounded
  up to 0.1 kg. A lift may use all of the capacity, but one less than 0.1 kg under it may be refused
  for that rounding.
- A weight is compared with half of the listed one after rounding. If it's under, the crew is told
  both figures.
- A load exactly at the cell's range is a reading. An attempt is taken again for a tare beyond
  either end of the range, a load below its negative end, or a weight that's above the range when
  the gross load isn't.
- An attempt that's taken again doesn't count against the chart, isn't saved, and isn't mentioned in
  the order. There's no limit on attempts. The end of input counts as `stop`.
- An attempt is taken again if the cell is silent for 10 seconds, and its late answer is never used.
  If that call is still running at the next tare, the tare is refused as busy. If the crew stops
  instead, the exit waits up to 10 s.
- The lines below the table are in lift order, and a pane's weight comes before its rigging.

**The receiver**
- The library is restarted when it's busy, or can't open the receiver's file. That prints the same
  kind of report as a crash, and so may following a move.
- A load that's missing, garbled or `lost` is no reason to refuse a folder. But one with no load
  file is refused if the user may not list it, and a load file that's a link out of its folder is
  refused even if it leads to nothing yet.
- A run can't follow a move if FOLDER no longer leads to the receiver or has become one that would
  be refused, if the program has been parted from main.foreign, or if the program has been installed
  again as well.

**The book**
- A book is refused if it has a missing or unknown field, repeats a pane, has a number with more
  than one place, or has a weight over a million tonnes. A weight of zero is allowed, though its
  entry never counts. As in a job, a number may be in quotes.
- Names in a book, and after `--again` or `--late`, are compared exactly, so a book may have both
  "P1" and "P1 ". Either option is refused for a name that isn't a pane's.
- The command and the panes that it names, the job file, the receiver's folder and the book are
  checked before the book is created or `--again` removes anything. The checks on paper come after
  that.
- `--again` removes an entry even if it doesn't count. If that can't be saved, the run exits with 3
  and names the panes.
- A save changes only its own pane's entry, so entries for panes that aren't in the job stay. It
  fails if the book has been removed or damaged during the run.
- A prompt that's showing isn't taken back when another run saves an overload. If the crew then
  types `weigh`, that weighing is saved unless it would replace the overload.

**How a run ends**
- An overload in the book outranks a stop, a failed save, a load above the cell's range and a
  changed job. The last line names its pane, or of several, the first in lift order.
- If a weighing can't be saved and is also too heavy, the crew is told both, and the exit is 3.
- The crew is told to set a pane down after a load above the range. For a pane that measures too
  heavy for the chart, they're only told so in a run with a book.
- A run exits with 3 if the book is there but can't be read before a prompt, or if a weight that its
  order uses has been removed or changed by the end.
- `--status` exits with 3 if its output is lost, even if a pane is too heavy.
