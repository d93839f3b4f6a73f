# Notes

## Rules that must always hold
1. The crane is never given more capacity than its chart allows. A reach is never understated.
   Between two rows it gets the capacity of the longer reach, and past the last row it gets none.
2. No lift is printed whose measured weight plus rigging is over the capacity at its reach. Nor is
   one whose weight came from a gross load over that capacity, and no margin is more than that load
   leaves.
3. Every pane is lifted exactly once, even a late one, and none is set while an opening that it
   blocks is still empty.
4. The same job and late panes give the same order, in a run or in `--status`. A lift's figures are
   the same whether its weighing is kept or new, and `--late` changes only its number.
5. Every weight that a lift uses was read for that pane after a tare of its own, which was finished
   before the crew was asked to raise the pane. It's within the cell's range, and is at least half
   of the listed weight. A kept weight is never used after `--again` has named its pane.
6. Wherever the receiver's folder is, the run reads it or says why it can't. A dropped link, a hung
   call, a garbled line or a missing receiver doesn't end a run that's under way, or lose its
   weights. Once the receiver works again, at most one more attempt fails, or else the crew is told
   by the second that trying again won't help, and what will.
7. With a book, once the crew is asked for the next pane, the last weight is in it. No stop, crash
   or power cut loses that weight, or leaves a book that won't open.
8. No run replaces an entry that's too heavy for its job, or prints an order past one, unless
   `--again` has removed it.
9. No run that exits with 2 changes the book, and `--status` never prompts, uses the cell or writes
   a file.
10. The cell's library stays in its sandbox, and may read no file of the user's but what the command
    line names.

## Other rules
- Each lift takes the first pane in the job file that is free to go and isn't late. If only late
  panes are free, it takes the first of those.
- Of several late panes, one that holds up a pane on site gets no priority. If P1 and P3 are late
  and P2 blocks P3's opening, the order is P1, P3, P2.
- A late pane moves back even if the book already has its weight.
- The chart's rows may be in any order. A chart is refused if it's empty, repeats a radius, or
  allows more at a longer reach.
- A job is refused if it has an unknown field, a repeated name, two panes for one opening, or a
  number with too many places. Nothing in it is rounded. No weight may be over a million tonnes.
- A job hasn't changed if only its spacing, the spelling of its numbers or the order of its fields,
  chart rows or openings has. Anything else is a change, even to an opening with no pane or to the
  order of a pane's `blocks`. So is a file that's there but can't be read.
- If the job has changed and the book has an overload for the job as it was, the exit is 1.
- A name is repeated if it only differs in its spaces at either end, the width of a gap, invisible
  characters or how an accent was typed. Case counts, and so do look-alike letters of another
  alphabet. A pane has to spell an opening's name exactly as it's listed.
- A job with several faults is refused for the first of these: no order works, a pane is listed over
  the cell's range, or a pane doesn't fit the chart. Of several such panes, the first to be lifted
  is named.
- An opening may have no pane, but then it's never set, so no pane may block it.
- A lift may use all of the capacity.
- The rigging is tared out of the reading, and the lift's rigging is then added once. Only the tare
  of the attempt that gave the pane's weight counts.
- The receiver's loads are taken to the nearest gram. A pane's weight and its tare are each rounded
  up to 0.1 kg, so a lift less than 0.1 kg under the capacity may be refused.
- A pane that measures under half of its listed weight, after rounding, is weighed again. The crew
  is told both figures, and that attempt isn't checked against the chart.
- A pane is also weighed again if the cell is silent for 10 seconds. There's no limit on attempts.
  `stop`, or the end of input, ends the run.
- The late answer of a call that timed out is never used. If it's still running at the next tare,
  that tare is refused as busy. If the crew stops instead, the exit waits up to 10 s.
- The library is restarted when it's busy, or can't open the receiver's file. That prints the same
  kind of report as a crash, and so may following a move.
- A load file that's a link out of its folder is refused even if it leads to nothing yet. A folder
  with no load file is refused if the user may not list it.
- A load exactly at the cell's range is a reading. A tare beyond either end of the range, or a load
  below its negative end, is taken again.
- An attempt that's taken again doesn't count against the chart, and no line mentions it.
- A weight above the range is taken again if the gross load isn't, as after a tare below zero.
- A pane that measures too heavy ends the run at once. Weights are only kept between runs in a book.
- A pane that measures more than 5% from its listed weight is still lifted, and is pointed out below
  the table. So is rigging that's more than 5% over its listed weight. The lines are in lift order,
  and a pane's weight comes before its rigging.
- A book's numbers have at most one place, and none of its weights may be over a million tonnes. A
  weight of zero isn't a bad number, though its entry never counts. As in a job, a number may be in
  quotes.
- Names in a book, and after `--again` or `--late`, are compared exactly, so a book may have both
  "P1" and "P1 ".
- The command and the panes that it names, the job file, the receiver's folder and the book are
  checked before the book is created or `--again` removes anything. The checks on paper come after
  that.
- `--again` removes an entry even if it doesn't count. If that can't be saved, the run exits with 3
  and names the panes.
- If a weighing can't be saved and is also too heavy, the crew is told both, and the exit is 3. It
  can't be saved if the book has been removed or damaged during the run.
- An overload in the book outranks a stop, a failed save and a load above the cell's range: the exit
  is 1, and the last line names the overload's pane. Of several, it's the first in lift order.
- If the book is there but can't be read before a prompt, the run exits with 3 and asks for nothing.
- Runs may share a book at the same time, and each save changes only its own pane's entry. If a
  weight that a run's order uses has been removed or changed meanwhile, it exits with 3 and prints
  no order.
- `--status` exits with 3 if its output is lost, even if a pane is too heavy.
