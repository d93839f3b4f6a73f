# Reviews

## 2027-01-07, of 19731fa
Two bugs, both seen in the built program. The inputs use example/job.json. "60, 472.5" means that
the receiver's load is 60 at `tare` and 472.5 at `weigh`.

### Bugs, worst first
**1. A run erases an overload that another run has saved, and prints an order with no warning.**
- Input: start `job.json --cell rx --book b.json` as run A, and leave it at its first prompt. Run
  the same command as B, with P3 at 60, 472.5 and P2 at 85, 1000. B exits with 1, since P2's
  capacity is 900 kg. The book has P2 at 915.0, `--status` calls it too heavy, and a third run is
  refused. Now go on with A: P3 at 60, 472.5, P2 at 85, 563, and P1 at 85, 706.
- Right answer: A doesn't ask for P2 or print an order, and the entry stays until `--again P2`.
  NOTES.md lets runs share a book at the same time, and README.md said "A pane is weighed only if it
  has no such entry, and nothing is hooked or planned if one that counts is too heavy."
- What it did: A had the crew raise P2, replaced 915.0 with 478.0, and printed the order with a
  margin of 337.0 kg for P2 and exit 0. `--status` then called every pane weighed. Neither A's
  output nor the book has any trace of the overload.

**2. The session stops working if the receiver comes back through a link to another folder.**
- Input: `mkdir rx; ln -s rx cell`, and run `job.json --cell cell`. Weigh P3 at 60, 472.5. Put
  `lost` in cell/load, and type `tare`. Bring the receiver back with `mkdir rx2; ln -sfn rx2 cell`,
  and try P2 at 85, 563, written to cell/load.
- Right answer: P2 is weighed by the second attempt. SPEC.md says that the session must keep working
  after a dropped link, and rule 7 in NOTES.md says "Once the receiver works again, at most one more
  attempt fails." It does recover if a plain folder is replaced.
- What it did: all 20 attempts failed with "the receiver's load file can't be opened", though
  cell/load was there and a new run of the same command read it. The crew has to stop, which loses
  P3's weight if there's no book. It's the same with no `lost`, or if a plain folder is replaced by
  a link.

### For the owner to decide
These could hurt a user, but aren't counted as bugs. Each was tried.

Not in README.md or NOTES.md:
- **Should a job file that changes during a run stop the order?** With the crane moved to `x_m` -3
  after the first pane, the order still has the old reaches, with no warning. The book is read again
  at the end, but the job isn't.
- **Should FOLDER/load be allowed to be a link out of FOLDER?** Every tare says that the file can't
  be opened, with no hint of why. A link within FOLDER works.
- **Should a run outlast the loss of more than the library?** If the runtime's helper process is
  killed, the next tare ends the run with exit 101. If the library's process is frozen by SIGSTOP,
  each tare times out until it's resumed, and it's never restarted. No load file brought either on.
- **May a late pane move forward?** If P1 blocks P3's opening and P2 is free, the order is P2, P3,
  P1. With `--late P1 --late P2` it's P3, P1, P2, so P1 goes from third to second.

Already named there, and mostly settled by earlier tickets:
- **A cell that reads low.** P3 at -400, 0 passes as 400.0 kg with a margin of 90.0 kg and no
  "Check" line. No tare is pointed out for being too low, however far below zero it is.
- **A part weight.** P3 at 60, 450 passes as 390.0 kg with no "Check" line.
- **An overload that isn't remembered.** After P3 at 60, 2100, `--status` says "to weigh", and the
  next run asks for it again. After 600, 600.1 against a capacity of 550, a later good attempt is
  printed with no mention of the first.
- **An overload that's edited away.** A too-heavy P3 becomes "to weigh" if its listed rigging goes
  from 60 to 61, and "weighed" if its weight is lowered in the book by hand.
- **No minimum radius.** A reach of 0 m gets 1,500 kg.
- **Late panes.** Both open questions in NOTES.md behave as they say. In the example, `--late P3`
  changes nothing, and doesn't say so.

FAT disks, real power cuts and a real cell couldn't be tried. The job has no input for the pick-up,
the path or the wind.

### What else was tried, with no bug found
- 1,500 random jobs with blocks, late panes and kept weights at the chart's edges, against a
  separate model: the order, every figure, the status, the exit code and which heavy pane is named.
  For 150 of them, weighing afresh gave the same output, with its prompts in lift order.
- Jobs and books that are empty, cut short, doubled or swapped for each other, or have repeated
  fields, odd numbers or odd names. One quibble: a book's tare over a million tonnes isn't refused,
  as NOTES.md suggests, though its entry never counts.
- A book that's reached through a link, or is deleted, cut, replaced or too large to save during a
  run. Eight runs saving different panes at once, `--again` from another run, and 100 kills around a
  save.
- Odd lines in the load file, a hung call, a killed library, a replaced folder, signals, Ctrl-Z, and
  closed or full streams.
- `--status` on 5,000 panes in a chain or a ring took under 1 s, and on 1,000 panes with 500,000
  blocks under 4 s, even with every pane late.
