# Reviews

## 2027-01-07, of 19731fa
Two bugs, both seen in the built program. The inputs use example/job.json. "60, 472.5" means that
the receiver's load is 60 at `tare` and 472.5 at `weigh`.

### Bugs, worst first
**1. A run erases an overload that another run has saved, and prints an order with no warning.**
- Input: start `job.json --cell rx --book b.json` as run A, and leave it at its first prompt. Run
  the same command as B, with P3 at 60, 472.5 and P2 at 85, 1000. B exits with 1, since P2's
  capacity is 900 kg. The book has P2 at 915.0, `--status` calls it too heavy, and a third run is
  refused. Now go on with A: P3 at 60, 472.5, P2 at 85, 563, and P1 at 85, 706.
- Right answer: A doesn't ask for P2 or print an order, and the entry stays until `--again P2`.
  NOTES.md lets runs share a book at the same time, and README.md said "A pane is weighed only if it
  has no such entry, and nothing is hooked or planned if one that counts is too heavy."
- What it did: A had the crew raise P2, replaced 915.0 with 478.0, and printed the order with a
  margin of 337.0 kg for P2 and exit 0. `--status` then called every pane weighed. Neither A's
  output nor the book has any trace of the overload.

**2. The session stops working if the receiver comes back through a link to another folder.**
- Input: `mkdir rx; ln -s rx cell`, and run `job.json --cell cell`. Weigh P3 at 60, 472.5. Put
  `lost` in cell/load, and type `tare`. Bring the receiver back with `mkdir rx2; ln -sfn rx2 cell`,
  and try P2 at 85, 563, written to cell/load.
- Right answer: P2 is weighed by the second attempt. SPEC.md says that the session must keep working
  after a dropped link, and rule 7 in NOTES.md says "Once the receiver works again, at most one more
  attempt fails." It does recover if a plain folder is replaced.
- What it did: all 20 attempts failed with "the receiver's load file can't be opened", though
  cell/load was there and a new run of the same command read it. The crew has to stop, which loses
  P3's weight if there's no book. It's the same with no `lost`, or if a plain folder is replaced by
  a link.

### For the owner to decide
These could hurt a user, but aren't counted as bugs. Each was tried.

Not in README.md or NOTES.md:
- **Should a job file that changes during a run stop the order?** With the crane moved to `x_m` -3
  after the first pane, the order still has the old reaches, with no warning. The book is read again
  at the end, but the job isn't.
- **Should FOLDER/load be allowed to be a link out of FOLDER?** Every tare says that the file can't
  be opened, with no hint of why. A link within FOLDER works.
- **Should a run outlast the loss of more than the library?** If the runtime's helper process is
  killed, the next tare ends the run with exit 101. If the library's process is frozen by SIGSTOP,
  each tare times out until it's resumed, and it's never restarted. No load file brought either on.
- **May a late pane move forward?** If P1 blocks P3's opening and P2 is free, the order is P2, P3,
  P1. With `--late P1 --late P2` it's P3, P1, P2, so P1 goes from third to second.

Already named there, and mostly settled by earlier tickets:
- **A cell that reads low.** P3 at -400, 0 passes as 400.0 kg with a margin of 90.0 kg and no
  "Check" line. No tare is pointed out for being too low, however far below zero it is.
- **A part weight.** P3 at 60, 450 passes as 390.0 kg with no "Check" line.
- **An overload that isn't remembered.** After P3 at 60, 2100, `--status` says "to weigh", and the
  next run asks for it again. After 600, 600.1 against a capacity of 550, a later good attempt is
  printed with no mention of the first.
- **An overload that's edited away.** A too-heavy P3 becomes "to weigh" if its listed rigging goes
  from 60 to 61, and "weighed" if its weight is lowered in the book by hand.
- **No minimum radius.** A reach of 0 m gets 1,500 kg.
- **Late panes.** Both open questions in NOTES.md behave as they say. In the example, `--late P3`
  changes nothing, and doesn't say so.

FAT disks, real power cuts and a real cell couldn't be tried. The job has no input for the pick-up,
the path or the wind.

### What else was tried, with no bug found
- 1,500 random jobs with blocks, late panes and kept weights at the chart's edges, against a
  separate model: the order, every figure, the status, the exit code and which heavy pane is named.
  For 150 of them, weighing afresh gave the same output, with its prompts in lift order.
- Jobs and books that are empty, cut short, doubled or swapped for each other, or have repeated
  fields, odd numbers or odd names. One quibble: a book's tare over a million tonnes isn't refused,
  as NOTES.md suggests, though its entry never counts.
- A book that's reached through a link, or is deleted, cut, replaced or too large to save during a
  run. Eight runs saving different panes at once, `--again` from another run, and 100 kills around a
  save.
- Odd lines in the load file, a hung call, a killed library, a replaced folder, signals, Ctrl-Z, and
  closed or full streams.
- `--status` on 5,000 panes in a chain or a ring took under 1 s, and on 1,000 panes with 500,000
  blocks under 4 s, even with every pane late.

## 2027-01-07, second review, of 16fc124
This looked where the first didn't: paths, the environment, long sessions and a live receiver. It
found two more bugs, both seen in the built program. The code hasn't changed since the first review,
so its two are still open. The inputs are written as they are above.

### Bugs, worst first
**3. Once the folder that a run is in has been renamed, a dropped link ends the session for good.**
- Input: in a folder `site` that holds job.json and rx, run `job.json --cell rx`, with the program
  kept elsewhere. Weigh P3 at 60, 472.5. Rename `site` to `site2`. Put `lost` in rx/load and type
  `tare`. Then put 85 in rx/load, and try P2 again.
- Right answer: P2 is weighed by the second attempt. SPEC.md says that the session must keep working
  after a dropped link, and so does rule 7 in NOTES.md. The rename alone does no harm: if the link
  stays up, the run reads the cell, saves its book and prints the order.
- What it did: all 20 tares failed, the last with "the receiver's load file can't be opened", though
  a new run in `site2` read it at once. It recovers if the old name is put back, but nothing tells
  the crew so. Stopping loses P3's weight if there's no book. Unlike bug 2, no link is involved, and
  the receiver's folder is the same one throughout.
- The session is also lost if it's the program's folder that was renamed, with main.foreign still
  beside the program. The crew is then told each time that the library crashed.

**4. A receiver's folder in shared memory is accepted, but never read.**
- Input: `mkdir /dev/shm/rx; echo 60 > /dev/shm/rx/load`, run `job.json --cell /dev/shm/rx`, and
  type `tare`. That's a usual place on Linux for a file that's rewritten all day.
- Right answer: the cell is tared, since README.md asks only that FOLDER/load has one line. If such
  a folder can't be used, it should be refused with exit 2 before the crew hangs anything, as a
  missing one is.
- What it did: all 20 tares failed with "the receiver's load file can't be opened. Set it down and
  start again", with no hint of why. A new run does the same, so no pane can ever be weighed. A job
  and a book in that folder are read without trouble.
- It's the same through a link to that folder, if FOLDER is the user's home folder itself (as with
  `--cell .` there), or if its name isn't UTF-8. A folder inside the home folder works.

### For the owner to decide
These could hurt a user, but aren't counted as bugs. Each was tried.
- **Should the crew be asked to raise a load that the cell has already shown is too much?** P3's
  capacity is 550 kg. At -5, 1999 they're told that the library "crashed, or read outside the
  cell's range" and to start again, as NOTES.md allows. A later 60, 472.5 gives an order with no
  mention of it. At 0, 1999 the run would have ended. After a tare of 1900 they're still told to
  raise the pane.
- **Should a book know which job it's for?** A second facade with other openings, but panes named
  and listed the same, got its whole order from the first one's book with nothing weighed. If its
  P3 is listed differently, weighing that replaces the first job's entry, even a too-heavy one, and
  the first job's status then says "to weigh". Both follow README.md's rules for an entry.
- **Should an overload be told before it's saved?** With run A suspended in the middle of a save,
  run B weighed P3 at 60, 900. For the 30 s until A was resumed, B said only that it was waiting for
  a lock, with the pane on the hook.

### What else was tried, with no bug found
- 1,500 failures in a row in one session, for each of a drop at `tare`, a drop at `weigh`, a missing
  load file and a reading beyond the range. Each recovered at once, with no leak or slowing.
- 300 panes against a receiver that writes without pause: in place a byte at a time, by rename, or
  by deleting the file first. No weight was wrong.
- A drop after the job file was deleted or replaced, or the program was installed again. The
  receiver's folder replaced by a file, or lost with its parent, and then brought back.
- Odd paths for the receiver and the book, a book behind a dangling or changed link, and its folder
  swapped for a copy during a run. A job from a pipe, replies from a terminal or a non-blocking
  pipe, and an empty environment. No process outlives a kill during a hang.
- Pane names that look like options, paths or lists, after `--late` and `--again`. Every Unicode
  character came back unchanged from a saved book. One quibble: U+2800, a blank braille cell, counts
  as visible, so "P2" and "P2" followed by it can both be panes.
- `--status` on facades listed from the top down took 1 s for 10,000 panes that each block all
  those below, and under 4 s for 25,600 that each block one. A trace showed that it writes no file.

Not tried: a user other than root, so no case of file permissions.
