# Glazing Lift Sequencer

Orders the lifts of a curtain wall's panes so that none blocks an empty opening, weighs each pane on
the crane's load cell, and prints every lift's reach and margin against the load chart.

## Try it
With a C compiler installed, this builds the program and runs a three-pane job. The script plays the
crew and the radio receiver, and drops the link once, so expect a crash report on the way.

    stet build
    sh example/rehearse.sh tmp/main

It ends with the lift order:

    Lift  Pane  Opening  Reach m  Capacity kg  Measured kg  Rigging kg  Margin kg
       1  P3    W3        10.817        550.0        412.5        60.0       77.5
       2  P2    W2         7.500        900.0        478.0        85.0      337.0
       3  P1    W1         6.000       1500.0        621.0        85.0      794.0

## On site
Run `tmp/main JOB --cell FOLDER`, and keep tmp/main.foreign beside the program.

For each pane, the crew hangs its rigging and types `tare`, and then raises it just clear and types
`weigh`. If the link drops, a reading is no good or the pane measures under half of its listed
weight, that pane starts again from the tare. The order is printed once every pane has passed.
Prompts go to standard error.

A job is refused before any prompt if a pane's listed weight plus listed rigging is over the cell's
range. If the gross load at `weigh` is above that range, the crew is told to set it down, and the
run ends with no order.

The cell is taken to read zero on a bare hook, so the tare is what the rigging weighs. A lift's
rigging is the heavier of that and its listed rigging. A line below the table points out a pane
that's more than 5% from its listed weight, or rigging that's more than 5% over.

It exits with 1 if the job can't be lifted safely, 2 for a mistake in the command, the job file, the
receiver's folder or the book, and 3 if the crew stopped, the job changed, the output was lost or
the book couldn't be kept up to date.

**JOB** is a JSON file like [example/job.json](example/job.json). Lengths are in metres, to three
places, and weights in kilograms, to one.

| Field | What it holds |
|-|-|
| `crane` | The centre of slew on the site plan, within 1,000 km of the plan's origin on each axis |
| `chart` | The capacity at each radius |
| `cell_range_kg` | The most that the load cell is stated to measure |
| `openings` | Each opening's name, and its place on the same plan |
| `panes` | Each pane's name, opening, weight and rigging, and the openings that it `blocks` once it's set |

The file is read again once every pane has been weighed. If it then says something different, or
isn't a valid job, no order is printed, so run it again. A book keeps the weights for that. Layout
alone isn't a change, and a job that came from a pipe, or whose file has gone, gets its order.

**FOLDER** belongs to the cell's radio receiver, which has to keep one line in FOLDER/load: the
gross load in kilograms, or `lost` while the link is down. The C library in cell/ reads that. It's a
stand-in that crashes on `lost`, and has never met a real cell. To use a maker's library, call it
from src/load_cell.c.

The library runs in a sandbox, which keeps it out of the user's home folder itself, any folder above
that, and shared memory (/dev/shm). Such a FOLDER is refused with the reason, before any prompt or
change to the book. So is one whose name isn't UTF-8, or whose load file is a link out of it or is
one that the user may not read. A load that's just missing, garbled or `lost` isn't a reason.

## When a folder moves during a run
A run follows FOLDER if it's a link that's pointed somewhere new, and carries on if its own folder
or the program's is renamed. At most one more attempt fails. The sandbox can't follow such a move,
so the run starts a second copy of the program, with `--relay`, and reads the cell through that.
The copy's library may read only FOLDER. This needs Linux's /proc.

A run can't follow these moves:
- **FOLDER no longer leads to the receiver,** as when it's a full path and a folder on it is
  renamed. Put that back, or leave a link at its old name.
- **FOLDER has become one that would be refused,** as above. Move the receiver or its load file.
- **The program has been parted from main.foreign.** Put them back together.
- **The program has been installed again, as well as something moved.** Undo the move.

By the second attempt, the crew is told that trying again won't help, and what will. The run waits
with its weights, and carries on once that's done.

## Weighing over several runs
    tmp/main JOB --cell FOLDER --book FILE [--again PANE]...
    tmp/main JOB --status [--book FILE]

**`--book FILE`** keeps the weighings in a JSON file, which is created if it's missing. Each is
saved before the next prompt, even if it's too heavy for the chart. The crew is told how many panes
are left, and is asked only for those. With none left, the order is printed without a prompt.

    {"weighings": [{"pane": "P3", "listed_kg": 410.0, "listed_rigging_kg": 60.0,
                    "tare_kg": 60.0, "weight_kg": 412.5}]}

An entry counts only if the job has a pane of exactly that name, listed weight and listed rigging,
its weight is at least half of the listed one, and its weight and tare are each within the cell's
range. Otherwise the pane is weighed again. Entries for panes that aren't in the job stay.

Moving the crane, or changing the chart, an opening or `blocks`, voids no entry. Each one that
counts is checked against the job as it now stands, before any prompt. One that's too heavy for the
chart ends the run, and so does one whose tare plus weight is more than 0.1 kg over the cell's
range.

Runs may share a book, so it's read again before every prompt and before the order. Once it has an
entry that's too heavy for a run's job, that run asks for nothing more, leaves the entry alone and
exits with 1. If a pane is on the hook, the crew is told to set it down, and its weighing is saved
unless that would replace the entry. A prompt that's already showing isn't taken back.

A book doesn't know its job, so give each job its own. Otherwise one job can use or replace the
weights of another's panes that have the same names.

**`--again PANE`** is for a pane that's been replaced or is in doubt, and may be repeated. It
removes the pane's entry before the job is checked on paper. If another run is under way with that
weight, it prints no order.

**`--status`** lists the panes in lift order, without the cell, and writes no file. It exits with 1
if any is too heavy.

    1. P3 for W3: weighed
    2. P2 for W2: too heavy
    3. P1 for W1: to weigh

## When a pane is late
**`--late PANE`** moves a pane back in the lift order, so that the crew can carry on with those that
are on site. It may be repeated, and goes with `--cell` or `--status` and any of their options. The
prompts, the table, the lines below it and the status all follow the new order, and so does the
choice of which heavy pane a refusal names. A name that isn't exactly a pane's is refused.

A late pane goes only when no pane on site is free to, so it isn't always last. A pane that blocks
its opening still has to wait for it, and so does any that waits for that one. In the example, both
of the other panes wait for P3, so `--late P3` changes nothing.

One of several late panes can even move forward, since the others move back too. If P1 blocks P3's
opening and P2 is free, the order P2, P3, P1 becomes P3, P1, P2 with `--late P1 --late P2`.

When its turn comes, a late pane is weighed and checked like any other. If it still hasn't arrived,
the crew types `stop`, so use `--book` to keep the weights until then. The option lasts for one run
and voids no entry. Give it again to get the same order from a later run or from `--status`.

## What the crew has to cover
- **The bare hook.** Check that the cell reads zero on it. If it reads low, heavy rigging is
  understated by as much.
- **A frozen receiver.** The age of a load can't be known. If the receiver freezes as a pane is
  raised, or the pane is still partly on its stillage, a part weight of half or more is used. It
  isn't even pointed out if it's within 5% of the listed weight.
- **The crane's minimum radius.** A reach inside the chart's first row gets that row's capacity,
  however short it is.
- **The pick-up and the path.** Only the reach to each opening is checked, and not the reach at the
  stillage, where the pane is weighed, or along the way.
- **Wind and the hook block.** No allowance is added for either, so the chart has to include them.
- **The listed weights.** They have to fit the chart too, even if the pane would measure lighter, so
  correct one that's wrong in the job file.
- **The book.** It can't tell a figure that was edited by hand, or a pane that was swapped for one
  listed the same. Use `--again` for either. Keep it on a disk with a journal, since on FAT or
  exFAT, as on many memory sticks, a power cut during a save can lose the whole file.
- **The real cell.** The library is a stand-in, so try the program against a known load first.

## What's proved
**The job**
- The crane, chart, cell range and panes are just what the job file says, and each pane has its
  opening's listed place.
- A job file with valid fields is refused only for a repeated name, two panes for one opening, an
  opening that isn't listed, or a chart that's empty, repeats a radius or allows more further out.
- No two panes, or their openings, have the same name once stray spaces and invisible characters
  are left out. Leaving those out is only tested.

**The crane**
- The capacity at a reach is that of the nearest chart row at or beyond it, and is never more than
  the chart allows closer in. There's none past the last row.
- A reach is the distance on the plan, rounded up to a millimetre.
- Each lift's measured weight plus rigging is within the capacity at its opening's reach, and its
  margin is exactly what's left. Its rigging is the heavier of the listed rigging and the tare that
  its weight was measured from, so no margin is more than that tare and weight leave.

**The order**
- Every pane is lifted once, and only after every opening that it blocks has been set. So no pane is
  in the way of a later lift. That holds whichever panes are late.
- A late pane is lifted ahead of a pane on site only if that one blocks an opening that's still
  empty at the late pane's turn.
- A run and `--status` work out the same order from the same job and `--late` options. Late panes
  don't change the rules for any lift's figures.
- The crew isn't asked to hook anything unless the job passes its checks on paper: some order works,
  and every pane's listed weight plus listed rigging fits both the chart and the cell's range. Late
  panes don't change whether it passes.
- Once a job has passed on paper, planning its lifts fails only if the crew stops, a new or kept
  weighing is too heavy, the library says that a raised load is above the cell's range, a weighing
  can't be saved, or the book can't be read.

**The weighing**
- Each lift's weight is from its pane's entry in the book, or else is a reading that was taken for
  that pane, after a successful tare of its own. It's at least half of the pane's listed weight.
- An attempt goes in this order: the crew says that the rigging is hung, the cell is tared, they're
  asked to raise the pane and say that they have, and the cell is read. Once they've been asked to
  raise the pane, only a new attempt can tare again.
- At the keyboard, a step counts as done only on its own word. A prompt is given up only at `stop`
  or the end of input, and isn't repeated after either.

**The book**

These rules are proved for the entries that the program has in memory. Loading them from the file
that `--book` names, and what a save leaves in that file, are only tested.
- A book with valid fields is refused only if it repeats a pane, and its entries are just what it
  says.
- An entry counts just when "Weighing over several runs" says that it does.
- A pane is weighed only if it had no entry that counts as the run began, and nothing is hooked or
  planned if one of those is too heavy.
- The crew is only asked for something if the program has tried to read the book since their last
  reply, and found no entry that's too heavy. That it stops if the file can't be read is only
  tested. No save replaces such an entry, and no order is planned once a save has found one.
- A lift's place in the order follows from the job and the late panes. Its figures follow from the
  job, its tare and its weight by the same rules, whether those were kept or are new.
- The next pane isn't asked for until the last one's save has succeeded, and no order is planned
  after a failed save. Recording or removing a pane's entry changes no other.
- A run uses no entry for a pane that `--again` names, and asks for no pane until the removal has
  been saved.
- Before an order is printed, the book is read again, and it's checked that no entry is too heavy,
  and that every lift's weight and rigging still come from it.
- `--status` never prompts, uses the cell or writes a file. It finds a pane too heavy just when its
  entry would end a run. Once the status is printed, it exits with 0 just when no pane is too heavy.
  That its lines show the right panes, in the right order and with the right words, is only tested.

**The output**
- The table has a row for each planned lift, in order, with each figure under its own heading. It's
  written once, after every pane has passed.
- Before it's written, the job file is read again, and it's checked that it still gives the same
  job, unless it has gone or wasn't a plain file.
- A run with `--cell` exits with 0 only if all of that was written, and with 3 if the write failed.
  A relay isn't such a run.

The proofs stop at the crew's word, the C library's answers and the book's figures, since they can't
know what is on the hook or what it weighs. Nor do they show that a run ends, or that it never
panics.

**Checked on every tare and reading:** it's no further from zero, either way, than the job's
`cell_range_kg`. It's proved that this check has both ends, and that it and the C library are given
the job's range.

**Only tested**
- All of the C code: its reading of the load file, its rounding, its range check on the gross load,
  and its refusal to tare while an earlier call hangs.
- That a tare and its reading add up to no less than the receiver's gross load, to the nearest gram.
- That the session and the earlier weights survive a crash or a hang of the library, or the loss of
  the receiver's folder, and that the late answer of a call that timed out is never used.
- That a run follows a move or says why it can't, and all that's passed to and from a relay. The
  proofs about an attempt stop at the cell's answers, whether or not a relay brought them.
- That a receiver's folder is either read or refused with a reason.
- That the command takes a sound job to its end, and that a stop at a prompt, or a load above the
  range at `weigh`, ends the whole run.
- That the job file's unknown fields, unprintable names and numbers beyond their limits are refused,
  and so are a book's missing or unknown fields and bad numbers.
- Which edits to the job file count as a change, and that the run then exits with 3.
- That a book reads back as it was written, and that no kill, power cut or failing disk loses a
  saved weight, brings back a removed one or spoils the book. Power cuts and disk faults are
  simulated.
- That another run's overload ends a run with 1, names its pane and has a raised pane set down.
- That a run that exits with 2 leaves the book as it was, and that two runs can share one at once.
- That each lift takes the first pane on site that's free to go, or else the first such late one,
  and that a reported ring of blocks is real.
- That the prompts come in lift order, that a refusal names the first heavy pane in that order, and
  that `--late` refuses an unknown name and leaves the book's entries alone.
- The wording of prompts and refusals, the other exit codes, the table's spacing, and the warnings
  below it.
