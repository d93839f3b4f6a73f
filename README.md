# Glazing Lift Sequencer

This command plans the crane lifts for the glass panes of a curtain wall. The site engineer gives it
the openings, the panes, the crane's position and its load chart. It orders the lifts so that no
pane blocks an empty opening, has the crew weigh each pane on the hook's load cell, and prints every
lift's reach and margin. If any lift would be over the chart, it prints no order.

## Try it
You need Stet and a C compiler. These commands build the program and run the three-pane job in
[example/job.json](example/job.json), with a script that plays the crew and the load cell.

    stet build
    sh example/rehearse.sh tmp/main

The program prompts twice for each pane. The lines that start with `>` are the crew's replies.

    P3: hang its rigging on the hook, with no pane. Then type tare, or stop.
    > tare (the cell shows 60)
    P3: raise it just clear of the stillage. Then type weigh, or stop.
    > weigh (the cell shows 472.5)

The script drops the cell's radio link once, so you'll see a crash report, and P2 is weighed again.
The run ends with the lift order.

    Lift  Pane  Opening  Reach m  Capacity kg  Measured kg  Rigging kg  Margin kg
       1  P3    W3        10.817        550.0        412.5        60.0       77.5
       2  P2    W2         7.500        900.0        478.0        85.0      337.0
       3  P1    W1         6.000       1500.0        621.0        85.0      794.0

## Running a job on site
    tmp/main JOB --cell FOLDER [--book FILE [--again PANE]...] [--late PANE]...
    tmp/main JOB --status [--book FILE] [--late PANE]...

Keep tmp/main.foreign beside the program. FOLDER is where the cell's radio receiver writes its load.
JOB is a JSON file like the example. Its lengths are in metres, to three places, and its weights are
in kilograms, to one.

| Field | What it holds |
|-|-|
| `crane` | The centre of slew on the site plan, within 1,000 km of the plan's origin on each axis |
| `chart` | The capacity at each radius. A reach between two rows gets that of the longer one |
| `cell_range_kg` | The most that the load cell is stated to measure |
| `openings` | Each opening's name, and its place on the same plan |
| `panes` | Each pane's name, opening, weight and rigging, and the openings that it `blocks` once it's set |

The job is first checked on paper. It's refused before any prompt if no order works, or if a pane's
listed weight plus listed rigging is over the chart or the cell's range.

The crew then weighs the panes in lift order. If the link drops, a reading is no good or a pane
measures under half of its listed weight, that pane starts again from the tare. The run ends at once
if the crew types `stop`, a pane measures too heavy for the chart, or the load at `weigh` is above
the cell's range. The prompts go to standard error, and the order goes to standard output.

The cell is taken to read zero on a bare hook, so the tare is what the rigging weighs. A lift counts
the heavier of that and its listed rigging. A line below the table points out a pane that's more
than 5% from its listed weight, or rigging that's more than 5% over.

The job file is read again before the order is printed. If it has changed, there's no order, and you
have to run the job again.

| Exit code | What it means |
|-|-|
| 0 | The whole order was printed, or a status in which no pane is too heavy |
| 1 | The job can't be lifted safely |
| 2 | There's a mistake in the command, the job file, the receiver's folder or the book |
| 3 | The crew stopped, the job changed, the output was lost or the book couldn't be kept up to date |

## How the order is chosen
A pane is free to go once every opening that it blocks has been set. Each lift takes the first pane
in the job file that is free to go, so your own order is kept wherever the blocks allow it. In the
example, P1 blocks P2's opening and P2 blocks P3's, so P3 goes first.

If a pane hasn't arrived, **`--late PANE`** moves it back, so that the crew can carry on with the
others. A late pane goes only when no pane on site is free to, and then the first free one in the
file goes. It isn't always last, since a pane that blocks its opening still has to wait for it. In
the example, `--late P3` changes nothing.

When its turn comes, a late pane is weighed like any other. If it still hasn't arrived, the crew
types `stop`, so use a book to keep the weights until then. The option lasts for one run, so give it
again to get the same order from a later run or from `--status`.

## Weighing over several runs
**`--book FILE`** keeps the weighings in a JSON file, which is created if it's missing. Each one is
saved before the next prompt, even if it's too heavy for the chart. A later run says how many panes
are left, and asks only for those. A book doesn't know its job, so give each job its own.

    {"weighings": [{"pane": "P3", "listed_kg": 410.0, "listed_rigging_kg": 60.0,
                    "tare_kg": 60.0, "weight_kg": 412.5}]}

An entry counts only if the job has a pane of exactly that name, listed weight and listed rigging,
its weight is at least half of the listed one, and its weight and tare are each within the cell's
range. Otherwise the pane is weighed again. So you can move the crane, or change the chart, the
openings or the blocks, and keep every weight.

Each entry that counts is checked against the job as it now stands. It's too heavy if it's over the
chart, or if its tare plus weight is more than 0.1 kg over the cell's range. Runs may share a book,
so it's read again before every prompt and before the order. Once it has an entry that's too heavy,
the run asks for nothing more, has any raised pane set down, and exits with 1.

**`--again PANE`** removes a pane's entry, so that it's weighed again. Use it for a pane that has
been replaced or is in doubt.

**`--status`** lists the panes in lift order, without using the cell or writing a file.

    1. P3 for W3: weighed
    2. P2 for W2: too heavy
    3. P1 for W1: to weigh

## What the crew has to cover
- **The bare hook.** Check that the cell reads zero on it. If it reads low, heavy rigging is
  understated by as much.
- **A frozen receiver.** The age of a load can't be known. If the receiver freezes as a pane is
  raised, or the pane is still partly on its stillage, a part weight of half or more is used. It
  isn't even pointed out if it's within 5% of the listed weight.
- **The crane's minimum radius.** A reach inside the chart's first row gets that row's capacity,
  however short it is.
- **The pick-up and the path.** Only the reach to each opening is checked, and not the reach at the
  stillage, where the pane is weighed, or along the way.
- **Wind and the hook block.** No allowance is added for either, so the chart has to include them.
- **The listed weights.** They have to fit the chart too, even if the pane would measure lighter, so
  correct one that's wrong in the job file.
- **The book.** It can't tell a figure that was edited by hand, or a pane that was swapped for one
  listed the same. Use `--again` for either. Keep it on a disk with a journal, since on FAT or
  exFAT, as on many memory sticks, a power cut during a save can lose the whole file.
- **The real cell.** The library is a stand-in, so try the program against a known load first.

## The receiver and the cell's library
The receiver has to keep one line in FOLDER/load, which is the gross load in kilograms, or `lost`
while the link is down. The C library in cell/ reads that line. It's a stand-in that crashes on
`lost`, and has never met a real cell. To use a maker's library, call it from src/load_cell.c.

The library runs in a sandbox, which keeps it out of the user's home folder itself, any folder above
that, and shared memory (/dev/shm). Such a FOLDER is refused with the reason, before any prompt. So
is one whose name isn't UTF-8, or whose load file is a link out of it or may not be read.

A run carries on if FOLDER is a link that's pointed somewhere new, or if its own folder or the
program's is renamed. The sandbox can't follow such a move, so the run starts a second copy of the
program with `--relay`, and reads the cell through that. **The only program that it may start is
that copy of itself,** whose library may read only FOLDER. This needs Linux's /proc. If a run can't
follow a move, it tells the crew what to put right, and keeps its weights while it waits.

## What's proved
The compiler proves these rules for every input. They take the crew's word, the C library's answers
and the book's entries in memory as they're given. They don't say that a run ends or never crashes.

- The crane, the chart, the cell's range and the panes are just what the job file says.
- A reach is the distance on the plan, rounded up to a millimetre. Its capacity is that of the
  nearest chart row at or beyond it, and there's none past the last row.
- Each lift's measured weight plus rigging is within its capacity, and its margin is what's left.
- Every pane is lifted once, and only after every opening that it blocks has been set. A late pane
  never goes ahead of a pane on site that's free to go.
- The crew is asked for nothing unless the job passes on paper and no kept weighing is too heavy.
- Each weight comes from its pane's entry, or from a reading after a tare of its own. The crew says
  that the rigging is hung before that tare, and that the pane is raised before that reading.
- No lift uses a weight that's under half of the listed one, or an entry that `--again` has named.
- With a book, the next pane isn't asked for until the last one's save has succeeded, and no save
  replaces an entry that's too heavy. Each prompt follows a new attempt to read the book, which
  found no such entry.
- Before an order is printed, a last check has found each of its weighings in the book, if there is
  one, and no overload. If the job came from a plain file that's still there, it gave the same job
  when it was read again.
- The table has a row for each lift, in order, with each figure under its own heading. A run exits
  with 0 only if all of it was written.
- `--status` never prompts, uses the cell or writes a file. It works out the same order as a run,
  and finds a pane too heavy just when its entry would end a run.

Every tare and reading is also **checked as it arrives**, to be within the job's `cell_range_kg`.

## What's only tested
- All of the C code is only tested, including how it reads, rounds and checks a load.
- Tests show that a run survives a crash, a hang or a moved folder, that a relay passes on what it's
  given, and that a folder that can't be read is refused.
- Tests cover loading the book from its file, what a save leaves in that file, and sharing it
  between runs. Kills, power cuts and failing disks are simulated.
- Tests show that a sound job is taken to its end, that each lift takes the first free pane, and
  which ending wins when several things go wrong.
- Tests cover the refusal of bad fields, bad numbers and names that look the same, and which edits
  to a job count as a change.
- The wording of the prompts and messages, the lines of the status, the warnings below the table and
  most uses of the exit codes 1, 2 and 3 are only tested.

## Working on the code
src/main.stet is the command, and each module beside it starts by saying what it's for. A run goes
from run.stet through plan.stet to weighing.stet. The tests in src/scenes/ run the whole command on
a simulated machine, and the scripts in test/ run the built program with the real C library.
[NOTES.md](NOTES.md) has the rules that must always hold, and the finer ones that this page leaves
out. These commands check a change.

    stet prove --thorough
    stet test --thorough --scripts
