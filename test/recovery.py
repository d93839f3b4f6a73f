#!/usr/bin/env python3
"""Whatever has gone wrong at the cell, the crew can finish the job once the receiver works again.

That takes at most one more failed attempt, and no earlier weight is lost.
"""
import itertools
import os
import shutil
from concurrent.futures import ThreadPoolExecutor

from harness import two_panes

RIGHT_LOAD = {"tare": 85, "weigh": 705}


# Each of these is a state that the cell may be in as the crew answers a prompt.
def working(run, load):
    no_file(run, load)
    run.site.load_file.write_text(f"{load}\n")


def link_lost(run, _load):
    working(run, "lost")


def garbled(run, _load):
    working(run, "7.0.5")


def no_file(run, _load):
    run.site.load_file.parent.mkdir(exist_ok=True)
    run.site.load_file.unlink(missing_ok=True)


def no_folder(run, _load):
    if run.site.load_file.parent.exists():
        shutil.rmtree(run.site.load_file.parent)


def new_folder(run, load):
    no_folder(run, load)
    working(run, load)


def crashed_between_calls(run, load):
    working(run, load)
    run.kill_library()


def hung_for_good(run, load):
    no_file(run, load)
    os.mkfifo(run.site.load_file)


def the_job_is_finished_after(states):
    run = two_panes().start()
    run.weigh("P", 85, 485)

    names = [state.__name__ for state in states]
    coming = [*states, working, working, working]
    for line in run.process.stderr:
        if "Then type" in line:
            assert line.startswith("Q:"), f"a weight was lost after {names}"
            assert coming, f"the session doesn't work after {names}"
            word = "tare" if "Then type tare" in line else "weigh"
            coming.pop(0)(run, RIGHT_LOAD[word])
            run.type(word)

    assert [(row[1], row[5]) for row in run.rows()] == [("P", "400.0"), ("Q", "620.0")], names


quick = [working, link_lost, garbled, no_file, no_folder, new_folder, crashed_between_calls]

# A hang takes the real 10 seconds, so there are fewer of those, and they run side by side.
with_a_hang = [
    states
    for other in quick
    for states in [[other, hung_for_good], [hung_for_good, other], [working, hung_for_good, other]]
]
with ThreadPoolExecutor(len(with_a_hang) + 2) as pool:
    list(pool.map(the_job_is_finished_after, [*with_a_hang, *itertools.product(quick, repeat=3)]))
