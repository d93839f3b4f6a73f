#!/usr/bin/env python3
"""Moves the receiver's folder, the run's or the program's, while a run is under way."""
import os
import shutil
from pathlib import Path

from harness import CRASHED, Run


def after_the_first_pane(cell=lambda run: "link"):
    """Returns a run that has weighed P, with a copy of the program and a link to its receiver."""
    run = Run([{"name": name, "x_m": 3, "y_m": 1} for name in ["W", "X"]],
              [{"name": "P", "opening": "W", "weight_kg": 400, "rigging_kg": 85},
               {"name": "Q", "opening": "X", "weight_kg": 620, "rigging_kg": 85}])
    run.stop()
    run.folder = run.folder.resolve()
    run.programs = run.folder.with_suffix(".bin")
    built = Path(os.environ["PROGRAM"])
    shutil.copytree(f"{built}.foreign", run.programs / f"{built.name}.foreign")
    (run.folder / "link").symlink_to("receiver")
    run.load_file = run.folder / "link/load"

    run.start(program=shutil.copy(built, run.programs), cell=cell(run))
    run.reply("tare", 85)
    run.reply("weigh", 485)
    assert run.expect_prompt("tare") == "Q"
    return run


def attempt(run, tare=85, gross=705):
    """Answers the prompt that's showing, and returns why Q wasn't weighed, if it wasn't."""
    for word, load in [("tare", tare), ("weigh", gross)]:
        run.load_file.write_text(f"{load}\n")
        run.type(word)
        for line in run.process.stderr:
            if "wasn't weighed" in line:
                assert run.expect_prompt("tare") == "Q"
                return line
            if "Then type weigh" in line:
                break
    return None


def expect_to_finish(run, case):
    setback = attempt(run) and attempt(run)
    assert setback is None, (case, setback)
    assert [(row[1], row[5]) for row in run.rows()] == [("P", "400.0"), ("Q", "620.0")], case


def link_dropped(run):
    assert CRASHED in attempt(run, tare="lost")


def link_pointed_elsewhere(run):
    link = run.folder / "link"
    folder = f"{os.readlink(link)}2"
    (run.folder / folder).mkdir()
    link.unlink()
    link.symlink_to(folder)


def site_renamed(run):
    run.folder = run.folder.rename(f"{run.folder}2")
    run.load_file = run.folder / "link/load"


def program_renamed(run):
    run.programs = run.programs.rename(f"{run.programs}2")


def the_job_is_finished_after(events):
    run = after_the_first_pane()
    for event in events:
        event(run)
    expect_to_finish(run, [event.__name__ for event in events])


the_job_is_finished_after([link_dropped, link_pointed_elsewhere])
the_job_is_finished_after([site_renamed, link_dropped])
the_job_is_finished_after([program_renamed, link_dropped])
