#!/usr/bin/env python3
"""Moves the receiver's folder, the run's or the program's, while a run is under way."""
import itertools
import os
import shutil
import tempfile
from concurrent.futures import ThreadPoolExecutor
from pathlib import Path

from harness import CRASHED, has_reader, two_panes

# A file that one thread is still copying can't be run, so each run links to this copy.
BUILT = Path(os.environ["PROGRAM"])
shutil.copytree(f"{BUILT}.foreign", f"installed/{BUILT.name}.foreign")
shutil.copy(BUILT, "installed")


def after_the_first_pane(cell=lambda site: "link"):
    """Returns a run that has weighed P, with a copy of the program and a link to its receiver."""
    site = two_panes()
    site.programs = site.folder.with_suffix(".bin")
    shutil.copytree("installed", site.programs, copy_function=os.link)
    (site.folder / "link").symlink_to("receiver")
    site.load_file = site.folder / "link/load"

    run = site.start(program=site.programs / BUILT.name, cell=cell(site))
    run.weigh("P", 85, 485)
    assert run.expect_prompt("tare") == "Q"
    return run


def attempt(run, tare=85, gross=705):
    """Answers the prompt that's showing, and returns why Q wasn't weighed, if it wasn't."""
    for word, load in [("tare", tare), ("weigh", gross)]:
        run.site.load_file.write_text(f"{load}\n")
        run.type(word)
        for line in run.process.stderr:
            if "wasn't weighed" in line:
                assert run.expect_prompt("tare") == "Q"
                return line
            if "Then type weigh" in line:
                break
    return None


def expect_to_finish(run, case):
    setback = attempt(run) and attempt(run)
    assert setback is None, (case, setback)
    assert [(row[1], row[5]) for row in run.rows()] == [("P", "400.0"), ("Q", "620.0")], case


def link_dropped(run):
    assert any(CRASHED in attempt(run, tare="lost") for _ in range(2))


def link_dropped_with_the_pane_raised(run):
    assert any(CRASHED in attempt(run, gross="lost") for _ in range(2))


def line_garbled(run):
    assert any("garbled" in attempt(run, gross="7.0.5") for _ in range(2))


def library_killed(run):
    run.kill_library()


def point_link(run, folder):
    (run.site.folder / "link").unlink()
    (run.site.folder / "link").symlink_to(folder)


def link_pointed_elsewhere(run):
    point_link(run, Path(tempfile.mkdtemp(dir=run.site.folder)).name)


def folder_replaced_by_a_link(run):
    folder = (run.site.folder / "link").resolve()
    folder.symlink_to(folder.rename(f"{folder}-moved").name)


def site_renamed(run):
    run.site.folder = run.site.folder.rename(f"{run.site.folder}2")
    run.site.load_file = run.site.folder / "link/load"


def program_renamed(run):
    run.site.programs = run.site.programs.rename(f"{run.site.programs}2")


def the_job_is_finished_after(events):
    run = after_the_first_pane()
    for event in events:
        event(run)
    expect_to_finish(run, [event.__name__ for event in events])


def expect_to_be_told(run, reason, remedy):
    attempt(run)
    for _ in range(2):
        setback = attempt(run)
        assert reason in setback and "Trying again won't help" in setback, setback
        assert remedy in setback and "start again" not in setback, setback


def a_full_path_that_leads_nowhere_is_explained():
    run = after_the_first_pane(cell=lambda site: site.folder / "link")
    old_name = run.site.folder
    site_renamed(run)
    expect_to_be_told(run, "no such folder", "leave a link to it at its old name")
    old_name.symlink_to(run.site.folder)
    expect_to_finish(run, "a full path")


def a_move_to_where_the_library_is_kept_out_is_explained():
    run = after_the_first_pane()
    with tempfile.TemporaryDirectory(dir="/dev/shm") as folder:
        point_link(run, folder)
        expect_to_be_told(run, "isn't allowed into", "in shared memory")
    link_pointed_elsewhere(run)
    expect_to_finish(run, "shared memory")


def a_load_file_that_becomes_a_link_out_is_explained():
    run = after_the_first_pane()
    run.site.load_file.unlink()
    run.site.load_file.symlink_to("../elsewhere")
    expect_to_be_told(run, "is a link out of", "inside the folder")
    run.site.load_file.unlink()
    expect_to_finish(run, "a link out")


def a_program_that_is_parted_from_its_library_is_explained():
    run = after_the_first_pane()
    [library] = run.site.programs.glob("*.foreign")
    moved = library.rename(library.with_name("moved"))
    link_dropped(run)
    expect_to_be_told(run, "can't be started", ".foreign folder back")
    moved.rename(library)
    expect_to_finish(run, "no library")


def a_move_after_the_program_is_installed_again_is_explained():
    run = after_the_first_pane()
    (run.site.programs / BUILT.name).unlink()
    shutil.copy(BUILT, run.site.programs)
    link_pointed_elsewhere(run)
    expect_to_be_told(run, "can't be started", "the receiver too if it has moved")
    point_link(run, "receiver")
    expect_to_finish(run, "installed again")


def a_late_answer_is_never_used_after_a_move():
    run = after_the_first_pane()
    link_pointed_elsewhere(run)
    os.mkfifo(run.site.load_file)
    run.type("tare")
    run.expect_setback("the cell gave no usable answer")
    run.expect_prompt("tare")
    pipe = run.site.load_file.rename(run.site.load_file.with_name("pipe"))
    expect_to_finish(run, "a hang")
    assert not has_reader(pipe), "the hung call outlived the run"


def a_load_above_the_range_still_ends_the_run_after_a_move():
    run = after_the_first_pane()
    link_pointed_elsewhere(run)
    run.site.load_file.write_text("85\n")
    run.type("tare")
    run.reply("weigh", 2000.001)
    assert "over the cell's range of 2000.0 kg" in run.refusal()


EVENTS = [link_dropped, link_dropped_with_the_pane_raised, line_garbled, library_killed,
          link_pointed_elsewhere, folder_replaced_by_a_link, site_renamed, program_renamed]
cases = [
    a_late_answer_is_never_used_after_a_move,
    a_load_above_the_range_still_ends_the_run_after_a_move,
    a_full_path_that_leads_nowhere_is_explained,
    a_move_to_where_the_library_is_kept_out_is_explained,
    a_load_file_that_becomes_a_link_out_is_explained,
    a_program_that_is_parted_from_its_library_is_explained,
    a_move_after_the_program_is_installed_again_is_explained,
]
with ThreadPoolExecutor(4) as pool:
    outcomes = [pool.submit(case) for case in cases] + [
        pool.submit(the_job_is_finished_after, events)
        for count in [1, 2, 3] for events in itertools.product(EVENTS, repeat=count)]
    for outcome in outcomes:
        outcome.result()
