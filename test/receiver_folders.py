#!/usr/bin/env python3
"""Wherever the receiver's folder is, a run reads it, or says why it can't before any prompt."""
import itertools
import os
import tempfile
from pathlib import Path

from harness import BOOK, ONE_LIFT, one_pane

KEPT_OUT = "the cell's library isn't allowed into"
NOT_UTF8 = "isn't UTF-8"
LINK_OUT = "is a link out of"


def start(site, cell):
    home = site.folder / "users/me"
    return site.start(*BOOK, cell=cell, env=os.environ | {"HOME": str(home)})


def expect_refusal(run, reason):
    output, errors = run.process.communicate(timeout=60)
    assert (run.process.returncode, output) == (2, ""), errors
    assert reason in errors.splitlines()[-1] and "Then type" not in errors, errors
    assert not (run.site.folder / "book.json").exists()


def a_folder_that_the_library_cannot_read_is_refused(shared_memory):
    for name, reason in [("users/me", KEPT_OUT), (os.fsdecode(b"rx\xff"), NOT_UTF8),
                         (shared_memory, KEPT_OUT)]:
        site = one_pane()
        (site.folder / name).mkdir(parents=True, exist_ok=True)
        (site.folder / name / "load").write_text("85\n")
        run = start(site, name)
        expect_refusal(run, reason)

    site = one_pane()
    (site.folder / "elsewhere").write_text("85\n")
    site.load_file.symlink_to("../elsewhere")
    run = start(site, "receiver")
    expect_refusal(run, LINK_OUT)


# Each of these makes a load file in a folder, and returns the file that the receiver writes.
def plain(folder, _site):
    return folder / "load"


def linked_within(folder, _site):
    (folder / "load").symlink_to("latest")
    return folder / "latest"


def linked_within_by_full_path(folder, _site):
    (folder / "load").symlink_to(folder / "latest")
    return folder / "latest"


def linked_out(folder, site):
    (folder / "load").symlink_to(site.folder / "elsewhere")
    return site.folder / "elsewhere"


def any_folder_is_read_or_refused(shared_memory):
    usable = ["receiver", "users/me/rx", "users/you", "-r x", "é\n"]
    others = ["users/me", "users", os.fsdecode(b"rx\xff"), "rx\U0010fe80", shared_memory]
    for name, spelling, make_file, load in itertools.product(
            usable + others, ["relative", "full", "linked"],
            [plain, linked_within, linked_within_by_full_path, linked_out], [None, "lost", "85"]):
        site = one_pane()
        (site.folder / "users/me").mkdir(parents=True)
        folder = Path(tempfile.mkdtemp(dir=name)) if name == shared_memory else site.folder / name
        folder.mkdir(exist_ok=True)
        load_file = make_file(folder, site)
        if load:
            load_file.write_text(f"{load}\n")

        (site.folder / "link").symlink_to(folder)
        relative = "./" + os.path.relpath(folder, site.folder)
        run = start(site, {"relative": relative, "full": folder, "linked": "link"}[spelling])
        case = (name, spelling, make_file.__name__, load)
        said = ""
        for line in run.process.stderr:
            said = line
            if "left to weigh" in line:
                site.load_file = load_file
                run.weigh("P", 85, 705)
                assert run.rows() == [ONE_LIFT], case
                break
        else:
            assert name in others or make_file == linked_out, (case, said)
            assert run.process.wait(timeout=60) == 2, case
            assert not (site.folder / "book.json").exists(), case
            assert any(reason in said for reason in [KEPT_OUT, NOT_UTF8, LINK_OUT]), (case, said)


with tempfile.TemporaryDirectory(dir="/dev/shm") as folder:
    a_folder_that_the_library_cannot_read_is_refused(Path(folder))
    any_folder_is_read_or_refused(Path(folder))
