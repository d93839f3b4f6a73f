#!/usr/bin/env python3
"""Wherever the receiver's folder is, a run reads it, or says why it can't before any prompt."""
import os
import tempfile
from pathlib import Path

from harness import one_pane

KEPT_OUT = "the cell's library isn't allowed into"
NOT_UTF8 = "isn't UTF-8"
LINK_OUT = "is a link out of"


def new_site():
    run = one_pane()
    run.stop()
    return run, run.folder.resolve()


def start(run, site, cell):
    run.start("--book", "book.json", cell=cell, env=os.environ | {"HOME": str(site / "users/me")})


def expect_refusal(run, reason):
    output, errors = run.process.communicate(timeout=60)
    assert (run.process.returncode, output) == (2, ""), errors
    assert reason in errors.splitlines()[-1] and "Then type" not in errors, errors
    assert not (run.folder / "book.json").exists()


def a_folder_that_the_library_cannot_read_is_refused(shared_memory):
    for name, reason in [("users/me", KEPT_OUT), (os.fsdecode(b"rx\xff"), NOT_UTF8),
                         (shared_memory, KEPT_OUT)]:
        run, site = new_site()
        (site / name).mkdir(parents=True, exist_ok=True)
        (site / name / "load").write_text("85\n")
        start(run, site, name)
        expect_refusal(run, reason)

    run, site = new_site()
    (site / "elsewhere").write_text("85\n")
    run.load_file.symlink_to("../elsewhere")
    start(run, site, "receiver")
    expect_refusal(run, LINK_OUT)


with tempfile.TemporaryDirectory(dir="/dev/shm") as folder:
    a_folder_that_the_library_cannot_read_is_refused(Path(folder))
