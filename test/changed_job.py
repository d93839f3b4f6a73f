#!/usr/bin/env python3
"""Changes the job during a run, in the ways that need real pipes and links."""
import os

from harness import ONE_LIFT, one_pane


def from_a_pipe():
    site = one_pane()
    job = site.folder / "job.json"
    text = job.read_text()
    job.unlink()
    os.mkfifo(job)
    run = site.start()
    job.write_text(text)
    return run, job


def a_job_from_a_pipe_is_read_only_once():
    run, _ = from_a_pipe()
    run.weigh("P", 85, 705)
    assert run.rows() == [ONE_LIFT]

    run, job = from_a_pipe()
    run.reply("tare", 85)
    job.unlink()
    job.write_text("{}")
    run.reply("weigh", 705)
    assert run.rows() == [ONE_LIFT]


def a_job_may_be_moved_and_linked_to():
    run = one_pane().start()
    job = run.site.folder / "job.json"
    run.reply("tare", 85)
    job.symlink_to(job.rename(job.with_name("moved.json")).name)
    run.reply("weigh", 705)
    assert run.rows() == [ONE_LIFT]


def a_job_that_becomes_something_else_has_changed():
    for make in [os.mkfifo, os.mkdir, lambda job: job.symlink_to(os.devnull)]:
        run = one_pane().start()
        job = run.site.folder / "job.json"
        run.reply("tare", 85)
        job.unlink()
        make(job)
        run.reply("weigh", 705)
        output, errors = run.process.communicate(timeout=60)
        assert (run.process.returncode, output) == (3, ""), errors
        assert "the job job.json changed" in errors, errors


a_job_from_a_pipe_is_read_only_once()
a_job_may_be_moved_and_linked_to()
a_job_that_becomes_something_else_has_changed()
