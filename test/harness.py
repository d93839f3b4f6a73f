"""Runs the built program for the scripts here, which play the crew and the radio receiver."""
import errno
import json
import os
import tempfile
from pathlib import Path
from subprocess import PIPE, Popen

CHART = [(10, 1900), (20, 1500), (35, 1100), (60, 900)]
CRASHED = "the cell's library crashed, or read outside the cell's range"

# The row for one_pane(), if it measures what it's listed at.
ONE_LIFT = ["1", "P", "W", "5.000", "1900.0", "620.0", "85.0", "1195.0"]


class Site:
    """A new folder, with a job file and a receiver's folder that has no load yet."""

    def __init__(self, openings, panes, chart=CHART, cell_range=2000):
        self.folder = Path(tempfile.mkdtemp(dir=".")).resolve()
        (self.folder / "job.json").write_text(json.dumps({
            "crane": {"x_m": 3, "y_m": -4},
            "chart": [{"radius_m": radius, "capacity_kg": kg} for radius, kg in chart],
            "cell_range_kg": cell_range,
            "openings": openings,
            "panes": panes,
        }))
        self.load_file = self.folder / "receiver/load"
        self.load_file.parent.mkdir()

    def start(self, *options, replies=PIPE, output=PIPE, program=None, cell="receiver", env=None):
        return Run(self, Popen(
            [program or os.environ["PROGRAM"], "job.json", "--cell", cell, *options],
            cwd=self.folder, env=env, stdin=replies, stdout=output, stderr=PIPE, text=True,
            errors="replace", bufsize=1))


class Run:
    """The program, while it runs at a site."""

    def __init__(self, site, process):
        self.site = site
        self.process = process

    def stop(self):
        """Stops at the prompt that's showing, and expects no order."""
        output, errors = self.process.communicate("stop\n", timeout=60)
        assert (self.process.returncode, output) == (3, ""), errors

    def wait_for(self, *phrases):
        """Returns the next line that has one of these, skipping others such as a crash report."""
        for line in self.process.stderr:
            if any(phrase in line for phrase in phrases):
                return line
        raise AssertionError(f"the program ended before it said one of {phrases}")

    def reply(self, word, load):
        """Answers the next prompt with this on the cell, and returns the pane that it was for."""
        pane = self.expect_prompt(word)
        self.site.load_file.write_text(f"{load}\n")
        self.type(word)
        return pane

    def type(self, word):
        self.process.stdin.write(f"{word}\n")

    def expect_prompt(self, word):
        prompt = self.wait_for("Then type", "wasn't weighed")
        assert f"Then type {word}," in prompt, prompt
        return prompt.split(":")[0]

    def expect_setback(self, reason):
        line = self.wait_for("Then type", "wasn't weighed")
        assert reason in line, line

    def library_processes(self):
        """Returns the id of the process that this run has the C library in, if it has one now."""
        return [child for helper in children(self.process.pid) for child in children(helper)]

    def lines(self):
        """Expects an order with no further prompt, and returns all that's below its headings."""
        output, errors = self.process.communicate(timeout=60)
        assert self.process.returncode == 0, errors
        return output.splitlines()[1:]

    def rows(self):
        return [line.split() for line in self.lines()]

    def refusal(self):
        """Expects the job to be refused with no further prompt, and returns the message."""
        output, errors = self.process.communicate(timeout=60)
        assert (self.process.returncode, output) == (1, ""), output + errors
        assert "Then type" not in errors, errors
        return errors.splitlines()[-1]


def children(parent):
    try:
        listed = Path(f"/proc/{parent}/task/{parent}/children").read_text()
    except (FileNotFoundError, ProcessLookupError):  # A relay may have just been ended.
        return []
    return [int(child) for child in listed.split()]


def has_reader(pipe):
    try:
        os.close(os.open(pipe, os.O_WRONLY | os.O_NONBLOCK))
    except OSError as error:
        assert error.errno == errno.ENXIO, error
        return False
    return True


def one_pane(cell_range=2000):
    return Site([{"name": "W", "x_m": 3, "y_m": 1}],
                [{"name": "P", "opening": "W", "weight_kg": 620, "rigging_kg": 85}],
                cell_range=cell_range)
