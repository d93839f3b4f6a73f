"""Runs the built program for the scripts here, which play the crew and the radio receiver."""
import errno
import json
import os
import signal
import subprocess
import tempfile
from contextlib import suppress
from pathlib import Path
from subprocess import PIPE, Popen

BOOK = ["--book", "book.json"]
CHART = [(10, 1900), (20, 1500), (35, 1100), (60, 900)]
CRASHED = "the cell's library crashed, or read outside the cell's range"

# The row for one_pane(), if it measures what it's listed at.
ONE_LIFT = ["1", "P", "W", "5.000", "1900.0", "620.0", "85.0", "1195.0"]


class Site:
    """A new folder, with a job file and a receiver's folder that has no load yet."""

    def __init__(self, openings, panes, chart=CHART, cell_range=2000):
        self.folder = Path(tempfile.mkdtemp(dir=".")).resolve()
        (self.folder / "job.json").write_text(json.dumps({
            "crane": {"x_m": 3, "y_m": -4},
            "chart": [{"radius_m": radius, "capacity_kg": kg} for radius, kg in chart],
            "cell_range_kg": cell_range,
            "openings": openings,
            "panes": panes,
        }))
        self.load_file = self.folder / "receiver/load"
        self.load_file.parent.mkdir()

    def start(self, *options, replies=PIPE, output=PIPE, program=None, cell="receiver", env=None):
        return Run(self, Popen(
            [program or os.environ["PROGRAM"], "job.json", "--cell", cell, *options],
            cwd=self.folder, env=env, stdin=replies, stdout=output, stderr=PIPE, text=True,
            errors="replace", bufsize=1))

    def status(self, *options):
        """Returns the exit code of --status, and each pane's name and progress, in lift order."""
        done = subprocess.run([os.environ["PROGRAM"], "job.json", "--status", *options],
                              cwd=self.folder, capture_output=True, text=True, timeout=60)
        lines = done.stdout.splitlines()
        return done.returncode, [(line.split()[1], line.split(": ")[1]) for line in lines]


class Run:
    """The program, while it runs at a site."""

    def __init__(self, site, process):
        self.site = site
        self.process = process

    def stop(self):
        """Stops at the prompt that's showing, and expects no order."""
        output, errors = self.process.communicate("stop\n", timeout=60)
        assert (self.process.returncode, output) == (3, ""), errors

    def wait_for(self, *phrases):
        """Returns the next line that has one of these, skipping others such as a crash report."""
        for line in self.process.stderr:
            if any(phrase in line for phrase in phrases):
                return line
        raise AssertionError(f"the program ended before it said one of {phrases}")

    def reply(self, word, load):
        """Answers the next prompt with this on the cell, and returns the pane that it was for."""
        pane = self.expect_prompt(word)
        self.site.load_file.write_text(f"{load}\n")
        self.type(word)
        return pane

    def weigh(self, pane, tare, gross):
        """Makes one attempt, which has to be for this pane, with these loads on the cell."""
        assert self.reply("tare", tare) == pane
        assert self.reply("weigh", gross) == pane

    def type(self, word):
        self.process.stdin.write(f"{word}\n")

    def expect_prompt(self, word):
        prompt = self.wait_for("Then type", "wasn't weighed")
        assert f"Then type {word}," in prompt, prompt
        return prompt.split(":")[0]

    def expect_setback(self, reason):
        line = self.wait_for("Then type", "wasn't weighed")
        assert reason in line, line

    def library_processes(self):
        """Returns the id of the process that this run has the C library in, if it has one now."""
        return [child for helper in children(self.process.pid) for child in children(helper)]

    def kill_library(self):
        for process_id in self.library_processes():
            with suppress(ProcessLookupError):  # It may have just crashed by itself.
                os.kill(process_id, signal.SIGKILL)

    def lines(self):
        """Expects an order with no further prompt, and returns all that's below its headings."""
        output, errors = self.process.communicate(timeout=60)
        assert self.process.returncode == 0, errors
        return output.splitlines()[1:]

    def rows(self):
        return [line.split() for line in self.lines()]

    def refusal(self):
        """Expects the job to be refused with no further prompt, and returns the message."""
        output, errors = self.process.communicate(timeout=60)
        assert (self.process.returncode, output) == (1, ""), output + errors
        assert "Then type" not in errors, errors
        return errors.splitlines()[-1]


def children(parent):
    try:
        listed = Path(f"/proc/{parent}/task/{parent}/children").read_text()
    except (FileNotFoundError, ProcessLookupError):  # A relay may have just been ended.
        return []
    return [int(child) for child in listed.split()]


def has_reader(pipe):
    try:
        os.close(os.open(pipe, os.O_WRONLY | os.O_NONBLOCK))
    except OSError as error:
        assert error.errno == errno.ENXIO, error
        return False
    return True


def one_pane(cell_range=2000):
    return Site([{"name": "W", "x_m": 3, "y_m": 1}],
                [{"name": "P", "opening": "W", "weight_kg": 620, "rigging_kg": 85}],
                cell_range=cell_range)


def two_panes():
    """P weighs 400 kg and goes first, and Q weighs 620 kg. Each has 85 kg of rigging."""
    return Site([{"name": name, "x_m": 3, "y_m": 1} for name in ["W", "X"]],
                [{"name": "P", "opening": "W", "weight_kg": 400, "rigging_kg": 85},
                 {"name": "Q", "opening": "X", "weight_kg": 620, "rigging_kg": 85}])


def random_facade(rng, count, most_blocks, listed=lambda: {"weight_kg": 500, "rigging_kg": 80}):
    """Returns openings and panes. Until they're shuffled, a pane only blocks earlier openings."""
    openings = [{"name": f"W{n}", "x_m": rng.randint(-40, 40), "y_m": rng.randint(0, 30)}
                for n in range(count)]
    panes = [{"name": f"P{n}", "opening": f"W{n}", **listed(),
              "blocks": [f"W{other}" for other in rng.sample(range(n), min(n, most_blocks))]}
             for n in range(count)]
    return openings, panes
