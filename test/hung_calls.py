#!/usr/bin/env python3
"""Makes the real C library hang, by having it open a named pipe in place of the load file."""
import os
import time
from concurrent.futures import ThreadPoolExecutor

from harness import CRASHED, ONE_LIFT, has_reader, one_pane

BUSY = "the cell is still busy with an earlier call"


def hang(run, word):
    """Answers the next prompt and lets its call time out. Returns the pipe that it's waiting on."""
    run.expect_prompt(word)
    run.site.load_file.unlink(missing_ok=True)
    os.mkfifo(run.site.load_file)
    start = time.monotonic()
    run.type(word)
    run.expect_setback("the cell gave no usable answer")
    assert time.monotonic() - start >= 9.9, "the cell is allowed 10 seconds"
    return run.site.load_file.rename(run.site.load_file.with_name("pipe"))


def weigh_once_free(run, meanwhile=(BUSY,)):
    """The hung call may not quite have ended by the first tare, so the crew may need a second."""
    for _ in range(2):
        run.reply("tare", 85)
        line = run.wait_for("Then type", "wasn't weighed")
        if not any(reason in line for reason in meanwhile):
            break

    assert "Then type weigh," in line, line
    run.site.load_file.write_text("705\n")
    run.type("weigh")
    assert run.rows() == [ONE_LIFT]


def a_late_tare_is_never_the_zero():
    run = one_pane().start()
    pipe = hang(run, "tare")
    pipe.write_text("400\n")  # As if half of the pane were on the hook by now.
    weigh_once_free(run)


def a_late_reading_is_never_the_weight():
    run = one_pane().start()
    run.reply("tare", 85)
    pipe = hang(run, "weigh")
    pipe.write_text("400\n")
    weigh_once_free(run)


def a_hang_that_ends_in_a_crash_leaves_the_session_working():
    run = one_pane().start()
    pipe = hang(run, "tare")
    pipe.write_text("lost\n")
    weigh_once_free(run, meanwhile=[BUSY, CRASHED])  # A tare may be under way as it crashes.


def a_call_that_never_ends_costs_one_more_tare(word):
    run = one_pane().start()
    if word == "weigh":
        run.reply("tare", 85)
    pipe = hang(run, word)

    # The receiver is working again, so only the hung call is a reason to refuse this tare.
    run.reply("tare", 85)
    run.expect_setback(BUSY)
    assert not has_reader(pipe), "the hung call could still answer"

    run.weigh("P", 85, 705)
    assert run.rows() == [ONE_LIFT]


def the_crew_can_stop_during_a_hang():
    run = one_pane().start()
    hang(run, "tare")
    run.stop()


# Each waits out the real time limit, so they run side by side.
cases = [
    a_late_tare_is_never_the_zero,
    a_late_reading_is_never_the_weight,
    a_hang_that_ends_in_a_crash_leaves_the_session_working,
    lambda: a_call_that_never_ends_costs_one_more_tare("tare"),
    lambda: a_call_that_never_ends_costs_one_more_tare("weigh"),
    the_crew_can_stop_during_a_hang,
]
with ThreadPoolExecutor(len(cases)) as pool:
    for outcome in [pool.submit(case) for case in cases]:
        outcome.result()
