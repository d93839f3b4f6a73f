#!/usr/bin/env python3
"""Checks what becomes of a lift against the gross loads that the receiver showed for it."""
from harness import Run


def example_pane():
    """P3 of example/job.json. The capacity at its reach is 550 kg."""
    return Run([{"name": "W3", "x_m": 12, "y_m": 2}],
               [{"name": "P3", "opening": "W3", "weight_kg": 410, "rigging_kg": 60}],
               chart=[(6, 1500), (10, 900), (14, 550)])


def heavy_rigging_counts_against_the_chart():
    run = example_pane()
    run.reply("tare", 150)
    run.reply("weigh", 560)
    assert run.refusal() == ("glazing: pane P3's measured weight plus rigging is 560.0 kg, "
                             "but the capacity at 10.817 m is 550.0 kg")


def heavy_rigging_is_shown_and_pointed_out():
    run = example_pane()
    run.reply("tare", 100.01)
    run.reply("weigh", 510.01)
    assert run.lines() == [
        "   1  P3    W3        10.817        550.0        410.0       100.1       39.9",
        "Check P3: its rigging measured 100.1 kg, but is listed at 60.0 kg.",
    ]


heavy_rigging_counts_against_the_chart()
heavy_rigging_is_shown_and_pointed_out()
