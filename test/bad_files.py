#!/usr/bin/env python3
"""Checks that the built server won't start on a bad catalog or an impossible instrument."""
import subprocess

from support import server

STAR = ("a", 1, 2, 0, 0, 9)


def check_refused(stars, instrument, words):
    server.write_files(stars, instrument)
    run = subprocess.run(server.command(), capture_output=True, text=True, timeout=30)
    assert run.returncode == 2 and words in run.stderr and not run.stdout, run


check_refused([("a", 1, 95, 0, 0, 9)], server.sample_instrument(), "line 2")
check_refused([STAR, STAR], server.sample_instrument(), "two stars")
check_refused([STAR], dict(server.sample_instrument(), pivot_y=0), "pivot")
