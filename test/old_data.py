#!/usr/bin/env python3
"""Starts the built server on data that the last build without test pieces saved.

That has the classic weaves, with the second closed and the third a draft. At Plain weave, Ann passed
and then earned extra credit, Bo missed and then passed, and Cy missed.
"""
import os
import zipfile
from pathlib import Path

from harness import server, signed_in

os.umask(0o077)
zipfile.ZipFile(Path(__file__).with_name("saved_before_test_pieces.zip")).extractall()

with server():
    ida = signed_in("ida")
    patterns = ida.call("patterns/list")
    assert [it["stage"] for it in patterns] == ["open", "closed", "draft"] + ["open"] * 5, patterns
    assert not any(it["design"].get("terms") for it in patterns), patterns

    results = [
        (it["attempt_count"], it["best_number"], *it["verdict"].values(), it["follows_a_pass"])
        for it in ida.call("progress/standings")
    ]
    assert results == [
        (2, 2, "extra_credit", 0, 2, True),
        (2, 2, "passed", 0, 4, False),
        (1, 1, "no_match", 18, 1, False),
    ], results

    counts = [
        (it["passed"], it["class_size"], *it["breakdown"].values())
        for it in ida.call("pass_counts/list")
    ]
    assert counts == [(2, 3, 1, 1)] + [(0, 3, 0, 0)] * 6, counts

    ann, bo, cy = (
        signed_in(name).call("classmates/solutions", pattern_id=patterns[0]["id"])
        for name in ["ann", "bo", "cy"]
    )
    assert [(it["apprentice"], it["setup"]["threading"]) for it in ann + bo] == [
        ("bo", [0, 1, 2, 3, 0, 1]),
        ("ann", [0, 1, 0, 1, 0, 1]),
    ], (ann, bo)
    assert cy is None, cy
