#!/usr/bin/env python3
"""Runs the largest pattern, and a long course's worth of attempts, through the built server."""
import time
from itertools import product

from harness import invited, move_to, server, signed_in

SIDE = 16
APPRENTICES = 10
ATTEMPTS_EACH = 300

# Every column is different, so this takes all sixteen shafts.
cloth = {"columns": [[row == thread for row in range(SIDE)] for thread in range(SIDE)]}

with server():
    ida = signed_in("ida")
    apprentices = [invited(ida, f"apprentice-{at}") for at in range(APPRENTICES)]

    design = {"title": "🧵" * 60, "brief": "🧵" * 600, "dye": "woad", "cloth": cloth}
    pattern_id = ida.call("patterns/add", design=design)
    move_to(ida, pattern_id, "open")

    # Each attempt moves the threads along by one shaft, so every sixteenth is right.
    for apprentice, number in product(apprentices, range(ATTEMPTS_EACH)):
        threading = [(thread + number) % SIDE for thread in range(SIDE)]
        setup = {"threading": threading, "lifts": cloth["columns"]}
        verdict = apprentice.call(
            "attempts/hand_in", pattern_id=pattern_id, seen=cloth, setup=setup
        )
        grade, wrong = ("extra_credit", 0) if number % SIDE == 0 else ("no_match", 2 * SIDE)
        assert verdict == {"grade": grade, "wrong_crossings": wrong, "shafts": SIDE}, verdict

with server():
    started = time.monotonic()
    assert len(ida.call("attempts/all")) == APPRENTICES * ATTEMPTS_EACH
    results = [(it["attempt_count"], it["best_number"]) for it in ida.call("progress/standings")]
    assert results == [(ATTEMPTS_EACH, 1)] * APPRENTICES, results
    solutions = apprentices[0].call("classmates/solutions", pattern_id=pattern_id)
    assert len(solutions) == APPRENTICES - 1, solutions
    assert len(ida.call("account/addresses")) == APPRENTICES + 1
    assert list(apprentices[0].call("account/addresses").values()) == ["apprentice-0@example.com"]
    count = {"pattern_id": pattern_id, "passed": APPRENTICES, "class_size": APPRENTICES}
    breakdown = {"extra_credit": APPRENTICES, "still_trying": 0}
    assert ida.call("pass_counts/list") == [count | {"breakdown": breakdown}]
    assert apprentices[0].call("pass_counts/list") == [count]
    print(f"After a restart, these lists took {time.monotonic() - started:.2f} s.")

    # The same pattern is then a test piece, on the widest terms. Each fifth attempt is right.
    terms = {"shafts": SIDE, "attempts": 5, "minutes": 180}
    piece_id = ida.call("patterns/add", design=design | {"terms": terms})
    move_to(ida, piece_id, "open")
    for apprentice in apprentices:
        apprentice.call("sittings/start", pattern_id=piece_id, seen=terms)
        for shift in [4, 3, 2, 1, 0]:
            threading = [(thread + shift) % SIDE for thread in range(SIDE)]
            setup = {"threading": threading, "lifts": cloth["columns"]}
            apprentice.call("attempts/hand_in", pattern_id=piece_id, seen=cloth, setup=setup)
    sittings = ida.call("sittings/all")

with server():
    assert len(sittings) == APPRENTICES and ida.call("sittings/all") == sittings, sittings
    for stage in ["closed", "released"]:
        assert apprentices[0].call("classmates/solutions", pattern_id=piece_id) is None
        move_to(ida, piece_id, stage)
    assert len(apprentices[0].call("classmates/solutions", pattern_id=piece_id)) == APPRENTICES - 1
