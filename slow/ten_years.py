#!/usr/bin/env python3
"""A large manager reads ten years of certificates. It takes over a minute, so the gate leaves it out.

Like the scripts in test/, it needs PROGRAM, a free PORT, and an empty database in DATABASE_URL."""
import pathlib
import sys
import time

sys.path.insert(0, str(pathlib.Path(__file__).parent.parent / "test"))
from desk import ADMIN, add_person, every_item, load_ten_years, server, timed

with server():
    (meg_id, meg), (max_id, _) = add_person("manager"), add_person("manager")
    timed("loading", lambda: load_ten_years(20_000, f"case when flue.id % 3 = 0 then {meg_id} else {max_id} end"))

    start = time.monotonic()
    everyones = timed("the administrator's list", lambda: every_item(ADMIN, "/certificates?limit=100"))
    between = time.monotonic()
    hers = timed("the manager's list", lambda: every_item(meg, "/certificates?limit=100"))
    assert time.monotonic() - between <= 2 * (between - start), "the manager's list was too slow"

    assert [item["id"] for item in everyones] == list(range(1, 800_001))
    assert hers == [item for item in everyones if item["flue_id"] % 3 == 0]
