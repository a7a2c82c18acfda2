#!/usr/bin/env python3
"""Two copies of the server share a database, and many callers write to the same flues at once."""
import random
from concurrent.futures import ThreadPoolExecutor
from datetime import datetime

from desk import ADMIN, PORT, add_person, call, every_item, server

with server(PORT), server(PORT + 1):
    manager_id, manager = add_person("manager")
    sweep_id, sweep = add_person("sweep")
    _, repairer = add_person("repairer")
    term = {"sweep_id": sweep_id, "first_day": "2020-01-01", "last_day": "9999-12-31"}
    call(ADMIN, "/qualifications", term)
    chimney = call(ADMIN, "/chimneys", {"address": "1 Mill Lane", "label": "North"})["id"]
    flues = [call(ADMIN, f"/chimneys/{chimney}/flues", {"label": name})["id"] for name in "ABCD"]
    for flue in flues:
        boiler = {"label": "Boiler", "owner": "Flat 1", "manager_id": manager_id}
        call(ADMIN, f"/flues/{flue}/appliances", boiler)

    def work(job):
        """Returns the entry's id, its flue, its kind and time, and the standing that it left."""
        flue, kind, port = job
        if kind == "repair":
            reply = call(repairer, f"/flues/{flue}/repairs", {"description": "Relined"}, port=port)
            entry, at = reply["repair"]["id"], reply["repair"]["repaired_at"]
        else:
            reply = call(sweep, f"/flues/{flue}/inspections", {"finding": kind}, port=port)
            entry, at = reply["inspection"]["id"], reply["inspection"]["inspected_at"]
        return entry, flue, kind, datetime.fromisoformat(at.rstrip("Z")), reply["standing"]

    # The last flue is left alone.
    choose = random.Random(1).choice
    kinds = ["dangerous", "repair", "repair", "passed", "passed"]
    jobs = [(choose(flues[:-1]), choose(kinds), PORT + n % 2) for n in range(600)]
    with ThreadPoolExecutor(16) as pool:
        entries = sorted(pool.map(work, jobs))

    # Every reply is the one that it would have been if the entries had come one at a time. Work is
    # dated when it's received, so an entry that had to wait can be older than the one before it.
    standing = {flue: "clear" for flue in flues}
    latest = {flue: dict.fromkeys(kinds, datetime.min) for flue in flues}
    for entry, flue, kind, at, answered in entries:
        before, last = standing[flue], latest[flue]
        last[kind] = max(last[kind], at)
        is_repaired = last["dangerous"] < last["repair"]
        if kind == "passed" and is_repaired and last["repair"] < at:
            standing[flue] = "clear"
        elif kind == "dangerous" or before != "clear":
            standing[flue] = "awaiting_reinspection" if is_repaired else "awaiting_repair"
        assert answered == standing[flue], (entry, before, kind, answered)

    flues_shown = [item["flue"] for item in every_item(manager, "/appliances?limit=2")]
    assert {flue["id"]: flue["standing"] for flue in flues_shown} == standing
