#!/usr/bin/env python3
"""The largest requests, and a town's worth of rows. It prints how long each call takes."""
from desk import ADMIN, add_person, call, every_item, load, server, text, timed

with server():
    manager_id, manager = add_person("manager")
    sweep_id, sweep = add_person("sweep")
    repairer_id, repairer = add_person("repairer")

    call(ADMIN, "/accounts", {"name": text(200), "role": "manager"})
    call(ADMIN, "/accounts", {"name": text(201), "role": "manager"}, status=400)
    call(ADMIN, "/accounts", {"name": "a\0b", "role": "manager"}, status=400)
    chimney = call(ADMIN, "/chimneys", {"address": text(200), "label": text(400)[200:]})["id"]
    flue = call(ADMIN, f"/chimneys/{chimney}/flues", {"label": text(200)})["id"]
    appliance = {"label": text(200), "owner": text(200), "manager_id": manager_id}
    call(ADMIN, f"/flues/{flue}/appliances", appliance)
    for _ in range(100):
        call(sweep, f"/flues/{flue}/inspections", {"finding": "passed", "notes": text(10_000)})
    call(sweep, f"/flues/{flue}/inspections", {"finding": "passed", "notes": "a" * 10_001}, status=400)
    call(repairer, f"/flues/{flue}/repairs", {"description": text(10_000)})
    page = timed("the largest page", lambda: call(sweep, f"/flues/{flue}/inspections"))
    assert [item["notes"] for item in page["items"]] == [text(10_000)] * 100

    # 20,000 flues with three appliances each, all of which one sweep has passed. 2,000 of them had
    # been found dangerous and repaired, and the first flue has a history of 10,000 entries.
    timed("loading", lambda: load(f"""
        insert into chimney (address, label) select n || ' High St', 'A' from generate_series(1, 5000) n;
        insert into flue (chimney_id, label)
          select id, n from chimney, generate_series(1, 4) n where id <> {chimney};
        insert into appliance (flue_id, manager_id, label, owner)
          select id, {manager_id}, 'Boiler', n from flue, generate_series(1, 3) n where id <> {flue};
        update flue set standing = 'awaiting_reinspection' where id % 10 = 0;
        insert into inspection (flue_id, sweep_id, finding, notes, inspected_at, day)
          select id, {sweep_id}, 'dangerous', '', '2020-01-01', '2020-01-01' from flue where id % 10 = 0;
        insert into repair (flue_id, repairer_id, description, repaired_at, day)
          select id, {repairer_id}, 'Relined', '2020-01-02', '2020-01-02' from flue where id % 10 = 0;
        insert into inspection (flue_id, sweep_id, finding, notes, inspected_at, day)
          select id, {sweep_id}, 'passed', '', '2020-01-03', '2020-01-03' from flue;
        insert into inspection (flue_id, sweep_id, finding, notes, inspected_at, day)
          select {flue}, {sweep_id}, 'passed', '', '2020-01-03', '2020-01-03'
          from generate_series(1, 10000);
        analyze;
        """))

    def suspended():
        return len(every_item(manager, "/appliances?suspended=true"))

    assert timed("every suspended appliance", suspended) == 6000
    term = {"sweep_id": sweep_id, "first_day": "2020-01-01", "last_day": "9999-12-31"}
    held = timed("qualifying", lambda: call(ADMIN, "/qualifications", term))["id"]
    assert timed("no suspended appliance", suspended) == 0

    for who, kind, body, standing in [
        (sweep, "inspections", {"finding": "dangerous"}, "awaiting_repair"),
        (repairer, "repairs", {"description": "Relined"}, "awaiting_reinspection"),
        (sweep, "inspections", {"finding": "passed"}, "clear"),
    ]:
        reply = timed("adding to a long history", lambda: call(who, f"/flues/{flue}/{kind}", body))
        assert reply["standing"] == standing

    timed("certifying", lambda: call(sweep, f"/inspections/{reply['inspection']['id']}/certificates", {}))
    assert len(timed("certificates", lambda: call(manager, "/certificates"))["items"]) == 1

    path = f"/qualifications/{held}/withdrawal"
    timed("withdrawing", lambda: call(ADMIN, path, {"from": "2020-01-03"}, status=200))
    assert suspended() == 6001

    # The same days again, under a hundred duplicates.
    renewed = call(ADMIN, "/qualifications", term)["id"]
    timed("loading", lambda: load(f"""
        insert into qualification (sweep_id, first_day, last_day)
          select {sweep_id}, '2020-01-01', '9999-12-31' from generate_series(1, 99)
        """))
    reply = timed("withdrawing one", lambda: call(ADMIN, path, {"from": "2020-01-03"}, status=200))
    assert reply["others"] == list(range(renewed, renewed + 100)) and suspended() == 0
    reply = timed("withdrawing all", lambda: call(ADMIN, path, {"from": "2020-01-03", "all": True}, status=200))
    assert reply["others"] == [] and suspended() == 6001

    # A flue that has stayed suspended through 10,000 entries, since a defect came between each
    # repair and the pass after it. The database's rule has to consider every one of those passes.
    stubborn = call(ADMIN, f"/chimneys/{chimney}/flues", {"label": "Stubborn"})["id"]
    other_id, other_sweep = add_person("sweep")
    call(ADMIN, "/qualifications", dict(term, sweep_id=other_id))
    danger = {"finding": "dangerous", "inspected_at": "2020-01-01T00:00:00Z"}
    call(other_sweep, f"/flues/{stubborn}/inspections", danger)
    timed("loading", lambda: load(f"""
        create temporary table work as
          select nextval('work_id') as id, (array['passed', 'repair', 'defective'])[n % 3 + 1] as kind,
            timestamptz '2020-01-02T00:00:00Z' + n * interval '1 second' as at
          from generate_series(1, 9999) n;
        insert into repair (id, flue_id, repairer_id, description, repaired_at, day)
          select id, {stubborn}, {repairer_id}, 'Relined', at, '2020-01-02' from work where kind = 'repair';
        insert into inspection (id, flue_id, sweep_id, finding, notes, inspected_at, day)
          select id, {stubborn}, {other_id}, kind, '', at, '2020-01-02' from work where kind <> 'repair';
        analyze;
        """))
    for who, kind, body, standing in [
        (repairer, "repairs", {"description": "Relined"}, "awaiting_reinspection"),
        (other_sweep, "inspections", {"finding": "passed"}, "clear"),
    ]:
        reply = timed("adding to a long suspension", lambda: call(who, f"/flues/{stubborn}/{kind}", body))
        assert reply["standing"] == standing
