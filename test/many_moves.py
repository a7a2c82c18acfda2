#!/usr/bin/env python3
"""The largest moves and handovers, and thousands of carried suspensions. It prints their times."""
from desk import ADMIN, add_person, call, every_item, load, server, text, timed

with server():
    manager_id, manager = add_person("manager")
    sweep_id, sweep = add_person("sweep")
    repairer_id, repairer = add_person("repairer")

    # 4,000 appliances have left flue 1, which is dangerous. Half went to flue 2, which has a history
    # of 10,000 entries, and the rest to a flue each. An unqualified sweep has since passed all of
    # those, and flue 2 a hundred times.
    timed("loading", lambda: load(f"""
        insert into chimney (address, label) values ('1 High St', 'A');
        insert into flue (chimney_id, label) select 1, n from generate_series(1, 2002) n;
        update flue set standing = 'awaiting_repair' where id = 1;
        insert into inspection (flue_id, sweep_id, finding, notes, inspected_at, day)
          values (1, {sweep_id}, 'dangerous', '', '2020-01-01', '2020-01-01');
        insert into inspection (flue_id, sweep_id, finding, notes, inspected_at, day)
          select 2, {sweep_id}, 'passed', '', '2020-01-01', '2020-01-01' from generate_series(1, 9900);
        insert into inspection (flue_id, sweep_id, finding, notes, inspected_at, day)
          select greatest(2, n - 98), {sweep_id}, 'passed', '', '2020-01-03', '2020-01-03'
          from generate_series(1, 2100) n;
        insert into appliance (flue_id, manager_id, label, owner)
          select 1, {manager_id}, 'Boiler', n from generate_series(1, 4000) n;
        analyze;
        """))
    timed("loading", lambda: load(f"""
        insert into move
            (appliance_id, from_flue_id, to_flue_id, repairer_id, description, moved_at, carried_from)
          select id, 1, greatest(2, id - 1998), {repairer_id}, 'Reconnected', '2020-01-02', 1 from appliance;
        update appliance set flue_id = to_flue_id, move_id = move.id, carried_from = 1
          from move where appliance_id = appliance.id;
        analyze;
        """))

    def suspended():
        return len(every_item(manager, "/appliances?suspended=true"))

    assert timed("every carried suspension", suspended) == 4000
    term = {"sweep_id": sweep_id, "first_day": "2020-01-01", "last_day": "9999-12-31"}
    timed("lifting them", lambda: call(ADMIN, "/qualifications", term))
    assert suspended() == 0
    withdrawal = {"from": "2020-01-03"}
    timed("bringing them back", lambda: call(ADMIN, "/qualifications/1/withdrawal", withdrawal, status=200))
    assert suspended() == 4000

    timed("qualifying", lambda: call(ADMIN, "/qualifications", dict(term, first_day="2020-01-04")))
    for finding in ["defective", "passed"]:
        timed("inspecting a crowded flue", lambda: call(sweep, "/flues/2/inspections", {"finding": finding}))
    assert suspended() == 2000

    # The danger is entered again, and reaches all of them. Those on flue 2 take another pass.
    late = {"finding": "dangerous", "inspected_at": "2020-01-01T00:00:00Z"}
    timed("a late danger", lambda: call(sweep, "/flues/1/inspections", late))
    assert suspended() == 4000
    timed("lifting it", lambda: call(sweep, "/flues/2/inspections", {"finding": "passed"}))
    assert suspended() == 2000

    def move(ends, description=text(10_000), status=None, **more):
        body = {"from_flue_id": ends[0], "to_flue_id": ends[1], "description": description, **more}
        return call(repairer, "/appliances/1/moves", body, status=status)

    move((2, 3), "a" * 10_001, status=400)
    trips = [(2, 3), (3, 2)] * 50
    moves = timed("100 dated moves", lambda: [
        move(ends, moved_at=f"2020-01-02T12:00:00.{n:06}Z") for n, ends in enumerate(trips)])

    # The first of those was dated before the passes that freed it.
    assert call(manager, "/appliances/1")["suspension"] == {"flue_id": 1, "next": "reinspection"}

    # Times are kept to the microsecond, so this one would tie with the last.
    tied = move((2, 3), moved_at="2020-01-02T12:00:00.000099400Z", status=409)
    assert tied["code"] == "out_of_order"
    moves += timed("100 moves", lambda: [move(ends) for ends in trips])
    assert move((2, 3), moved_at=moves[-1]["moved_at"], status=409)["code"] == "out_of_order"
    listed = timed("the largest page", lambda: every_item(manager, "/appliances/1/moves?limit=100"))
    assert listed[0]["from_flue_id"] == 1 and listed[1:] == moves

    handover = {"manager_id": manager_id, "owner": text(200)}
    call(ADMIN, "/appliances/1/handover", dict(handover, owner=text(201)), status=400)
    timed("handing over", lambda: call(ADMIN, "/appliances/1/handover", handover, status=200))
    retired = timed("retiring", lambda: call(ADMIN, "/appliances/1/retirement", {}, status=200))
    assert retired["owner"] == text(200) and every_item(manager, "/appliances?retired=true") == [retired]
