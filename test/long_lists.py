#!/usr/bin/env python3
"""No list is worked out afresh for each of its pages, whoever reads it.

It counts the rows that Postgres reads, since times would depend on what else is running."""
import time

from desk import ADMIN, add_person, ask_database, every_item, load_ten_years, server

FLUES = 2048


def rows_read():
    """A connection has reported all that it read once it has closed."""
    connections = "select count(*) from pg_stat_activity where usename = user and datname = current_database()"
    deadline = time.monotonic() + 60
    while int(ask_database(connections)) > 1:
        assert time.monotonic() < deadline, "a connection is still open"
        time.sleep(0.05)
    return int(ask_database("""
        select (select sum(seq_tup_read) from pg_stat_user_tables)
          + (select sum(idx_tup_read) from pg_stat_user_indexes)
        """))


def read_list(token, path):
    """Returns its items, and how many rows it took to find them."""
    before = rows_read()
    with server():
        items = every_item(token, path)
    return items, rows_read() - before


# The first manager has every second flue, the next has half of the rest, and so on down to one flue.
with server():
    managers = [add_person("manager") for _ in range(12)]
    shares = [f"when flue.id % {2 << n} = {1 << n} then {id}" for n, (id, _) in enumerate(managers)]
    load_ten_years(FLUES, f"case {' '.join(shares)} end")

for name, count in [("appliances", FLUES * 3), ("certificates", FLUES * 40)]:
    everyones, full_cost = read_list(ADMIN, f"/{name}?limit=100")
    assert len(everyones) == count and full_cost <= 20 * count, (name, full_cost)
    flue_ids = [item["flue"]["id"] if name == "appliances" else item["flue_id"] for item in everyones]

    for n, (_, manager) in enumerate(managers):
        items, cost = read_list(manager, f"/{name}?limit=100")
        print(f"{len(items)} {name}: {cost} rows read", flush=True)
        assert items == [item for item, id in zip(everyones, flue_ids) if id % (2 << n) == 1 << n]

        # A small manager's are found without reading everyone else's.
        is_small = len(items) <= count / 200
        assert cost <= (full_cost / 10 if is_small else full_cost * 3), (name, len(items), cost, full_cost)

# And so are the largest manager's certificates for one flue or appliance.
for query, count in [("flue_id=1", 40), ("appliance_id=1", 10), ("flue_id=2", 0)]:
    items, cost = read_list(managers[0][1], f"/certificates?{query}")
    print(f"{query}: {cost} rows read", flush=True)
    assert len(items) == count and cost <= full_cost / 10, (query, cost)
