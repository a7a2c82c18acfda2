"""What the scripts share: starting the built program, and calling it."""
import contextlib
import json
import os
import subprocess
import time
import urllib.error
import urllib.request

ADMIN = "the-admin-token-for-scripts"
PORT = int(os.environ["PORT"])


def call(token, path, body=None, status=None, port=PORT):
    """Sends a GET, or a POST if there's a body, and insists on the status."""
    request = urllib.request.Request(
        f"http://127.0.0.1:{port}{path}",
        data=None if body is None else json.dumps(body).encode(),
        headers={"authorization": f"Bearer {token}", "content-type": "application/json"},
    )
    try:
        reply = urllib.request.urlopen(request, timeout=60)
    except urllib.error.HTTPError as refusal:
        reply = refusal
    text = reply.read()
    assert reply.status == (status or (200 if body is None else 201)), (path, reply.status, text)
    return json.loads(text)


def every_item(token, path):
    """Reads all of a list's pages. The path has to have a query."""
    items, after = [], ""
    while after is not None:
        page = call(token, f"{path}&after={after}")
        items += page["items"]
        after = page.get("next")
    return items


def add_person(role):
    account = call(ADMIN, "/accounts", {"name": role, "role": role})["id"]
    return account, call(ADMIN, f"/accounts/{account}/token", {})["token"]


def timed(name, action):
    start = time.monotonic()
    result = action()
    print(f"{name}: {time.monotonic() - start:.2f} s", flush=True)
    return result


def load(statements):
    command = ["psql", "-q", "-1", "-v", "ON_ERROR_STOP=1", os.environ["DATABASE_URL"]]
    subprocess.run(command + ["-c", statements, "-c", "analyze"], check=True)


def ask_database(query):
    command = ["psql", "-At", os.environ["DATABASE_URL"], "-c", query]
    return subprocess.run(command, check=True, capture_output=True, text=True).stdout


# These characters take four bytes each, and twelve once they're escaped. They're all different,
# so that the database can't compress them.
def text(size):
    return "".join(chr(0x20000 + n * 7919 % 40_000) for n in range(size))


@contextlib.contextmanager
def server(port=PORT):
    settings = dict(os.environ, PORT=str(port), ADMIN_TOKEN=ADMIN, TZ="UTC")
    process = subprocess.Popen([os.environ["PROGRAM"]], env=settings)
    try:
        deadline = time.monotonic() + 60
        while True:
            try:
                call(ADMIN, "/accounts", port=port)
                break
            except urllib.error.URLError:
                assert process.poll() is None and time.monotonic() < deadline, "it didn't start"
                time.sleep(0.1)
        yield
    finally:
        process.terminate()
        process.wait()


def load_ten_years(flues, manager_of):
    """Adds flues with three appliances each, all certified yearly. `manager_of` is SQL on `flue`."""
    sweep_id, _ = add_person("sweep")
    load(f"""
        insert into chimney (address, label) values ('1 High St', 'A');
        insert into flue (chimney_id, label) select 1, n from generate_series(1, {flues}) n;
        insert into appliance (flue_id, manager_id, label, owner)
          select id, {manager_of}, 'Boiler', n from flue, generate_series(1, 3) n order by id, n;
        """)

    # These rows keep the database's rules, but checking each would take most of the script's time.
    load(f"""
        alter table inspection disable trigger user;
        alter table certificate disable trigger user;
        insert into inspection (flue_id, sweep_id, finding, notes, inspected_at, day)
          select id, {sweep_id}, 'passed', '', make_date(year, 1, 1), make_date(year, 1, 1)
          from generate_series(2016, 2025) year, flue order by year, id;
        insert into certificate (inspection_id, flue_id, appliance_id, valid_until)
          select inspection.id, flue_id, certified.id, day + 364 from inspection
          join (select id, flue_id from appliance union all select null, id from flue) certified using (flue_id)
          order by inspection.id, certified.id;
        alter table inspection enable trigger user;
        alter table certificate enable trigger user;
        """)
