"""Helpers for the scripts that run the built server."""
import contextlib
import json
import os
import subprocess
import threading
import time
import urllib.error
import urllib.request
from concurrent.futures import ThreadPoolExecutor

PASSWORD = "a long password for the test"
RULES = "/sections/1/rules"


def call(token, method, path, body=None, expect=200):
    headers = {"content-type": "application/json"}
    if token:
        headers["authorization"] = "Bearer " + token
    data = None if body is None else json.dumps(body).encode()
    request = urllib.request.Request(os.environ["URL"] + path, data, headers, method=method)
    try:
        reply = urllib.request.urlopen(request, timeout=300)
    except urllib.error.HTTPError as refusal:
        reply = refusal
    text = reply.read()
    assert reply.status == expect, (method, path, reply.status, text[:300])
    return json.loads(text) if text.startswith(b"{") else None


def sql(statement):
    """Returns any rows, each as a list of texts."""
    done = subprocess.run(["psql", "-qAt", "-v", "ON_ERROR_STOP=1", os.environ["DATABASE_URL"],
                           "-c", statement], check=True, stdout=subprocess.PIPE, text=True)
    return [line.split("|") for line in done.stdout.splitlines()]


def timed(what, work):
    started = time.monotonic()
    result = work()
    print(f"{what}: {time.monotonic() - started:.2f} s", flush=True)
    return result


def wait_until(is_done, seconds=300):
    deadline = time.monotonic() + seconds
    while not is_done():
        assert time.monotonic() < deadline, "gave up waiting"
        time.sleep(0.1)


def is_up():
    try:
        call(None, "GET", "/healthz")
        return True
    except urllib.error.URLError:
        return False


def log_in(name):
    return call(None, "POST", "/login", {"name": name, "password": PASSWORD})["token"]


def invite(admin, name, **grants):
    code = call(admin, "POST", "/officers", {"name": name}, 201)["code"]
    grants = {"is_active": True, "clearance": "top_secret", **grants}
    call(admin, "PUT", "/officers/" + name, grants, 204)
    return code


def enroll(admin, name, **grants):
    call(None, "POST", "/join", {"code": invite(admin, name, **grants), "password": PASSWORD}, 204)
    return log_in(name)


def open_embassy(sections=1):
    """Returns the tokens of the administrator, a communicator and the first section's chief."""
    admin = log_in("admin")
    for at in range(sections):
        call(admin, "POST", "/sections", {"name": f"Section {at + 1}"}, 201)
    return admin, enroll(admin, "comms", is_communicator=True), enroll(admin, "chief", chief_of=[1])


def cable(reference, **fields):
    return {"reference": reference, "originator": "PARIS", "tags": ["PGOV"],
            "precedence": "routine", "classification": "unclassified", "caveats": [],
            "subject": "A visit", "body": "Text.", **fields}


def longest_codes(count):
    return [f"{at:040}" for at in range(1, count + 1)]


def send(comms, cables):
    return call(comms, "POST", "/batches", {"cables": cables}, 202)


def wait_for_batch(comms, batch_id, seconds=300):
    wait_until(lambda: call(comms, "GET", f"/batches/{batch_id}")["waiting"] == 0, seconds)


def rule(condition, **whom):
    return {"name": "a rule", "condition": condition, **whom}


def add_rule(chief, draft):
    """Returns the new rule's path."""
    return f"{RULES}/{call(chief, 'POST', RULES, draft, 201)['rule_id']}"


def preview_and_save(chief, path, draft=None):
    """Adds a rule if the path is RULES, and deletes one if there's no draft."""
    if draft:
        method, status = ("POST", 201) if path == RULES else ("PUT", 200)
        preview = timed("preview", lambda: call(chief, "POST", path + "/preview", draft))
    else:
        method, status = "DELETE", 200
        preview = timed("preview", lambda: call(chief, "GET", path + "/preview-delete"))
    checked = f"{path}?preview={preview['fingerprint']}"
    saved = timed("save", lambda: call(chief, method, checked, draft, status))
    assert saved["summary"] == preview["summary"], (saved["summary"], preview["summary"])
    return saved


@contextlib.contextmanager
def keep_reading(reader, seconds):
    """Reads a queue over and over during a block. No read may fail, or take that many seconds."""
    stop, waits = threading.Event(), []

    def read():
        while not stop.is_set():
            started = time.monotonic()
            call(reader, "GET", "/queue")
            waits.append(time.monotonic() - started)
            time.sleep(0.02)

    with ThreadPoolExecutor(1) as pool:
        reading = pool.submit(read)
        try:
            yield
        finally:
            stop.set()
    reading.result()
    waits.sort()
    print(f"{len(waits)} reads: median {waits[len(waits) // 2]:.3f} s, slowest {waits[-1]:.3f} s")
    assert waits[-1] < seconds, "a reader was held up"


def with_server(run):
    settings = {**os.environ, "ADMIN_NAME": "admin", "ADMIN_PASSWORD": PASSWORD}
    with open("server.log", "w") as log:
        server = subprocess.Popen([os.environ["PROGRAM"]], env=settings, stdout=log, stderr=log)
    try:
        wait_until(is_up)
        run()
    except BaseException:
        with open("server.log") as log:
            unusual = [line for line in log if "audit" not in line and " 200 " not in line]
        print("".join(unusual)[-4000:])
        raise
    finally:
        server.terminate()
        server.wait()
