"""Helpers for the scripts that run the built server."""
import json
import os
import subprocess
import time
import urllib.error
import urllib.request

PASSWORD = "a long password for the test"


def call(token, method, path, body=None, expect=200):
    headers = {"content-type": "application/json"}
    if token:
        headers["authorization"] = "Bearer " + token
    data = None if body is None else json.dumps(body).encode()
    request = urllib.request.Request(os.environ["URL"] + path, data, headers, method=method)
    try:
        reply = urllib.request.urlopen(request, timeout=300)
    except urllib.error.HTTPError as refusal:
        reply = refusal
    text = reply.read()
    assert reply.status == expect, (method, path, reply.status, text[:300])
    return json.loads(text) if text.startswith(b"{") else None


def sql(statement):
    """Returns any rows, each as a list of texts."""
    done = subprocess.run(["psql", "-qAt", "-v", "ON_ERROR_STOP=1", os.environ["DATABASE_URL"],
                           "-c", statement], check=True, stdout=subprocess.PIPE, text=True)
    return [line.split("|") for line in done.stdout.splitlines()]


def timed(what, work):
    started = time.monotonic()
    result = work()
    print(f"{what}: {time.monotonic() - started:.2f} s", flush=True)
    return result


def wait_until(is_done):
    deadline = time.monotonic() + 300
    while not is_done():
        assert time.monotonic() < deadline, "gave up waiting"
        time.sleep(0.1)


def is_up():
    try:
        call(None, "GET", "/healthz")
        return True
    except urllib.error.URLError:
        return False


def log_in(name):
    return call(None, "POST", "/login", {"name": name, "password": PASSWORD})["token"]


def invite(admin, name, **grants):
    code = call(admin, "POST", "/officers", {"name": name}, 201)["code"]
    grants = {"is_active": True, "clearance": "top_secret", **grants}
    call(admin, "PUT", "/officers/" + name, grants, 204)
    return code


def enroll(admin, name, **grants):
    call(None, "POST", "/join", {"code": invite(admin, name, **grants), "password": PASSWORD}, 204)
    return log_in(name)


def wait_for_batch(comms, batch_id):
    wait_until(lambda: call(comms, "GET", f"/batches/{batch_id}")["waiting"] == 0)


def rule(condition, **whom):
    return {"name": "a rule", "condition": condition, **whom}


def keep_reading(reader, stop, waits):
    while not stop.is_set():
        started = time.monotonic()
        call(reader, "GET", "/queue")
        waits.append(time.monotonic() - started)
        time.sleep(0.02)
    waits.append(0)  # Shows that no read failed.


def with_server(run):
    settings = {**os.environ, "ADMIN_NAME": "admin", "ADMIN_PASSWORD": PASSWORD}
    with open("server.log", "w") as log:
        server = subprocess.Popen([os.environ["PROGRAM"]], env=settings, stdout=log, stderr=log)
    try:
        wait_until(is_up)
        run()
    except BaseException:
        with open("server.log") as log:
            print("".join(line for line in log if "audit" not in line and " 200 " not in line)[-4000:])
        raise
    finally:
        server.terminate()
        server.wait()
