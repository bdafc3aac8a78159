"""Starts the built service and calls it, for the scripts here and in slow/."""
import http.client
import json
import os
import subprocess
import time
from contextlib import closing, contextmanager

TOKEN = "the admin's token for this script"

# The longest that each route has taken so far, in seconds.
slowest = {}


def call(method, path, body=None, status=200, token=TOKEN):
    began = time.monotonic()
    headers = {"Authorization": f"Bearer {token}", "Content-Type": "application/json"}
    with closing(http.client.HTTPConnection("127.0.0.1", os.environ["PORT"], timeout=60)) as server:
        server.request(method, path, body and json.dumps(body), headers)
        reply = server.getresponse()
        text = reply.read()
    assert reply.status == status, (method, path, reply.status, text[:300])

    route = f"{method} " + "/".join(":id" if part.isdigit() else part for part in path.split("/"))
    slowest[route] = max(slowest.get(route, 0), time.monotonic() - began)
    return json.loads(text) if text else None


def create(path, **body):
    return call("POST", path, body, 201)


@contextmanager
def running_service():
    with open("service.log", "a") as log:
        service = subprocess.Popen(
            [os.environ["PROGRAM"]], env={**os.environ, "ADMIN_TOKEN": TOKEN}, stderr=log
        )
    try:
        for _ in range(300):
            try:
                call("GET", "/crops")
                break
            except ConnectionError:
                time.sleep(0.1)
        yield
    finally:
        service.kill()
        service.wait()


def adviser_token():
    adviser = create("/accounts", name="Ada", role="adviser")
    return create(f"/accounts/{adviser['id']}/token")["token"]


def print_times():
    for route, seconds in slowest.items():
        print(f"{seconds:6.2f} s  {route}")
