"""Starts the built server and calls it, for the scripts beside this file."""
import contextlib
import http.client
import json
import os
import subprocess
import threading
import time
from concurrent.futures import ThreadPoolExecutor

TOKEN = "a-token-for-this-script"
LOG = "server.log"
local = threading.local()


def call(method, path, body=None, key=None, statuses=(200, 201)):
    if not hasattr(local, "connection"):
        local.connection = http.client.HTTPConnection("127.0.0.1", int(os.environ["PORT"]), 60)
    headers = {"authorization": f"Bearer {TOKEN}", "content-type": "application/json"}
    if key:
        headers["idempotency-key"] = key
    local.connection.request(method, path, body and json.dumps(body), headers)
    reply = local.connection.getresponse()
    text = reply.read()
    assert reply.status in statuses, (method, path, body, reply.status, text)
    return json.loads(text)


def post_all(requests):
    with ThreadPoolExecutor(8) as pool:
        return list(pool.map(lambda request: call("POST", *request), requests))


def books(edition_id, copies, **more):
    return dict(edition_id=edition_id, wear="good", copies=copies, **more)


def wait_until_ready():
    for _ in range(600):
        try:
            with ThreadPoolExecutor(1) as pool:  # A failed connection ends with its thread.
                return pool.submit(call, "GET", "/schools").result()
        except ConnectionError:
            time.sleep(0.1)
    raise SystemExit("the server didn't start")


@contextlib.contextmanager
def running_server():
    with open(LOG, "w") as log:
        settings = dict(os.environ, ADMIN_TOKEN=TOKEN)
        server = subprocess.Popen([os.environ["PROGRAM"]], env=settings, stderr=log)
        try:
            wait_until_ready()
            yield
        finally:
            server.terminate()
            server.wait()
