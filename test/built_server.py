"""Starts the built server and calls its exports, for the scripts in this folder."""
import contextlib
import http.client
import json
import os
import subprocess
import threading
import time

PORT = int(os.environ["PORT"])
cookie = ""
this_thread = threading.local()


def call(export, **arguments):
    global cookie
    connection = vars(this_thread).pop("connection", None) or http.client.HTTPConnection("127.0.0.1", PORT, timeout=60)
    headers = {"content-type": "application/json", "origin": os.environ["URL"], "cookie": cookie}
    connection.request("POST", f"/_calls/{export}", json.dumps(arguments), headers)
    reply = connection.getresponse()
    body = reply.read()
    assert reply.status == 200, (export, reply.status, body)
    cookie = reply.getheader("set-cookie", cookie).split(";")[0]
    this_thread.connection = connection
    return json.loads(body)


def sign_in():
    for _ in range(300):
        try:
            return call("account/sign_in", email="admin@example.com", password="a-password")
        except ConnectionRefusedError:
            time.sleep(0.1)
    raise SystemExit("the server didn't start")


@contextlib.contextmanager
def signed_in_server():
    settings = {"ADMIN_EMAIL": "admin@example.com", "ADMIN_PASSWORD": "a-password"}
    with open("server.log", "w") as log:
        server = subprocess.Popen([os.environ["PROGRAM"]], env=os.environ | settings, stderr=log)
    try:
        sign_in()
        yield
    finally:
        server.terminate()
        server.wait()
