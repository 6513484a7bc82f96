# What the scripts here share: starting copies of the built server, and calling them. A script is
# given the program in PROGRAM, free ports from PORT on and an empty database in DATABASE_URL.
import atexit
import csv
import http.client
import io
import json
import os
import random
import socket
import subprocess
import time
from typing import NamedTuple

HERE, THERE, SPARE = (int(os.environ["PORT"]) + n for n in range(3))
PASSWORD = "a password for this test"

# A request that names no port goes to any one of these.
default_ports = [HERE]


# Begins to start a copy, which is stopped when the script ends.
def launch(port, **settings):
    env = {**os.environ, "PORT": str(port), "REFEREE_PASSWORD": PASSWORD, **settings}
    server = subprocess.Popen([os.environ["PROGRAM"]], env=env)
    atexit.register(stop, server)
    return server


# Waits until the server listens or exits.
def comes_up(server, port):
    while server.poll() is None:
        try:
            socket.create_connection(("127.0.0.1", port)).close()
            return True
        except ConnectionRefusedError:
            time.sleep(0.01)
    return False


def start(port, referee="rita", **settings):
    server = launch(port, REFEREE_NAME=referee, **settings)
    assert comes_up(server, port), "the server didn't start"
    return server


def stop(server):
    server.kill()
    server.wait()


class Reply(NamedTuple):
    status: int
    text: str

    def field(self, name):
        return json.loads(self.text)[name]


def try_send(token, method, path, port=None, **body):
    headers = {"Content-Type": "application/json"}
    if token:
        headers["Authorization"] = f"Bearer {token}"
    connection = http.client.HTTPConnection("127.0.0.1", port or random.choice(default_ports), timeout=60)
    connection.request(method, path, json.dumps(body, default=float) if body else None, headers)
    response = connection.getresponse()
    text = response.read().decode("utf-8-sig")
    connection.close()
    return Reply(response.status, text)


# Sends a request that has to succeed.
def send(token, method, path, port=None, **body):
    reply = try_send(token, method, path, port, **body)
    assert reply.status < 300, (method, path, reply)
    return reply


def log_in(name):
    reply = try_send(None, "POST", "/login", name=name, password=PASSWORD)
    assert reply.status == 200, reply
    return reply.field("token")


# Invites someone, who then joins and signs in. Returns their token.
def join(referee, name, role="official"):
    code = send(referee, "POST", "/people", name=name, role=role).field("code")
    send(None, "POST", "/join", code=code, password=PASSWORD)
    return log_in(name)


def download(token, path):
    return list(csv.DictReader(io.StringIO(send(token, "GET", path).text)))
