# What the scripts share. PROGRAM is the built server, and PORT a free port for it.
import http.client
import json
import os
import socket
import subprocess
import time

PORT = int(os.environ["PORT"])
TECHNICIAN = "token-of-tess-for-tests"
DEVICE = "token-of-fleet-for-tests"


def start(log=None):
    tokens = {"TECHNICIAN_TOKENS": f"tess:{TECHNICIAN}", "DEVICE_TOKENS": f"fleet:{DEVICE}"}
    server = subprocess.Popen([os.environ["PROGRAM"]], env={**os.environ, **tokens}, stderr=log)
    while server.poll() is None:
        try:
            socket.create_connection(("127.0.0.1", PORT)).close()
            return server
        except ConnectionRefusedError:
            time.sleep(0.05)
    raise AssertionError("the server didn't start")


def call(method, path, body=None, status=200, token=TECHNICIAN):
    headers = {"Content-Type": "application/json", "Authorization": f"Bearer {token}"}
    connection = http.client.HTTPConnection("127.0.0.1", PORT, timeout=60)
    connection.request(method, path, None if body is None else json.dumps(body), headers)
    response = connection.getresponse()
    text = response.read()
    connection.close()
    assert response.status == status, (method, path, response.status, text[:300])
    return json.loads(text) if text else None


def names(prefix, count=64):
    return [f"{prefix}{number}".ljust(64, "x") for number in range(count)]
