#!/usr/bin/env python3
# Fills the built server to its limit with the largest devices, lets them go silent, and forgets them
# in one request. It takes about three minutes:
#     stet build && PROGRAM=tmp/main PORT=8099 slow/device_limit.py
import os
import subprocess
import sys
import tempfile
import time
from concurrent.futures import ThreadPoolExecutor

sys.path.append(os.path.join(os.path.dirname(__file__), "..", "test"))
from built_server import DEVICE, call, names, start

LIMIT = 100_000
LARGEST = {"model": "m" * 64, "wall_port": "p" * 64, "applied": "a" * 64, "neighbors": names("n")}
CAMERA = {"model": "camera", "wall_port": "1"}


def check_in(serial, report, status=200):
    return call("POST", f"/devices/{serial}/check-in", report, status, DEVICE)


with tempfile.TemporaryDirectory() as data:
    os.environ["DATA"] = data
    server = start(log=subprocess.DEVNULL)
    try:
        call("PUT", "/models/camera", {"kind": "camera", "controls": {}}, 201)
        call("PUT", "/rooms/oak", {"positions": {"front": {"kind": "camera", "wall_port": "1"}}}, 201)
        check_in("occupant", CAMERA)
        with ThreadPoolExecutor(16) as pool:
            list(pool.map(lambda serial: check_in(serial, LARGEST), names("gone", LIMIT - 1)))
        server.terminate()
        server.wait()
        time.sleep(120)

        # With this limit the devices nearly fill its memory, and it refuses any large change.
        os.environ["STET_MEMORY"] = "800M"
        server = start()
        assert check_in("spare", CAMERA, 409)["error"] == "too_many_devices"
        assert call("DELETE", "/silent-devices") == {"forgotten": LIMIT - 1}
        assert call("GET", "/devices/occupant")["position"] == "front"
        assert check_in("spare", CAMERA)["waiting"]["reason"] == "settling"
    finally:
        server.kill()
        server.wait()
