#!/usr/bin/env python3
# Runs the built server on the largest model and room that it allows, with devices checking in at
# the same time, and kills it to see that nothing is lost.
from concurrent.futures import ThreadPoolExecutor

from built_server import DEVICE, call, names, start


def check_in(serial, model, wall_port, faulty=False, neighbors=None):
    neighbors = first if neighbors is None else neighbors
    report = {"model": model, "wall_port": wall_port, "neighbors": neighbors, "faulty": faulty}
    return call("POST", f"/devices/{serial}/check-in", report, token=DEVICE)


def all_pages(path):
    items, cursor = [], ""
    while cursor is not None:
        page = call("GET", f"{path}?limit=200&from={cursor}")
        items += page["items"]
        cursor = page.get("next")
    return items


positions, ports, first = names("position"), names("port"), names("first")
controls, options = names("control", 128), names("option")
plan = {"spare_ports": names("spare"), "positions": {}}
for position, port in zip(positions, ports):
    others = [other for other in positions if other != position]
    plan["positions"][position] = {
        "kind": "camera", "wall_port": port, "neighbors": others, "pairs_with": others,
        "settings": {control: options[-1] for control in controls[:64]},
    }


def model_with(known_options):
    control = {"options": {option: option.upper() for option in known_options}}
    return {"kind": "camera", "controls": {name: control for name in controls}}


server = start()
try:
    call("PUT", "/models/full", model_with(options), 201)
    call("PUT", "/models/lacking", model_with(options[:-1]), 201)
    call("PUT", "/rooms/hall", plan, 201)
    assert call("GET", "/models/full") == model_with(options)
    assert call("GET", "/rooms/hall") == plan

    with ThreadPoolExecutor(16) as pool:
        placed = list(pool.map(lambda at: check_in(first[at], "full", ports[at]), range(64)))
        assert [reply["configuration"]["position"] for reply in placed] == positions
        assert all(len(reply["configuration"]["settings"]) == 64 for reply in placed)
        assert len(all_pages("/reviews/settings")) == 0

        # Every device fails, and four spares race for each position.
        list(pool.map(lambda at: check_in(first[at], "full", ports[at], faulty=True), range(64)))
        spares = list(pool.map(lambda n: check_in(f"spare{n}", "lacking", ports[n // 4]), range(256)))
    winners = [f"spare{n}" for n, reply in enumerate(spares) if "configuration" in reply]
    assert len(winners) == 64, winners

    server.kill()
    server.wait()
    server = start()

    occupants = [item["occupant"] for item in call("GET", "/rooms/hall/positions")["items"]]
    assert [occupant["serial"] for occupant in occupants] == winners
    assert [occupant["replaced"] for occupant in occupants] == first
    assert [companion["serial"] for companion in occupants[0]["pair_with"]] == winners[1:]
    assert len(all_pages("/devices")) == 320
    assert len(all_pages("/reviews/swaps")) == 256

    # The first occupant's wall port goes to every other position, and each of theirs is spare.
    crossed = {"spare_ports": ports[1:], "positions": {
        name: {**planned, "wall_port": "new" if name == positions[0] else ports[0]}
        for name, planned in plan["positions"].items()
    }}
    call("PUT", "/rooms/hall", crossed)
    assert call("GET", f"/devices/{winners[0]}")["misplaced"] == sorted(positions[1:])
    assert len(all_pages("/reviews/swaps")) == 257
    call("PUT", f"/rooms/hall/positions/{positions[0]}/device", {"serial": winners[0]})
    call("PUT", "/rooms/hall", crossed)
    assert len(all_pages("/reviews/swaps")) == 256
    assert call("DELETE", "/silent-devices") == {"forgotten": 0}

    reviews = all_pages("/reviews/settings")
    assert [len(review["lost"]) for review in reviews] == [64] * 64
    accept = f"/rooms/hall/positions/{reviews[0]['position']}/accept"
    call("POST", accept, {"id": reviews[0]["id"]}, 204)

    # The longest list of stand-ins, with the items that apply at its end.
    stand_ins = {"items": [
        {"setting": control, "intended": intended, "use": options[0]}
        for intended in options[-4:] for control in controls[:64]
    ]}
    assert call("PUT", "/models/lacking/stand-ins", stand_ins) == stand_ins
    assert call("GET", "/models/lacking/stand-ins") == stand_ins
    sent = check_in(winners[2], "lacking", ports[2])["configuration"]["settings"]
    assert sent == {control: options[0].upper() for control in controls[:64]}
    for item in call("GET", "/rooms/hall/positions")["items"]:
        assert [it["outcome"] for it in item["occupant"]["settings"]] == ["stand_in"] * 64
    assert len(all_pages("/reviews/settings")) == 0
    call("PUT", "/models/lacking", model_with(options[1:]), 409)
    call("PUT", "/models/lacking", model_with(options[:-1]))

    # Every setting has a tolerance, so none of these stand-ins applies.
    call("PUT", "/models/lacking/stand-ins", {"items": [{"setting": it} for it in controls]})
    numbers = {control: 1_000_000 for control in controls[:64]}
    strict = {**crossed, "positions": {
        name: {**planned, "settings": numbers, "tolerances": numbers}
        for name, planned in crossed["positions"].items()
    }}
    assert call("PUT", "/rooms/hall", strict) == strict
    assert [len(review["lost"]) for review in all_pages("/reviews/settings")] == [64] * 64

    assignment = {"serial": winners[1], "replaces": winners[0]}
    call("PUT", f"/rooms/hall/positions/{positions[0]}/device", assignment)
    call("PUT", "/rooms/hall", plan)
    call("DELETE", f"/devices/{winners[1]}", status=204)

    # Each acceptance of 64 losses passes to one of four racing spares, and then to a placed one.
    call("PUT", "/models/lacking/stand-ins", {"items": []})
    for review in all_pages("/reviews/settings"):
        call("POST", f"/rooms/hall/positions/{review['position']}/accept", {"id": review["id"]}, 204)
    with ThreadPoolExecutor(16) as pool:
        list(pool.map(lambda at: check_in(winners[at], "lacking", ports[at], True), range(2, 64)))
        heirs = list(pool.map(lambda n: check_in(f"heir{n}", "lacking", ports[n // 4]), range(8, 256)))
    heirs = [f"heir{n}" for n, reply in enumerate(heirs, 8) if "configuration" in reply]
    assert len(heirs) == 62, heirs
    check_in("placed", "lacking", ports[2])
    call("PUT", f"/rooms/hall/positions/{positions[2]}/device", {"serial": "placed", "replaces": heirs[0]})
    assert len(all_pages("/reviews/settings")) == 0

    # The most neighbors that are left out, each as long as a check-in has room for.
    odd = [name.ljust(1000, "/") for name in first]
    assert "configuration" in check_in("placed", "lacking", ports[2], neighbors=odd)
    assert call("GET", "/devices/placed")["report"]["neighbors"] == []

    # Every position moves to the first one's wall port, and only that one is vacant. The other
    # occupants stay on theirs, so a spare may have the cable of any.
    assert "configuration" in check_in("second", "lacking", ports[1])
    call("PUT", "/rooms/hall", {"spare_ports": ports[1:], "positions": {
        name: {**planned, "wall_port": ports[0]} for name, planned in plan["positions"].items()
    }})
    strangers = names("stranger")
    assert check_in("last", "lacking", ports[0], neighbors=strangers)["waiting"]["reason"] == "settling"
    occupants = call("GET", "/rooms/hall/positions")["items"]
    for item, port in zip(occupants[1:], ports[1:]):
        check_in(item["occupant"]["serial"], "lacking", port)
    reply = check_in("last", "lacking", ports[0], neighbors=strangers[::-1])
    assert reply["waiting"] == {"reason": "ambiguous", "positions": positions}
    assert call("GET", "/devices/last")["waiting"] == reply["waiting"]

    call("DELETE", "/rooms/hall", status=204)
    call("DELETE", "/models/lacking", status=204)

    server.terminate()
    assert server.wait(timeout=30) == 0
finally:
    server.kill()
    server.wait()
