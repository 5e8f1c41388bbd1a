#!/usr/bin/env python3
"""Runs the built server on real sockets, files and time, with a large topology.

It starts in an empty folder, with the program's path in PROGRAM and a free port in PORT.
"""
import collections
import concurrent.futures
import contextlib
import datetime
import json
import os
import random
import signal
import socket
import struct
import subprocess
import time

SITES, REGIONS, BLOCKS_PER_REGION = 50, 1000, 200
SERVICES = [f"service{n}" for n in range(20)]
SERVER = ("127.0.0.1", int(os.environ["PORT"]))
EMERGENCY = 250  # A site is known by the last byte of its address.
A, TXT = 1, 16
LARGEST_FILE = 16_777_216
chance = random.Random(1)


def supply(name, contents):
    with open("new.json", "w") as file:
        json.dump(contents, file)
    os.replace("new.json", f"inputs/{name}.json")


def report_up(sites):
    supply("health", {f"s{site}": "up" if site in sites else "failed" for site in range(SITES)})


def somewhere():
    return {"latitude": chance.uniform(25, 49), "longitude": chance.uniform(-124, -67)}


def block(number):
    """The first three bytes of a /24."""
    return (0x0B0000 + number).to_bytes(3, "big")


def write_inputs():
    os.mkdir("inputs")
    supply("zone", {
        "origin": "agency.test", "hosts": ["www.agency.test"], "name_servers": ["ns.example"],
        "contact": "hostmaster.example", "ttl_seconds": 600,
    })
    supply("topology", {
        "emergency": {"ipv4": f"192.0.2.{EMERGENCY}"},
        "sites": [{"name": f"s{n}", "ipv4": f"192.0.2.{n}", **somewhere()} for n in range(SITES)],
        "regions": [
            {"name": f"r{n}", **somewhere(), "networks": [
                "%d.%d.%d.0/24" % tuple(block(n + i * REGIONS)) for i in range(BLOCKS_PER_REGION)
            ]} for n in range(REGIONS)
        ],
        "default_region": "r0",
    })

    # The demand is exactly the capacity, so every site should end up with the same load.
    supply("capacity", {
        "capacity": {f"s{n}": 1000 * REGIONS // SITES for n in range(SITES)},
        "demand": {f"r{n}": 1000 for n in range(REGIONS)},
    })
    supply("maintenance", [])
    report_up(range(SITES))


def connect():
    client = socket.socket(socket.AF_INET, socket.SOCK_DGRAM)
    client.settimeout(10)
    client.connect(SERVER)
    return client


def ask(client, number, kind=A, host="www"):
    """Returns the lifetime and the data of the one answer for a block."""
    question = bytes([len(host)]) + host.encode() + b"\6agency\4test\0" + struct.pack(">HH", kind, 1)
    subnet = struct.pack(">BHHIHHHHBB", 0, 41, 1232, 0, 11, 8, 7, 1, 24, 0) + block(number)
    client.send(struct.pack(">6H", number % 65536, 0, 1, 0, 0, 1) + question + subnet)
    reply = client.recv(4096)
    assert len(reply) <= 1232
    assert struct.unpack_from(">6H", reply) == (number % 65536, 0x8400, 1, 1, 0, 1), reply
    at = 12 + len(question)
    owner, answer_kind, _, ttl, size = struct.unpack_from(">HHHIH", reply, at)
    assert (owner, answer_kind) == (0xC00C, kind)
    return ttl, reply[at + 12:at + 12 + size]


def site_of(client, number, host="www"):
    return ask(client, number, A, host)[1][3]


def survey():
    """Returns the sites of 50,000 networks, for which eight resolvers ask at once."""
    def resolve(part):
        with connect() as client:
            return [site_of(client, number) for number in range(part, 50_000, 8)]

    with concurrent.futures.ThreadPoolExecutor(8) as pool:
        return [site for part in pool.map(resolve, range(8)) for site in part]


def wait_until(condition):
    deadline = time.monotonic() + 10
    while not condition():
        assert time.monotonic() < deadline, "a changed file wasn't noticed"
        time.sleep(0.02)


def check_division():
    sites = survey()
    loads = collections.Counter(sites)
    assert sorted(loads) == list(range(SITES))
    assert all(950 <= load <= 1050 for load in loads.values()), loads
    return sites


def check_failures(client):
    failed = site_of(client, 0)
    report_up(set(range(SITES)) - {failed})
    wait_until(lambda: site_of(client, 0) != failed)
    assert set(survey()) == set(range(SITES)) - {failed}

    report_up([])
    wait_until(lambda: site_of(client, 0) == EMERGENCY)
    text = ask(client, 0, TXT)[1]
    assert b"no site is open" in text and text.endswith(b"more lines"), text

    report_up(range(SITES))
    wait_until(lambda: site_of(client, 0) == failed)


def check_pipe(client):
    """A pipe in a file's place mustn't keep the next file from being read."""
    site = site_of(client, 0)
    os.mkfifo("pipe")
    os.replace("pipe", "inputs/health.json")
    time.sleep(1)
    assert site_of(client, 0) == site
    assert b"stale: health.json has been unusable since" in ask(client, 0, TXT)[1]

    report_up([])
    wait_until(lambda: site_of(client, 0) == EMERGENCY)
    assert b"stale" not in ask(client, 0, TXT)[1]
    report_up(range(SITES))
    wait_until(lambda: site_of(client, 0) == site)


def window(site, start):
    times = [datetime.datetime.fromtimestamp(start + n, datetime.timezone.utc) for n in (0, 60)]
    return {"site": f"s{site}", "start": times[0].isoformat(), "end": times[1].isoformat()}


def check_maintenance(client):
    site, start = site_of(client, 0), int(time.time()) + 300
    supply("maintenance", [window(site, start)])
    wait_until(lambda: ask(client, 0)[0] < 600)
    before = time.time()
    ttl, _ = ask(client, 0)
    assert before + ttl <= start - 5 < time.time() + ttl + 1


def check_short_notices():
    """Each window of a long schedule gets one line, and the earlier one got its own."""
    def count():
        with open("log") as log:
            return sum(line.startswith("short notice: ") for line in log)

    start = int(time.time()) + 400
    supply("maintenance", [window(site, start + n) for site in range(SITES) for n in range(200)])
    wait_until(lambda: count() == 1 + SITES * 200)
    supply("maintenance", [])


def check_noise(client):
    with connect() as vandal:
        for size in [0, 1, 11, 12, 4096, 65_507] + [chance.randrange(100) for _ in range(2000)]:
            vandal.send(chance.randbytes(size))
            site_of(client, 0)


def supplied(name):
    with open(f"inputs/{name}.json") as file:
        return json.load(file)


@contextlib.contextmanager
def replaced(name, contents, size):
    """Puts a file of this size in another's place for a while. What follows the contents is a hole."""
    usual = supplied(name)
    with open("new.json", "w") as file:
        file.write(contents)
        file.truncate(size)
    os.replace("new.json", f"inputs/{name}.json")
    yield
    supply(name, usual)


def check_prompt(client, site, seconds):
    """No answer takes a second, and slow ones take up less than a quarter of the time."""
    waits, end = [], time.monotonic() + seconds
    while (began := time.monotonic()) < end:
        assert site_of(client, 0) == site
        waits.append(time.monotonic() - began)
        time.sleep(0.01)
    slow = [round(wait, 2) for wait in waits if wait > 0.1]
    assert max(waits) < 1 and sum(slow) < seconds / 4, f"answers were held up: {slow}"


def peak_kilobytes(server):
    with open(f"/proc/{server.pid}/status") as status:
        return next(int(line.split()[1]) for line in status if line.startswith("VmHWM:"))


def check_oversized_files(server, client):
    site, peak = site_of(client, 0), peak_kilobytes(server)
    for name in ["health", "capacity", "maintenance"]:
        for size in [LARGEST_FILE + 1, 10**9, 10**12]:
            with replaced(name, "", size):
                check_prompt(client, site, 1)
                assert f"stale: {name}.json".encode() in ask(client, 0, TXT)[1]
            wait_until(lambda: b"stale" not in ask(client, 0, TXT)[1])
            assert peak_kilobytes(server) < peak + 8000, f"{name}.json of {size} bytes took memory"


def check_slowest_files(client):
    """Each has as many short entries as fit in the largest size, and only the figures are refused."""
    site, names = site_of(client, 0), [f"{n:05x}" for n in range(1_250_000)]
    for name, contents in [
        ("health", {**supplied("health"), **dict.fromkeys(names, "up")}),
        ("capacity", {**supplied("capacity"), "demand": dict.fromkeys(names, 1000)}),
        ("maintenance", [window(n % SITES, 10**9 + n) for n in range(195_000)]),
    ]:
        text = json.dumps(contents, separators=(",", ":")).ljust(LARGEST_FILE)
        with replaced(name, text, LARGEST_FILE):
            check_prompt(client, site, 4)
            wait_until(lambda: (b"stale" in ask(client, 0, TXT)[1]) == (name == "capacity"))


def add_services():
    """Each runs at every site, which makes the most work, and has the common figures."""
    hosts = {name: f"{name}.agency.test" for name in SERVICES}
    sites = [f"s{n}" for n in reversed(range(SITES))]
    zone, figures = supplied("zone"), supplied("capacity")
    supply("zone", {**zone, "hosts": zone["hosts"] + list(hosts.values())})
    supply("topology", {**supplied("topology"), "services": [
        {"name": name, "hosts": [host], "sites": sites} for name, host in hosts.items()
    ]})
    supply("capacity", {**figures, "services": {name: figures for name in SERVICES}})
    supply("health", {
        **supplied("health"), **{f"{site}/{name}": "up" for site in sites for name in SERVICES}
    })


def check_services(client):
    """A change to any file takes effect within a second, even if it moves every service."""
    hosts = ["www"] + SERVICES
    site = site_of(client, 0)

    def moved():
        return [host for host in hosts if site_of(client, 0, host) != site]

    def check_change(name, contents, expected):
        usual = supplied(name)
        for version, outcome in [(contents, expected), (usual, [])]:
            supply(name, version)
            began = time.monotonic()
            wait_until(lambda: moved() == outcome)
            assert time.monotonic() - began < 1, name

    assert moved() == []
    report, figures, now = supplied("health"), supplied("capacity"), int(time.time())
    check_change("health", {**report, f"s{site}": "down"}, hosts)
    check_change("health", {**report, f"s{site}/service7": "down"}, ["service7"])
    check_change("maintenance", [window(site, now)], hosts)
    check_change("maintenance", [{**window(site, now), "service": "service19"}], ["service19"])

    drained = {"capacity": {**figures["capacity"], f"s{site}": 0}, "demand": figures["demand"]}
    check_change("capacity", {**figures, **drained}, ["www"])
    check_change("capacity", {**drained, "services": {name: drained for name in SERVICES}}, hosts)


def check_minimum(client):
    """Every host counts down to the minimum of 590, and then leaves the site."""
    hosts = ["www"] + SERVICES
    site, start = site_of(client, 0), int(time.time()) + 599
    supply("maintenance", [window(site, start)])
    wait_until(lambda: ask(client, 0)[0] < 600)

    def have_all_left():
        answers = [ask(client, 0, A, host) for host in hosts]
        assert all(590 <= ttl <= 600 for ttl, _ in answers), answers
        return all(address[3] != site for _, address in answers)

    wait_until(have_all_left)
    assert time.time() > start - 595
    assert b"ttl 600, minimum 590" in ask(client, 0, TXT)[1]


@contextlib.contextmanager
def running():
    command = [os.environ["PROGRAM"], "--listen", "%s:%d" % SERVER, "--inputs", "inputs"]
    with open("log", "w") as log:
        server = subprocess.Popen(command, stdout=subprocess.PIPE, stderr=log)

    with server, connect() as client:
        try:
            assert server.stdout.readline().startswith(b"listening on")
            yield server, client
            server.terminate()
            assert server.wait(10) == 0
        finally:
            server.kill()


def main():
    write_inputs()
    with running() as (server, client):
        sites = check_division()
        check_failures(client)
        check_pipe(client)
        check_maintenance(client)
        check_short_notices()
        check_noise(client)
        check_oversized_files(server, client)
        check_slowest_files(client)
        server.send_signal(signal.SIGHUP)
        assert survey() == sites

    add_services()
    with running() as (_, client):
        check_services(client)
        assert survey() == sites

    supply("zone", {**supplied("zone"), "min_ttl_seconds": 590})
    with running() as (_, client):
        check_minimum(client)


main()
