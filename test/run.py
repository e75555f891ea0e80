#!/usr/bin/env python3
"""Runs the built server on real sockets, with the sample history and with the largest inputs."""
import contextlib
import json
import os
import pathlib
import socket
import subprocess

ADDRESS = ("127.0.0.1", int(os.environ["PORT"]))
SAMPLE = pathlib.Path(__file__).resolve().parent.parent / "sample" / "history.csv"
MAX_COUNT = 2**63 - 1
MAX_REQUEST = 4096
MAX_REPLY = 65_507
FACILITIES = 50_000


@contextlib.contextmanager
def server(history):
    command = [os.environ["PROGRAM"], "--listen", "%s:%d" % ADDRESS, "--history", str(history)]
    with subprocess.Popen(command, stdout=subprocess.PIPE, text=True) as process:
        try:
            assert process.stdout.readline().startswith("listening on ")
            yield
            process.terminate()
            assert process.wait(timeout=30) == 0
        finally:
            process.kill()


def send(datagram):
    client = socket.socket(socket.AF_INET, socket.SOCK_DGRAM)
    client.settimeout(30)
    client.sendto(datagram, ADDRESS)
    return client


def receive(client):
    with client:
        return json.loads(client.recv(MAX_REPLY))


def request(code, date, target_date, count):
    return json.dumps(dict(code=code, date=date, target_date=target_date, count=count)).encode()


def ask(*fields):
    return receive(send(request(*fields)))


def counts(parts):
    return {part["code"]: part["count"] for part in parts}


def check_sample():
    assert counts(ask("F100", "2008-01-01", "2020-01-01", 101)["matches"]) == {"F200": 61, "F201": 40}
    assert counts(ask("F100", "2015-01-01", "2020-01-01", 101)["matches"]) == {"F100": 101}
    assert counts(ask("D24", "2020-01-01", "2003-01-01", 10)["matches"]) == {"D10": 5, "D11": 4, "D12": 1}
    assert counts(ask("F102", "2003-01-01", "2020-01-01", 7)["unresolved"]) == {"F102": 7}

    longest = request("F100", "2008-01-01", "2008-01-01", 1).ljust(MAX_REQUEST)
    assert receive(send(longest))["status"] == "resolved"
    for hostile in [b'{"id":' + b"[" * 4000, b'{"' + b"\xff" * 4000, b'{"' + b"\\u0001" * 680 + b'":1}']:
        assert receive(send(hostile))["error"] == "bad_request"


def large_history():
    """Far more facilities than Rwanda has. Each follows its district's renaming, and then splits."""
    yield "date,level,change,from,to,name,district,share,back_share"
    for d in range(100):
        yield f"2000-01-01,district,open,,D{d},Old,,,"
        yield f"2006-01-01,district,rename,D{d},D{(d + 1) % 100},New,,,"
    for f in range(FACILITIES):
        yield f"2000-01-01,facility,open,,F{f},Whole,D{f % 100},,"
        for part, share in [("A", 2), ("B", 1)]:
            yield f"{2007 + f % 20}-01-01,facility,split,F{f},{part}{f},Part,D{(f + 1) % 100},{share},"
    for width in [300, 1000, 20_000]:
        yield f"2000-01-01,district,open,,W{width},Wide,,,"
        for i in range(width):
            yield f"2001-01-01,district,split,W{width},W{width}-{i},P,,{i + 1},"


def check_large():
    asked = range(0, FACILITIES, FACILITIES // 50)
    clients = [send(request(f"F{f}", "2000-01-01", "2030-01-01", 3 * f)) for f in asked]
    for f, client in zip(asked, clients):
        assert counts(receive(client)["matches"]) == {f"A{f}": 2 * f, f"B{f}": f}

    widest = counts(ask("W300", "2000-01-01", "2030-01-01", 10**6)["matches"])
    assert len(widest) == 300 and sum(widest.values()) == 10**6
    assert sum(counts(ask("F1", "2000-01-01", "2030-01-01", MAX_COUNT)["matches"]).values()) == MAX_COUNT
    for code in ["W1000", "W20000"]:
        assert ask(code, "2000-01-01", "2030-01-01", MAX_COUNT)["error"] == "too_large"


with server(SAMPLE):
    check_sample()

pathlib.Path("large.csv").write_text("\n".join(large_history()))
with server("large.csv"):
    check_large()
