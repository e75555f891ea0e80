#!/usr/bin/env python3
"""Runs the built server on real sockets, with the sample history and with the largest inputs."""
import contextlib
import datetime
import json
import os
import pathlib
import socket
import subprocess

ADDRESS = ("127.0.0.1", int(os.environ["PORT"]))
SAMPLE = pathlib.Path(__file__).resolve().parent.parent / "sample" / "history.csv"
MAX_COUNT = 2**63 - 1
MAX_REQUEST = 4096
MAX_DATAGRAM = 65_507
FACILITIES = 50_000
RENAMINGS = 50_000
MAX_PIECES = 20_000


@contextlib.contextmanager
def server(history):
    command = [os.environ["PROGRAM"], "--listen", "%s:%d" % ADDRESS, "--history", str(history)]
    with subprocess.Popen(command, stdout=subprocess.PIPE, text=True) as process:
        try:
            assert process.stdout.readline().startswith("listening on ")
            yield
            process.terminate()
            assert process.wait(timeout=30) == 0
        finally:
            process.kill()


def send(datagram, sender="127.0.0.1"):
    client = socket.socket(socket.AF_INET, socket.SOCK_DGRAM)
    client.bind((sender, 0))
    client.settimeout(30)
    client.sendto(datagram, ADDRESS)
    return client


def receive(client):
    with client:
        return json.loads(client.recv(MAX_DATAGRAM))


def request(code, date, target_date, count):
    return json.dumps(dict(code=code, date=date, target_date=target_date, count=count)).encode()


def ask(*fields):
    return receive(send(request(*fields)))


def counts(parts):
    return {part["code"]: part["count"] for part in parts}


def call(sender="127.0.0.1", **fields):
    return receive(send(json.dumps(fields, separators=(",", ":")).encode(), sender))


def send_report(name, rows, per_piece, level="facility", sender="127.0.0.1"):
    pieces = [rows[at:at + per_piece] for at in range(0, len(rows), per_piece)]
    for number, piece in enumerate(pieces, 1):
        reply = call(sender, report=name, level=level, piece=number, pieces=len(pieces), rows=piece)
        assert reply == dict(status="stored", missing=list(range(number + 1, len(pieces) + 1)))


def whole_answer(name, target_date, status, total, **options):
    """Asks for the pages last first, with ids of different lengths, and joins their lists."""
    pages = call(report=name, target_date=target_date, page=1, **options)["pages"]
    lists = dict(matches=[], unmatched=[], unresolved=[], rejected=[], districts=[])
    for page in range(pages, 0, -1):
        id = -(10 ** (page % 19))
        reply = call(id=id, report=name, target_date=target_date, page=page, **options)
        assert [reply[key] for key in ["id", "page", "pages", "status", "total"]] == [id, page, pages, status, total]
        for key in lists:
            lists[key][:0] = reply.get(key, [])
    return pages, lists


def pairs(parts):
    return [(part["code"], part["count"]) for part in parts]


def monthly_rows(code):
    return [dict(code=code, date=f"2008-{month:02}-01", count=1) for month in range(1, 13)]


def check_two_addresses():
    question = dict(report="a", target_date="2020-01-01", page=1)
    send_report("a", monthly_rows("F100"), 12)
    assert call("127.0.0.2", **question)["error"] == "unknown_report"
    send_report("a", monthly_rows("F101"), 6, sender="127.0.0.2")
    assert pairs(call(**question)["matches"]) == [("F200", 7), ("F201", 5)]
    assert pairs(call("127.0.0.2", **question)["matches"]) == [("F202", 12)]


def check_sample():
    assert counts(ask("F100", "2008-01-01", "2020-01-01", 101)["matches"]) == {"F200": 61, "F201": 40}
    assert counts(ask("F100", "2015-01-01", "2020-01-01", 101)["matches"]) == {"F100": 101}
    assert counts(ask("D24", "2020-01-01", "2003-01-01", 10)["matches"]) == {"D10": 5, "D11": 4, "D12": 1}
    assert counts(ask("F102", "2003-01-01", "2020-01-01", 7)["unresolved"]) == {"F102": 7}

    longest = request("F100", "2008-01-01", "2008-01-01", 1).ljust(MAX_REQUEST)
    assert receive(send(longest))["status"] == "resolved"
    for size in [MAX_REQUEST + 1, MAX_DATAGRAM]:
        for start, filler in [(longest, b" "), (b'{"id":', b"["), (b'{"', b"\xff")]:
            assert receive(send(start.ljust(size, filler)))["error"] == "too_large"
    for hostile in [b'{"id":' + b"[" * 4000, b'{"' + b"\xff" * 4000, b'{"' + b"\\u0001" * 680 + b'":1}']:
        assert receive(send(hostile))["error"] == "bad_request"


def large_history():
    """Far more facilities than Rwanda has. Each follows its district's renaming, and then splits."""
    yield "date,level,change,from,to,name,district,share,back_share"
    for d in range(100):
        yield f"2000-01-01,district,open,,D{d},Old,,,"
        yield f"2006-01-01,district,rename,D{d},D{(d + 1) % 100},New,,,"
    for f in range(FACILITIES):
        yield f"2000-01-01,facility,open,,F{f},Whole,D{f % 100},,"
        for part, share in [("A", 2), ("B", 1)]:
            yield f"{2007 + f % 20}-01-01,facility,split,F{f},{part}{f},Part,D{(f + 1) % 100},{share},"
    for width in [300, 1000, 20_000]:
        yield f"2000-01-01,district,open,,W{width},Wide,,,"
        for i in range(width):
            yield f"2001-01-01,district,split,W{width},W{width}-{i},P,,{i + 1},"


def check_large():
    asked = range(0, FACILITIES, FACILITIES // 50)
    clients = [send(request(f"F{f}", "2000-01-01", "2030-01-01", 3 * f)) for f in asked]
    for f, client in zip(asked, clients):
        assert counts(receive(client)["matches"]) == {f"A{f}": 2 * f, f"B{f}": f}

    widest = counts(ask("W300", "2000-01-01", "2030-01-01", 10**6)["matches"])
    assert len(widest) == 300 and sum(widest.values()) == 10**6
    assert sum(counts(ask("F1", "2000-01-01", "2030-01-01", MAX_COUNT)["matches"]).values()) == MAX_COUNT
    for code in ["W1000", "W20000"]:
        assert ask(code, "2000-01-01", "2030-01-01", MAX_COUNT)["error"] == "too_large"


def check_largest_report():
    """1,000 pieces, each about as long as it can be, with rows for every facility."""
    rows = [dict(code=f"F{i % FACILITIES}", date="2000-01-01", count=3) for i in range(83_000)]
    send_report("largest", rows, 83)
    _, lists = whole_answer("largest", "2030-01-01", "resolved", 3 * len(rows))
    sent = [2 if f < len(rows) - FACILITIES else 1 for f in range(FACILITIES)]
    expected = [(f"{part}{f}", share * n) for f, n in enumerate(sent) for part, share in [("A", 2), ("B", 1)]]
    assert pairs(lists["matches"]) == sorted(expected)
    assert pairs(lists["districts"]) == sorted((f"D{d}", 3 * len(rows) // 100) for d in range(100))

    send_report("widest", [dict(code="W20000", date="2000-01-01", count=MAX_COUNT)], 1, "district")
    _, lists = whole_answer("widest", "2030-01-01", "resolved", MAX_COUNT)
    assert len(lists["matches"]) == 20_000 and sum(counts(lists["matches"]).values()) == MAX_COUNT


def national_history():
    yield "date,level,change,from,to,name,district,share,back_share"
    yield "2001-01-01,district,open,,D1,Huye,,,"
    for f in range(1, 3001):
        yield f"2001-01-01,facility,open,,F{f:04},Whole,D1,,"
        for part, share in [("A", 60), ("B", 40)]:
            yield f"2010-07-01,facility,split,F{f:04},{part}{f:04},Part,D1,{share},"


def check_national():
    send_report("year", [row for f in range(1, 3001) for row in monthly_rows(f"F{f:04}")], 80)
    pages, lists = whole_answer("year", "2020-01-01", "resolved", 36_000)
    assert pages > 1 and pairs(lists["districts"]) == [("D1", 36_000)]
    assert pairs(lists["matches"]) == [(f"{part}{f:04}", n) for part, n in [("A", 7), ("B", 5)] for f in range(1, 3001)]


def nth_day(n):
    return (datetime.date(2000, 1, 1) + datetime.timedelta(n)).isoformat()


def deep_history():
    """One facility that keeps its code through a renaming every day."""
    yield "date,level,change,from,to,name,district,share,back_share"
    yield "2000-01-01,district,open,,D,Huye,,,"
    yield "2000-01-01,facility,open,,F,Name 0,D,,"
    for n in range(1, RENAMINGS + 1):
        yield f"{nth_day(n)},facility,rename,F,F,Name {n},D,,"


def check_deep():
    send_report("deep", [dict(code="F", date=nth_day(n % RENAMINGS), count=1) for n in range(93_000)], 93)
    _, lists = whole_answer("deep", nth_day(20_000), "resolved", 93_000)
    assert [(part["name"], part["count"]) for part in lists["matches"]] == [("Name 20000", 93_000)]


def closing_history():
    """Each facility is open for a day, in a district that has a new code every day."""
    yield "date,level,change,from,to,name,district,share,back_share"
    yield "2000-01-01,district,open,,D0,Huye,,,"
    for f in range(FACILITIES):
        yield f"{nth_day(f)},facility,open,,F{f},Post,D{f},,"
        yield f"{nth_day(f + 1)},facility,close,F{f},,,,,"
        yield f"{nth_day(f + 1)},district,rename,D{f},D{f + 1},Huye,,,"


def check_closed():
    rows = [dict(code=f"F{i % FACILITIES}", date=nth_day(i % FACILITIES), count=1) for i in range(83_000)]
    send_report("closed", rows, 83)
    for include_closed, district in [(True, f"D{FACILITIES}"), (False, None)]:
        _, lists = whole_answer("closed", nth_day(FACILITIES), "resolved", len(rows), include_closed=include_closed)
        assert [part.get("counted_in") for part in lists["unmatched"]] == [district] * FACILITIES
        assert pairs(lists["districts"]) == ([(district, len(rows))] if include_closed else [])


def redrawn_history():
    """Each facility is open for a day. Its district and another are redrawn daily, and merge at last."""
    yield "date,level,change,from,to,name,district,share,back_share"
    for side in "NS":
        yield f"2000-01-01,district,open,,{side}0,Part,,,"
        yield f"{nth_day(FACILITIES)},facility,open,,{side},Post,{side}{FACILITIES},,"
        yield f"{nth_day(FACILITIES + 1)},district,merge,{side}{FACILITIES},D,Huye,,,"
    for f in range(FACILITIES):
        yield f"{nth_day(f)},facility,open,,F{f},Post,N{f},,"
        yield f"{nth_day(f + 1)},facility,close,F{f},,,,,"
        for old, new in ["NN", "NS", "SN", "SS"]:
            yield f"{nth_day(f + 1)},district,split,{old}{f},{new}{f + 1},Part,,,"


def check_redrawn():
    rows = [dict(code=f"F{f}", date=nth_day(f), count=1) for f in range(FACILITIES)]
    rows.append(dict(code="S", date=nth_day(FACILITIES), count=1))
    send_report("redrawn", rows, 83)
    for day, counted_in, district in [
        (FACILITIES, None, dict(code=f"S{FACILITIES}", name="Part", at_least=1)),
        (FACILITIES + 1, "D", dict(code="D", name="Huye", count=len(rows))),
    ]:
        _, lists = whole_answer("redrawn", nth_day(day), "resolved", len(rows), include_closed=True)
        assert [part.get("counted_in") for part in lists["unmatched"]] == [counted_in] * FACILITIES
        assert lists["districts"] == [district]


def check_full():
    piece = dict(level="facility", piece=1, pieces=1000, rows=monthly_rows("F100") * 7)
    for n in range(MAX_PIECES):
        assert call(report=str(n), **piece)["status"] == "stored"
    assert call("127.0.0.2", report="0", **piece)["error"] == "full"
    assert call(report="0", **piece)["status"] == "stored"
    check_sample()


with server(SAMPLE):
    check_sample()
    check_two_addresses()

with server(SAMPLE):
    check_full()

pathlib.Path("national.csv").write_text("\n".join(national_history()))
with server("national.csv"):
    check_national()

pathlib.Path("deep.csv").write_text("\n".join(deep_history()))
with server("deep.csv"):
    check_deep()

pathlib.Path("closing.csv").write_text("\n".join(closing_history()))
with server("closing.csv"):
    check_closed()

pathlib.Path("redrawn.csv").write_text("\n".join(redrawn_history()))
with server("redrawn.csv"):
    check_redrawn()

pathlib.Path("large.csv").write_text("\n".join(large_history()))
with server("large.csv"):
    check_large()
    check_largest_report()
