#!/usr/bin/env python3
"""Runs the built program, $PROGRAM, against fake machines on real sockets."""
import json
import os
import signal
import subprocess
import sys
import threading
import time
from pathlib import Path

sys.dont_write_bytecode = True
from machine import Machine

PROGRAM = os.environ["PROGRAM"]


def start_machine(name, files, volume=0.125):
    Path(name).mkdir()
    for file, ids in files.items():
        rows = "".join(f"{name}-{number},pine,{volume}\n" for number in ids)
        Path(name, file).write_text("stem,species,volume\n" + rows)
    machine = Machine(name, 0)
    threading.Thread(target=machine.serve_forever, daemon=True).start()
    return machine


def sync_command(data, machines):
    entries = [
        {"name": machine.folder.name, "url": f"http://127.0.0.1:{machine.server_port}"}
        for machine in machines
    ]
    Path(f"{data}.json").write_text(json.dumps({"machines": entries}))
    return [PROGRAM, "sync", "--data", data, "--machines", f"{data}.json"]


def run(command, timeout=120):
    done = subprocess.run(command, capture_output=True, text=True, timeout=timeout)
    assert done.returncode == 0, done.stderr
    return done.stdout


def expect_stems(data, count, volume=0.125):
    last_row = run([PROGRAM, "totals", "--data", data]).splitlines()[-1]
    assert last_row == f",{count},{count * volume:.3f}", last_row


def wait_until(condition):
    deadline = time.monotonic() + 60
    while not condition():
        assert time.monotonic() < deadline, "it never happened"
        time.sleep(0.01)


def test_a_link_that_keeps_breaking():
    machine = start_machine("cut", {"a.csv": range(120)})
    machine.cut_after = 1000
    run(sync_command("cut-data", [machine]) + ["--once"])
    assert machine.offsets == [0, 1000, 2000], machine.offsets
    expect_stems("cut-data", 120)


def test_a_stop_during_a_stall():
    machine = start_machine("stalled", {"a.csv": range(100)})
    machine.cut_after, machine.stall = 777, threading.Event()
    command = sync_command("stalled-data", [machine])
    worker = subprocess.Popen(command, stderr=subprocess.DEVNULL)
    try:
        wait_until(lambda: machine.offsets)
        time.sleep(2)  # Nothing outside the worker shows when it has read those bytes.
        worker.send_signal(signal.SIGTERM)
        assert worker.wait(20) == 0
    finally:
        worker.kill()
    expect_stems("stalled-data", 0)

    machine.cut_after = None
    machine.stall.set()
    run(command + ["--once"])
    assert machine.offsets == [0, 777], machine.offsets
    expect_stems("stalled-data", 100)


def test_a_million_stems_with_a_kill_midway():
    files = {"1.csv": range(60_000), "2.csv": range(50_000, 100_000)}
    machines = [start_machine(f"machine{number}", files) for number in range(10)]
    command = sync_command("large-data", machines) + ["--once"]
    worker = subprocess.Popen(command, stderr=subprocess.DEVNULL)
    try:
        wait_until(Path("large-data/ledger/00000003.json").exists)
    finally:
        worker.kill()
        worker.wait()

    run(command)
    expect_stems("large-data", 1_000_000)
    assert Path("large-data/files/machine0/1.csv").read_text() == Path("machine0/1.csv").read_text()
    assert not list(Path("large-data/partial").glob("*/*.part"))


def test_a_long_listing():
    machine = start_machine("many", {f"{number}.csv": [number] for number in range(1500)}, 0.5)
    run(sync_command("many-data", [machine]) + ["--once"], timeout=300)
    expect_stems("many-data", 1500, 0.5)


def test_twenty_closings_beside_a_sync():
    files = {f"{number}.csv": [2 * number, 2 * number + 1] for number in range(1500)}
    command = sync_command("busy-data", [start_machine("busy", files, 0.5)]) + ["--once"]
    harvest = [PROGRAM, "--data", "busy-data"]
    worker = subprocess.Popen(command, stderr=subprocess.DEVNULL)
    try:
        wait_until(Path("busy-data/ledger/00000001.json").exists)
        printed = {f"p{n}": run(harvest + ["close", "--period", f"p{n}"]) for n in range(20)}
        assert worker.wait(300) == 0
    finally:
        worker.kill()

    for name, sheet in printed.items():
        assert run(harvest + ["totals", "--period", name, "--by", "machine"]) == sheet, name
    rows = run(harvest + ["periods"]).splitlines()[1:]
    assert len(rows) == 22 and rows[-1] == ",3000,1500.000", rows
    assert all(int(row.split(",")[1]) % 2 == 0 for row in rows), rows


def test_the_largest_file():
    machine = start_machine("largest", {})
    lines = ["stem,species,volume,note"] + [f"L{number},pine,0.125," for number in range(2**20 - 1)]
    Path("largest/a.csv").write_text("".join(f"{line:x<127}\n" for line in lines))
    run(sync_command("largest-data", [machine]) + ["--once"])
    assert Path("largest-data/files/largest/a.csv").stat().st_size == 128 << 20
    expect_stems("largest-data", 2**20 - 1)

    harvest = [PROGRAM, "--data", "largest-data"]
    figures = ",1048575,131071.875\n"
    assert run(harvest + ["close", "--period", "jan"]).endswith(f"\n,{figures}")
    assert run(harvest + ["totals", "--period", "jan"]).endswith(f"\n{figures}")
    assert run(harvest + ["periods"]).endswith(f"\njan{figures}open,0,0.000\n{figures}")
    rows = run(harvest + ["stems", "--period", "jan"]).splitlines()[1:]
    assert rows == [f"L{number},pine,0.125,largest,a.csv,jan" for number in range(2**20 - 1)]


def test_a_long_header_is_read_only_once():
    machine = start_machine("padded", {})
    rows = "".join(f"P{number},pine,0.125,\n" for number in range(100_000))
    padding = " \t" * 500_000
    endings = [f"{padding},note", f",{padding}note", f",a{padding}note", f",{padding}"]
    for number, ending in enumerate(endings):
        Path(f"padded/{number}.csv").write_text(f"stem,species,volume{ending}\n{rows}")
    run(sync_command("padded-data", [machine]) + ["--once"], timeout=30)
    assert len(list(Path("padded-data/files/padded").iterdir())) == len(endings)
    expect_stems("padded-data", 100_000)


test_a_link_that_keeps_breaking()
test_a_stop_during_a_stall()
test_a_million_stems_with_a_kill_midway()
test_a_long_listing()
test_twenty_closings_beside_a_sync()
test_the_largest_file()
test_a_long_header_is_read_only_once()
