#!/usr/bin/env python3
"""Runs the built program, $PROGRAM, against fake machines on real sockets."""
import signal
import subprocess
import sys
import threading
import time
from pathlib import Path

sys.dont_write_bytecode = True
from office import PROGRAM, correct, expect_stems, run, start_machine, sync_command, wait_until


def test_a_link_that_keeps_breaking():
    machine = start_machine("cut", {"a.csv": range(120)})
    machine.cut_after = 1000
    run(sync_command("cut-data", [machine]) + ["--once"])
    assert machine.offsets == [0, 1000, 2000], machine.offsets
    expect_stems("cut-data", 120)


def test_a_stop_during_a_stall():
    machine = start_machine("stalled", {"a.csv": range(100)})
    machine.cut_after, machine.stall = 777, threading.Event()
    command = sync_command("stalled-data", [machine])
    worker = subprocess.Popen(command, stderr=subprocess.DEVNULL)
    try:
        wait_until(lambda: machine.offsets)
        time.sleep(2)  # Nothing outside the worker shows when it has read those bytes.
        worker.send_signal(signal.SIGTERM)
        assert worker.wait(20) == 0
    finally:
        worker.kill()
    expect_stems("stalled-data", 0)

    machine.cut_after = None
    machine.stall.set()
    run(command + ["--once"])
    assert machine.offsets == [0, 777], machine.offsets
    expect_stems("stalled-data", 100)


def test_a_million_stems_with_a_kill_midway():
    files = {"1.csv": range(60_000), "2.csv": range(50_000, 100_000)}
    machines = [start_machine(f"machine{number}", files) for number in range(10)]
    command = sync_command("large-data", machines) + ["--once"]
    worker = subprocess.Popen(command, stderr=subprocess.DEVNULL)
    try:
        wait_until(Path("large-data/ledger/00000003.json").exists)
    finally:
        worker.kill()
        worker.wait()

    run(command)
    expect_stems("large-data", 1_000_000)
    assert Path("large-data/files/machine0/1.csv").read_text() == Path("machine0/1.csv").read_text()
    assert not list(Path("large-data/partial").glob("*/*.part"))


def test_a_long_listing():
    machine = start_machine("many", {f"{number}.csv": [number] for number in range(1500)}, 0.5)
    run(sync_command("many-data", [machine]) + ["--once"], timeout=300)
    expect_stems("many-data", 1500, 0.5)


def test_the_largest_file():
    machine = start_machine("largest", {})
    lines = ["stem,species,volume,note"] + [f"L{number},pine,0.125," for number in range(2**20 - 1)]
    Path("largest/a.csv").write_text("".join(f"{line:x<127}\n" for line in lines))
    run(sync_command("largest-data", [machine]) + ["--once"])
    assert Path("largest-data/files/largest/a.csv").stat().st_size == 128 << 20
    expect_stems("largest-data", 2**20 - 1)

    assert correct("largest-data", "L1048574", "10000").endswith("\nL1048574,0.125,10000.000\n")
    harvest = [PROGRAM, "--data", "largest-data"]
    assert run(harvest + ["totals"]).endswith("\n,1048575,141071.750\n")
    assert correct("largest-data", "L1048574", "0.125").endswith("\nL1048574,10000.000,0.125\n")

    figures = ",1048575,131071.875\n"
    assert run(harvest + ["close", "--period", "jan"]).endswith(f"\n,{figures}")
    assert run(harvest + ["totals", "--period", "jan"]).endswith(f"\n{figures}")
    assert run(harvest + ["periods"]).endswith(f"\njan{figures}open,0,0.000\n{figures}")
    rows = run(harvest + ["stems", "--period", "jan"]).splitlines()[1:]
    assert rows == [f"L{number},pine,0.125,largest,a.csv,jan" for number in range(2**20 - 1)]


def test_the_largest_rejected_file():
    machine = start_machine("rejected", {})
    lines = ["stem,species,volume,note"] + [f"R{number},pine,0.125," for number in range(2**20 - 2)]
    Path("rejected/a.csv").write_text("".join(f"{line:x<127}\n" for line in lines + ["wrong"]))
    command = sync_command("rejected-data", [machine]) + ["--once"]
    assert subprocess.run(command, stderr=subprocess.DEVNULL, timeout=120).returncode == 1

    Path("rejected/a.csv").write_text("stem,species,volume\nR0,pine,0.125\n")
    run(command)
    report = [PROGRAM, "totals", "--data", "rejected-data"]
    log = subprocess.run(report, capture_output=True, text=True, timeout=120, check=True).stderr
    assert log.endswith("leaving 1048573 of its stems uncounted, starting with R1\n"), log


def test_a_long_header_is_read_only_once():
    machine = start_machine("padded", {})
    rows = "".join(f"P{number},pine,0.125,\n" for number in range(100_000))
    padding = " \t" * 500_000
    endings = [f"{padding},note", f",{padding}note", f",a{padding}note", f",{padding}"]
    for number, ending in enumerate(endings):
        Path(f"padded/{number}.csv").write_text(f"stem,species,volume{ending}\n{rows}")
    run(sync_command("padded-data", [machine]) + ["--once"], timeout=30)
    assert len(list(Path("padded-data/files/padded").iterdir())) == len(endings)
    expect_stems("padded-data", 100_000)


test_a_link_that_keeps_breaking()
test_a_stop_during_a_stall()
test_a_million_stems_with_a_kill_midway()
test_a_long_listing()
test_the_largest_file()
test_the_largest_rejected_file()
test_a_long_header_is_read_only_once()
