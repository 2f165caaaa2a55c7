#!/usr/bin/env python3
"""Changes the ledger with the built program, $PROGRAM, while a real worker is adding to it."""
import json
import subprocess
import sys
from pathlib import Path

sys.dont_write_bytecode = True
from office import PROGRAM, correct, run, start_machine, sync_command, wait_until


def test_twenty_closings_beside_a_sync():
    files = {f"{number}.csv": [2 * number, 2 * number + 1] for number in range(1500)}
    command = sync_command("busy-data", [start_machine("busy", files, 0.5)]) + ["--once"]
    harvest = [PROGRAM, "--data", "busy-data"]
    worker = subprocess.Popen(command, stderr=subprocess.DEVNULL)
    try:
        wait_until(Path("busy-data/ledger/00000001.json").exists)
        printed = {f"p{n}": run(harvest + ["close", "--period", f"p{n}"]) for n in range(20)}
        assert worker.wait(300) == 0
    finally:
        worker.kill()

    for name, sheet in printed.items():
        assert run(harvest + ["totals", "--period", name, "--by", "machine"]) == sheet, name
    rows = run(harvest + ["periods"]).splitlines()[1:]
    assert len(rows) == 22 and rows[-1] == ",3000,1500.000", rows
    assert all(int(row.split(",")[1]) % 2 == 0 for row in rows), rows


def test_twenty_corrections_beside_a_sync():
    files = {f"{number}.csv": [2 * number, 2 * number + 1] for number in range(300)}
    command = sync_command("mended-data", [start_machine("mended", files, 0.5)]) + ["--once"]
    first_receipt = Path("mended-data/ledger/00000001.json")
    worker = subprocess.Popen(command, stderr=subprocess.DEVNULL)
    try:
        wait_until(first_receipt.exists)
        stem = json.loads(first_receipt.read_text())["stems"][0]["id"]
        for n in range(20):
            sheet = correct("mended-data", stem, f"{n + 1}.5")
            assert sheet == f"stem,old_volume,new_volume\n{stem},{n}.500,{n + 1}.500\n", sheet
        assert worker.wait(300) == 0
    finally:
        worker.kill()

    assert run([PROGRAM, "totals", "--data", "mended-data"]).endswith("\n,600,320.000\n")


test_twenty_closings_beside_a_sync()
test_twenty_corrections_beside_a_sync()
