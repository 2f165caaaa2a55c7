"""Helpers that run the built program, $PROGRAM, against fake machines."""
import json
import os
import subprocess
import threading
import time
from pathlib import Path

from machine import Machine

PROGRAM = os.environ["PROGRAM"]


def start_machine(name, files, volume=0.125, context=None):
    Path(name).mkdir()
    for file, ids in files.items():
        rows = "".join(f"{name}-{number},pine,{volume}\n" for number in ids)
        Path(name, file).write_text("stem,species,volume\n" + rows)
    machine = Machine(name, 0)
    if context:
        machine.socket = context.wrap_socket(machine.socket, server_side=True)
    threading.Thread(target=machine.serve_forever, daemon=True).start()
    return machine


def sync_command(data, machines):
    entries = [
        {"name": machine.folder.name, "url": f"http://127.0.0.1:{machine.server_port}"}
        for machine in machines
    ]
    Path(f"{data}.json").write_text(json.dumps({"machines": entries}))
    return [PROGRAM, "sync", "--data", data, "--machines", f"{data}.json"]


def run(command, timeout=120):
    done = subprocess.run(command, capture_output=True, text=True, timeout=timeout)
    assert done.returncode == 0, done.stderr
    return done.stdout


def expect_stems(data, count, volume=0.125):
    last_row = run([PROGRAM, "totals", "--data", data]).splitlines()[-1]
    assert last_row == f",{count},{count * volume:.3f}", last_row


def correct(data, stem, volume):
    return run([PROGRAM, "correct", "--data", data, "--stem", stem, "--volume", volume])


def wait_until(condition):
    deadline = time.monotonic() + 60
    while not condition():
        assert time.monotonic() < deadline, "it never happened"
        time.sleep(0.01)
