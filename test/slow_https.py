#!/usr/bin/env python3
"""Runs the built program, $PROGRAM, against machines that take over ten seconds to set up HTTPS."""
import json
import os
import select
import socket
import socketserver
import ssl
import subprocess
import sys
import threading
import time
from pathlib import Path

sys.dont_write_bytecode = True
from office import PROGRAM, expect_stems, run, start_machine


def make_certificate(name, issuer, extension):
    command = f"openssl req -x509 -newkey rsa:4096 -nodes -days 2 -subj /CN={name}"
    command += f" -keyout {name}.key -out {name}.pem -addext {extension}"
    if issuer:
        command += f" -CA {issuer}.pem -CAkey {issuer}.key"
    subprocess.run(command.split(), check=True, capture_output=True)


def make_context():
    """Returns a server's context with two certificates, under a root that the program trusts."""
    make_certificate("root", None, "basicConstraints=critical,CA:true")
    make_certificate("issuer", "root", "basicConstraints=critical,CA:true")
    leaf = "basicConstraints=critical,CA:false -addext subjectAltName=IP:127.0.0.1"
    make_certificate("machine", "issuer", leaf)
    Path("chain.pem").write_text(Path("machine.pem").read_text() + Path("issuer.pem").read_text())
    os.environ["SSL_CERT_FILE"] = str(Path("root.pem").resolve())
    context = ssl.SSLContext(ssl.PROTOCOL_TLS_SERVER)
    context.load_cert_chain("chain.pem", "machine.key")
    context.num_tickets = 0  # A resumed session would skip the certificates.
    return context


def start_link(port, delay, bytes_a_second):
    """Relays to a port, after a delay for each connection. Returns its own address."""

    class Relay(socketserver.BaseRequestHandler):
        def handle(self):
            time.sleep(delay)
            with socket.create_connection(("127.0.0.1", port)) as machine:
                while True:
                    source = select.select([self.request, machine], [], [])[0][0]
                    piece = source.recv(bytes_a_second // 10 if source is machine else 65536)
                    if not piece:
                        return
                    (self.request if source is machine else machine).sendall(piece)
                    time.sleep(len(piece) / bytes_a_second if source is machine else 0)

    link = socketserver.ThreadingTCPServer(("127.0.0.1", 0), Relay)
    link.daemon_threads = True
    threading.Thread(target=link.serve_forever, daemon=True).start()
    return f"https://127.0.0.1:{link.server_address[1]}"


def test_a_late_answer_and_a_slow_link(slow_stems):
    context = make_context()
    entries = []
    for name, stems, delay, rate in [("late", 1000, 12, 10**8), ("slow", slow_stems, 0, 300)]:
        machine = start_machine(name, {"a.csv": range(stems)}, context=context)
        entries.append({"name": name, "url": start_link(machine.server_port, delay, rate)})
    Path("machines.json").write_text(json.dumps({"machines": entries}))
    run([PROGRAM, *"sync --data data --machines machines.json --once --timeout 5m".split()], 300)
    expect_stems("data", 1000 + slow_stems)


# Each thousand stems take the slow link another minute, so slow/https.sh has that case.
test_a_late_answer_and_a_slow_link(int(sys.argv[1]) if sys.argv[1:] else 20)
