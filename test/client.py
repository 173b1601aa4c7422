#!/usr/bin/env python3
"""Checks that example/send.py exits with 0 only if every plate got its whole report."""
import os
import subprocess
import sys
from pathlib import Path
from subprocess import PIPE

PORT = int(os.environ["PORT"])
EXAMPLE = Path(__file__).resolve().parent.parent / "example"
AGREED = b"LAYOUT NF NF\nCRITERIA full_effect=higher min_controls=2 min_z_prime=0.5 min_score=50\n"


def start_client(port):
    command = [sys.executable, EXAMPLE / "send.py", "127.0.0.1", str(port)]
    return subprocess.Popen(command, stdin=PIPE, stdout=PIPE, stderr=PIPE, bufsize=0)


def check_killed_server(server):
    with start_client(PORT) as client:
        client.stdin.write(AGREED + b"PLATE p\nEND\n")
        while client.stdout.readline() not in (b"END p\n", b""):
            pass
        server.kill()  # The input is still open, so there may be more plates to come.
        assert client.wait(30) == 1
        assert client.stderr.read().startswith(b"the connection ended early")


def main():
    command = [os.environ["PROGRAM"], "--listen", f"127.0.0.1:{PORT}"]
    with subprocess.Popen(command, stdout=PIPE) as server:
        try:
            server.stdout.readline()
            check_killed_server(server)
        finally:
            server.terminate()


main()
