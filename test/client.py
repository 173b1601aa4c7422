#!/usr/bin/env python3
"""Checks that example/send.py exits with 0 only if every plate got its whole report."""
import socket
import subprocess
import sys
from pathlib import Path
from subprocess import PIPE
from textwrap import dedent

from server import PORT, running_server

EXAMPLE = Path(__file__).resolve().parent.parent / "example"
AGREED = b"LAYOUT NF NF\nCRITERIA full_effect=higher min_controls=2 min_z_prime=0.5 min_score=50\n"


def start_client(port):
    command = [sys.executable, EXAMPLE / "send.py", "127.0.0.1", str(port)]
    return subprocess.Popen(command, stdin=PIPE, stdout=PIPE, stderr=PIPE, bufsize=0)


def run_client(commands):
    """Returns the exit code, and what was printed."""
    with start_client(PORT) as client:
        printed, _ = client.communicate(commands, timeout=30)
        return client.returncode, printed


def replay_to_client(commands, reply):
    """The same, against a server that takes every command, sends that reply and hangs up."""
    with socket.create_server(("127.0.0.1", 0)) as listener:
        listener.settimeout(30)
        with start_client(listener.getsockname()[1]) as client:
            client.stdin.write(commands)
            client.stdin.close()
            with listener.accept()[0] as peer, peer.makefile("rb") as received:
                assert received.read() == commands
                peer.sendall(reply)
            return client.wait(30), client.stdout.read()


def check_whole_runs():
    code, printed = run_client((EXAMPLE / "plate.txt").read_bytes())
    assert code == 0 and b"WELL C3 sample 280 78.33 both promising\n" in printed
    assert b" wells=24 promising=1 doubtful=0\n" in printed
    assert run_client(b"") == (0, b"")
    assert run_client(b"BIAS none\n") == (0, b"OK\n")
    assert run_client(AGREED + b"REFERENCE r\nEND\n")[0] == 0
    assert run_client(b"END\n") == (1, b"ERROR no_plate line 1: send PLATE first\n")


def check_amendments():
    commands = (EXAMPLE / "amend.txt").read_bytes() + b"AMEND C03\nAMEND A1 A1\n"
    code, printed = run_client(commands)
    endings = [line.split()[-1] for line in printed.splitlines() if line.startswith(b"PLATE p ")]
    assert endings == [b"doubtful=0", b"amended=1", b"amended=2", b"amended=3"]
    assert code == 0 and printed.count(b"\nWELL ") == 4 * 24 and printed.count(b"END p\n") == 4

    # The earlier reports are whole, but the one that takes their place never came.
    cut = printed[: printed.rindex(b"PLATE p ")]
    assert replay_to_client(commands, cut) == (1, cut)

    # A user may read the report before deciding what to amend.
    with start_client(PORT) as client:
        client.stdin.write(AGREED + b"PLATE p\nEND\n")
        while client.stdout.readline() not in (b"END p\n", b""):
            pass
        printed, _ = client.communicate(b"AMEND A1\n", timeout=30)
        assert client.returncode == 0 and b" amended=1\n" in printed


def check_readme_examples():
    """README.md shows each example's commands, and then some lines of its reply, in their order."""
    paragraphs = (EXAMPLE.parent / "README.md").read_text(encoding="utf-8").split("\n\n")
    blocks = [dedent(each) + "\n" for each in paragraphs if each.startswith("    ")]
    for name in ["plate.txt", "short_rows.txt", "reference.txt", "amend.txt"]:
        commands = (EXAMPLE / name).read_text()
        shown = blocks[blocks.index(commands) + 1].splitlines()
        code, printed = run_client(commands.encode())
        remaining = iter(printed.decode().splitlines())
        assert code == 0 and all(line in remaining for line in shown), name


def check_cut_replies():
    """Cuts a real reply at the start of each line, and a byte or two to either side."""
    commands = AGREED + "PLATE END\nEND\n\n LAYOUT NNFF\r\n\tPLATE é\n END\r\n".encode()
    code, reply = run_client(commands)
    assert code == 0 and reply.endswith("END é\n".encode())
    assert replay_to_client(commands, reply) == (0, reply)

    cuts = [at for at in range(len(reply)) if at == 0 or b"\n" in reply[max(at - 2, 0) : at + 2]]
    unnoticed = [at for at in cuts if replay_to_client(commands, reply[:at]) != (1, reply[:at])]
    assert not unnoticed, f"{len(unnoticed)} of {len(cuts)} cuts were mishandled: {unnoticed}"


def check_killed_server(server):
    with start_client(PORT) as client:
        client.stdin.write(AGREED + b"PLATE p\nEND\n")
        while client.stdout.readline() not in (b"END p\n", b""):
            pass
        server.kill()  # The input is still open, so there may be more plates to come.
        assert client.wait(30) == 1
        assert client.stderr.read().startswith(b"the connection ended early")


def main():
    with running_server() as server:
        check_whole_runs()
        check_amendments()
        check_readme_examples()
        check_cut_replies()
        check_killed_server(server)


main()
