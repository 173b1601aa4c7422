#!/usr/bin/env python3
"""Streams the largest plates from many clients at once, and tries the ends of a real socket."""
import random
import socket
from concurrent.futures import ThreadPoolExecutor
from threading import Thread

from server import PORT, running_server

ROWS = [a + b for a in ["", "A", "B"] for b in "ABCDEFGHIJKLMNOPQRSTUVWXYZ"][:64]
CRITERIA = "CRITERIA full_effect=higher min_controls=2 min_z_prime=0.5 min_score=50\n"
LARGEST = "LAYOUT " + f"N{'S' * 94}F " * 64 + "\n" + CRITERIA
CLIENTS, PLATES = 16, 10


def exchange(text):
    """Sends all of the text and closes that side, while it reads the reply's lines."""
    with socket.create_connection(("127.0.0.1", PORT), timeout=60) as client:

        def send():
            client.sendall(text.encode())
            client.shutdown(socket.SHUT_WR)

        sender = Thread(target=send)
        sender.start()
        lines = client.makefile().read().splitlines()
        sender.join()
        return lines


def stream_plates(client):
    """Each client's plates have one active well, in a place of their own."""
    rng = random.Random(client)
    reads = ""
    for row, letters in enumerate(ROWS):
        samples = [rng.uniform(-10, 10) for _ in range(94)]
        if row == client:
            samples[client] = 90
        reads += f"READ {letters}1 0 {' '.join(map(repr, samples))} 100\n"
    lines = exchange(LARGEST + "".join(f"PLATE p{n}\n{reads}END\n" for n in range(PLATES)))
    assert len(lines) == 2 + PLATES * (6144 + 2)
    assert [line for line in lines if line.startswith("END ")] == [f"END p{n}" for n in range(PLATES)]
    promising = [line.split()[1] for line in lines if line.endswith(" promising")]
    assert promising == [f"{ROWS[client]}{client + 2}"] * PLATES, promising


def stream_against_reference(client):
    """Each client's plates are all active, and have a bright row in a place of their own."""

    def reads(level):
        samples = [f"{level + 30 * (row == client)} " * 94 for row in range(64)]
        return "".join(f"READ {letters}1 0 {row}100\n" for letters, row in zip(ROWS, samples))

    plates = f"PLATE p\n{reads(60)}END\n" * PLATES
    lines = exchange(f"{LARGEST}BIAS reference\nREFERENCE r\n{reads(0)}END\n{plates}")
    assert len(lines) == 3 + (1 + PLATES) * (6144 + 2)
    assert sum(line.endswith(" 60.00 both promising") for line in lines) == PLATES * 64 * 94


def stream_amendments(client):
    """Each client amends a plate that's all active, a row at a time from one of its own."""
    reads = "".join(f"READ {letters}1 0 {'60 ' * 94}100\n" for letters in ROWS)
    rows = [[f"{letters}{n}" for n in range(1, 97)] for letters in ROWS[client : client + PLATES]]
    amendments = "".join(f"AMEND {' '.join(row)}\n" for row in rows)
    lines = exchange(f"{LARGEST}PLATE p\n{reads}END\n{amendments}")
    assert len(lines) == 2 + (1 + PLATES) * (6144 + 2)
    for n, line in enumerate(lines[2 + 6146 :: 6146], 1):
        assert line.endswith(f" promising={(64 - n) * 94} doubtful=0 amended={n}"), line
    assert [line.split()[1] for line in lines[-6146:] if line.endswith(" excluded")] == sum(rows, [])


def check_longest_report():
    """The widest readings on the narrowest scale have the longest scores."""
    row = f"1e-30 {'-1.2345678901234567e29 ' * 94} 1.0000000000000003e-30"
    reads = "".join(f"READ {letters}1 {row}\n" for letters in ROWS)
    assert exchange(f"{LARGEST}PLATE {'p' * 16000}\n{reads}END\n")[-1] == f"END {'p' * 16000}"

    # A reference adds its own name, and as wide a bias.
    reference = f"REFERENCE {'r' * 16000}\n{reads.replace('-1.2', '1.2', 94)}END\n"
    commands = f"{LARGEST}BIAS reference\n{reference}PLATE {'p' * 16000}\n{reads}END\n"
    lines = exchange(commands)
    assert lines[-6146].endswith(f" reference={'r' * 16000}") and lines[-1] == f"END {'p' * 16000}"

    # The longest AMEND fills its line. It names one well, so that the report stays as long.
    lines = exchange(commands + f"{'AMEND' + ' A2' * 5459:16384}\n" * 3)
    assert lines[-6146].endswith(f"{'r' * 16000} amended=3") and lines[-1] == f"END {'p' * 16000}"


def check_endings():
    agreed = f"LAYOUT NF NF\n{CRITERIA}"
    assert exchange(agreed)[-1] == "OK"
    assert exchange(f"{agreed}PLATE p\n")[-1].startswith("ERROR unfinished line 4:")
    assert exchange(f"{agreed}REFERENCE r\n")[-1].startswith("ERROR unfinished line 4:")
    assert exchange(f"{agreed}PLATE p\nEND\nAMEND A1\n")[-1] == "END p"
    assert exchange(f"{agreed}PLATE p\nEND\nAMEND A1")[-1].startswith("ERROR unfinished line 5:")
    assert exchange("LAYOUT NF NF")[-1].startswith("ERROR unfinished line 1:")

    # The error reaches a client that's still streaming.
    [line] = exchange("PLATE p\n" + "READ A1 1\n" * 100_000)
    assert line.startswith("ERROR no_layout line 1:")


def main():
    with running_server():
        with ThreadPoolExecutor(CLIENTS) as pool:
            list(pool.map(stream_plates, range(CLIENTS)))
            list(pool.map(stream_against_reference, range(CLIENTS)))
            list(pool.map(stream_amendments, range(CLIENTS)))
        check_longest_report()
        check_endings()


main()
