#!/usr/bin/env python3
"""Usage: send.py HOST PORT < COMMANDS. Streams the commands, and prints the replies as they come.

It exits with 0 only if every command was sent, and every reply came back whole.
"""
import socket
import sys
from threading import Thread

# Each of these gets one reply.
ANSWERED = (b"LAYOUT", b"CRITERIA", b"BIAS", b"PLATE", b"REFERENCE", b"AMEND")

server = socket.create_connection((sys.argv[1], int(sys.argv[2])))
replies_due = None  # until all of the input has been sent


def send_commands():
    global replies_due
    count = 0
    with open(sys.stdin.fileno(), "rb", closefd=False) as commands:
        for line in commands:
            server.sendall(line)
            count += line.lstrip().startswith(ANSWERED)
    replies_due = count
    server.shutdown(socket.SHUT_WR)


Thread(target=send_commands, daemon=True).start()
whole_replies = 0
for reply in server.makefile("rb"):
    sys.stdout.buffer.write(reply)
    sys.stdout.buffer.flush()
    if reply.startswith(b"ERROR "):
        sys.exit(1)
    whole_replies += reply.startswith((b"OK", b"END ")) and reply.endswith(b"\n")

# A server that's killed can't send an error, and its connection may close like any other.
if whole_replies != replies_due:
    sys.exit("the connection ended early, so resend each plate whose last report didn't come back whole")
