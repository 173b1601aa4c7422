#!/usr/bin/env python3
"""Usage: send.py HOST PORT < COMMANDS. Streams the commands, and prints the replies as they come."""
import socket
import sys
from threading import Thread

server = socket.create_connection((sys.argv[1], int(sys.argv[2])))


def send_commands():
    with open(sys.stdin.fileno(), "rb", closefd=False) as commands:
        for line in commands:
            server.sendall(line)
    server.shutdown(socket.SHUT_WR)


Thread(target=send_commands, daemon=True).start()
for reply in server.makefile(encoding="utf-8"):
    print(reply, end="", flush=True)
    if reply.startswith("ERROR "):
        sys.exit(1)
