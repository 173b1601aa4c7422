"""Runs the built server for the scripts in this folder."""
import os
import subprocess
from contextlib import contextmanager

PORT = int(os.environ["PORT"])


@contextmanager
def running_server():
    """Gives the server's process once it's listening on PORT, and stops it afterward."""
    command = [os.environ["PROGRAM"], "--listen", f"127.0.0.1:{PORT}"]
    with subprocess.Popen(command, stdout=subprocess.PIPE) as server:
        try:
            server.stdout.readline()
            yield server
        finally:
            server.terminate()
