"""Starts the built server for the scripts in this folder, and talks to it."""
import os
import resource
import socket
import subprocess
import threading
import time
from contextlib import contextmanager

PORT = int(os.environ["PORT"])
CAPTAIN = "0123456789abcdef-kim"


class Server:
    """Runs for the length of a `with` block, and then has to stop cleanly.

    kim is its captain, unless the settings say otherwise."""

    def __init__(self, port=PORT, max_files=None, **settings):
        self.port, self.max_files = port, max_files
        self.environment = {**os.environ, "CAPTAIN_TOKENS": f"kim:{CAPTAIN}", **settings}

    def __enter__(self):
        self.start()
        return self

    def __exit__(self, failure, *_):
        self.process.terminate()
        self.process.communicate()
        assert failure or self.process.returncode == 0

    def start(self):
        def limit_files():
            resource.setrlimit(resource.RLIMIT_NOFILE, (self.max_files, self.max_files))

        self.process = subprocess.Popen(
            [os.environ["PROGRAM"], "--listen", f"127.0.0.1:{self.port}"],
            env=self.environment,
            stdout=subprocess.PIPE,
            preexec_fn=limit_files if self.max_files else None,
        )
        assert self.process.stdout.readline(), "the server didn't start"

    def kill_and_restart(self):
        self.process.kill()
        self.process.communicate()
        self.start()

    def connect(self, opening=b"", seconds=60):
        connection = socket.create_connection(("127.0.0.1", self.port), timeout=seconds)
        connection.sendall(opening)
        return connection

    def session(self, token, lines, seconds=15):
        """Signs in, sends the lines without waiting, and returns every line that comes back.

        They all have to come in that time."""
        script = "\n".join([f"LOGIN {token}", *lines, "QUIT\n"]).encode()
        deadline, replies = time.monotonic() + seconds, []
        with self.connect(seconds=seconds) as connection:
            threading.Thread(target=connection.sendall, args=[script], daemon=True).start()
            for reply in connection.makefile():
                assert time.monotonic() < deadline, "the server is still busy"
                replies.append(reply.removesuffix("\n"))
        return replies

    @contextmanager
    def console(self):
        """Gives a function that sends one line as the captain, and returns the lines of its reply.

        Each has to be accepted, in under 15 seconds."""
        slowest = {}
        with self.connect() as connection, connection.makefile("rw") as stream:
            def send(line):
                began = time.monotonic()
                stream.write(line + "\n")
                stream.flush()
                lines = [stream.readline()]
                while lines[-1].startswith(" "):
                    lines.append(stream.readline())
                assert lines[-1].startswith("OK"), (line, lines[-1])
                verb = line.split()[0]
                slowest[verb] = max(slowest.get(verb, 0), round(time.monotonic() - began, 3))
                return lines

            assert send(f"LOGIN {CAPTAIN}") == ["OK captain kim\n"]
            yield send
        print("slowest, in seconds:", slowest)
        assert max(slowest.values()) < 15
