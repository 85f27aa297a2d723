# What the scripts share: the built server, and a connection to it. The test runner sets PROGRAM and
# PORT. This file has no #! line, so it isn't run as a script itself.
import os
import socket
import subprocess

PORT = int(os.environ["PORT"])
TOKEN = "a-token-for-this-test"


class Server:
    """Runs for the length of a `with` block, and is then killed."""

    def __init__(self, folder, port=PORT):
        self.folder, self.port = folder, port

    def __enter__(self):
        self.process = subprocess.Popen(
            [os.environ["PROGRAM"], "--listen", f"127.0.0.1:{self.port}", "--data", self.folder],
            env={**os.environ, "MANAGERS": f"max:{TOKEN}"},
            stdout=subprocess.PIPE,
        )
        if not self.process.stdout.readline().startswith(b"listening on"):
            self.__exit__()
            raise AssertionError("the server didn't start")
        return self

    def __exit__(self, *_):
        self.process.kill()
        self.process.wait()


class Client:
    """A connection that has signed in."""

    def __init__(self, server):
        address = ("127.0.0.1", server.port)
        self.stream = socket.create_connection(address, timeout=120).makefile("rw")
        self.ask(f"login {TOKEN}")

    def send(self, command):
        self.stream.write(command + "\n")
        self.stream.flush()

    def answer(self, expected="ok"):
        """Returns the lines of the next answer, whose last has to begin with `expected`."""
        lines = [self.stream.readline()]
        while lines[-1].startswith(" "):
            lines.append(self.stream.readline())
        assert lines[-1].startswith(expected), lines[-3:]
        return lines

    def ask(self, command, expected="ok"):
        self.send(command)
        return self.answer(expected)

    def load(self, edits, expected="ok"):
        self.ask("\n".join(["load", *edits, "end"]), expected)
