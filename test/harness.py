# What the scripts share. The test runner sets PROGRAM and PORT, and gives each an empty folder.
import atexit
import json
import os
import socket
import subprocess
import sys
from contextlib import contextmanager
from pathlib import Path

PORT = int(os.environ["PORT"])
EXAMPLE_BOARD = Path(__file__).parent.parent / "example" / "board.json"

# Every server that a script starts adds to this, and it's printed when the script ends.
LOG = Path("log")
LOG.touch()
atexit.register(lambda: print(LOG.read_text()))


def skip_unless_linux(reason):
    if sys.platform != "linux":
        Path(os.environ["SKIP_FILE"]).write_text(reason)
        sys.exit()


def write_board(**fields):
    """Gives the script's servers the example's board, with these fields in place of its own."""
    Path("board.json").write_text(json.dumps({**json.loads(EXAMPLE_BOARD.read_text()), **fields}))


def token(name):
    return f"{name}-0123456789abcdef"


class Client:
    def __init__(self, name, port=PORT):
        self.socket = socket.create_connection(("127.0.0.1", port), timeout=30)
        self.lines = self.socket.makefile("r")
        self.greeting = self.ask(f"LOGIN {token(name)}")
        assert self.greeting[-1].startswith(f"OK {name}")

    def send(self, line):
        self.socket.sendall(f"{line}\n".encode())

    def reply(self):
        """Returns the events and listings up to the next OK or ERR, and then that."""
        lines = []
        while not lines or not lines[-1].startswith(("OK", "ERR")):
            line = self.lines.readline()
            assert line, "the server closed the connection"
            lines.append(line.rstrip("\n"))
        return lines

    def ask(self, line):
        self.send(line)
        return self.reply()

    def do(self, line):
        lines = self.ask(line)
        assert lines[-1] == "OK", (line[:40], lines[-1])
        return "\n".join(lines)


def vote_at_once(clients, choice, roll=1):
    for client in clients:
        client.send(f"VOTE {roll} {choice}")
    return {" ".join(client.reply()[-1].split()[:2]) for client in clients}


@contextmanager
def server_process(people, port=PORT, data="data", **variables):
    """Starts a server with a token for each of these people, and kills it when the block ends."""
    tokens = ",".join(f"{name}:{token(name)}" for name in people)
    flags = ["--listen", f"127.0.0.1:{port}", "--board", "board.json", "--data", data]
    with LOG.open("a") as log:
        server = subprocess.Popen(
            [os.environ["PROGRAM"], *flags],
            env={**os.environ, "TOKENS": tokens, **variables},
            stdout=subprocess.PIPE,
            stderr=log,
        )
    try:
        yield server
    finally:
        server.kill()
        server.wait()


@contextmanager
def listening_server(*args, **kwargs):
    """The same, but the block doesn't begin until the server is listening."""
    with server_process(*args, **kwargs) as server:
        assert server.stdout.readline().startswith(b"listening")
        yield server
