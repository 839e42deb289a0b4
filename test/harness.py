# What the scripts share. The test runner sets PROGRAM and PORT.
import os
import socket
import subprocess

PORT = int(os.environ["PORT"])


def token(name):
    return f"{name}-0123456789abcdef"


class Client:
    def __init__(self, name, port=PORT):
        self.socket = socket.create_connection(("127.0.0.1", port), timeout=30)
        self.lines = self.socket.makefile("r")
        assert self.ask(f"LOGIN {token(name)}")[-1].startswith(f"OK {name}")

    def send(self, line):
        self.socket.sendall(f"{line}\n".encode())

    def reply(self):
        """Returns the events and listings up to the next OK or ERR, and then that."""
        lines = []
        while not lines or not lines[-1].startswith(("OK", "ERR")):
            line = self.lines.readline()
            assert line, "the server closed the connection"
            lines.append(line.rstrip("\n"))
        return lines

    def ask(self, line):
        self.send(line)
        return self.reply()

    def do(self, line):
        lines = self.ask(line)
        assert lines[-1] == "OK", (line[:40], lines[-1])
        return "\n".join(lines)


def vote_at_once(clients, choice, roll=1):
    for client in clients:
        client.send(f"VOTE {roll} {choice}")
    return {" ".join(client.reply()[-1].split()[:2]) for client in clients}


def start_server(people, port=PORT, data="data"):
    """Starts it on the board.json in this folder, with a token for each of these people."""
    tokens = ",".join(f"{name}:{token(name)}" for name in people)
    flags = ["--listen", f"127.0.0.1:{port}", "--board", "board.json", "--data", data]
    server = subprocess.Popen(
        [os.environ["PROGRAM"], *flags],
        env={**os.environ, "TOKENS": tokens},
        stdout=subprocess.PIPE,
        stderr=open("log", "a"),
    )
    assert server.stdout.readline().startswith(b"listening")
    return server
