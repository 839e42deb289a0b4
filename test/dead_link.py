#!/usr/bin/env python3
# A member whose link dies sends no goodbye, and the server has to find out for itself. A scene
# can't show that, since it's the system's TCP that does it. Here a client's own socket drops every
# packet that it's sent, which looks the same to the server.
import ctypes
import socket
import struct
import time
from concurrent.futures import ThreadPoolExecutor

from harness import PORT, Client, listening_server, skip_unless_linux, write_board

NOTICED_WITHIN = 60  # seconds
SO_ATTACH_FILTER = 26
BPF_RET = 6


def cut_link(client):
    client.do("STATUS")
    time.sleep(1)  # Nothing is left for either side to acknowledge.
    keep_nothing = ctypes.create_string_buffer(struct.pack("HBBI", BPF_RET, 0, 0, 0))
    program = struct.pack("HP", 1, ctypes.addressof(keep_nothing))
    client.socket.setsockopt(socket.SOL_SOCKET, SO_ATTACH_FILTER, program)


def lose_the_chair(port, has_event_to_send):
    people = ["ann", "bo", "cy", "kim"]
    with listening_server(people, port, f"data-{port}"):
        ann, bo, cy, kim = [Client(name, port) for name in people]
        for line in ["CALL Z-1", "MOVE Approve it", "ROLL", "VOTE 1 aye"]:
            ann.do(line)
        bo.do("VOTE 1 aye")
        cy.do("VOTE 1 nay")

        cut_link(ann)
        deadline = time.monotonic() + NOTICED_WITHIN
        if has_event_to_send:
            kim.do("PROTEST Z-2 raj")

        # Bo and Cy say nothing meanwhile, but their links are good.
        while "INFO present bo,cy,kim\n" not in (status := kim.do("STATUS")):
            assert time.monotonic() < deadline, status
            time.sleep(1)

        assert bo.ask("CLOSE")[-1].startswith("ERR no_quorum")
        assert "motion carried 2-1-0" in Client("ann", port).do("CLOSE")


skip_unless_linux("it needs Linux's socket filters")
write_board()

# TCP has one timer for a silent connection, and another for one with data on its way.
with ThreadPoolExecutor() as pool:
    list(pool.map(lose_the_chair, [PORT, PORT + 1], [False, True]))
