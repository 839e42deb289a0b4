#!/usr/bin/env python3
# Checks what README.md says about looking after the record, on the built server and real folders.
import os
import shutil
from pathlib import Path

from harness import PORT, Client, listening_server, server_process, write_board

PEOPLE = ["ann", "bo", "cy", "di", "ed", "kim"]


def refused_start(**settings):
    """Returns the exit code of a server that ends without listening."""
    with server_process(PEOPLE, **settings) as server:
        output, _ = server.communicate(timeout=30)
        assert b"listening" not in output
        return server.returncode


def save_a_protest(data):
    with listening_server(PEOPLE, data=data) as server:
        *_members, kim = [Client(name) for name in PEOPLE]
        kim.do("PROTEST Z-1 city")
        server.terminate()
        assert server.wait(10) == 0


def a_second_server_leaves_the_first_alone():
    with listening_server(PEOPLE, data="in-use"):
        *_members, kim = [Client(name) for name in PEOPLE]
        assert refused_start(port=PORT + 1, data="in-use") == 3
        kim.do("PROTEST Z-1 city")


def data_there_refuses_a_missing_record_and_opens_a_copy():
    save_a_protest("real")
    assert refused_start(data="missing", DATA_THERE="1") == 2
    assert not list(Path("missing").glob("*"))

    shutil.copytree("real", "copy")
    with listening_server(PEOPLE, data="copy", DATA_THERE="1"):
        status = Client("kim").do("STATUS Z-1")
        assert "INFO signers city\nINFO protest Z-1 valid area=7501/10000 needs>=1/5\n" in status


def a_record_cut_short_after_a_clean_stop_is_refused():
    save_a_protest("cut")
    os.truncate("cut/state.1", len(Path("cut/state.1").read_bytes().rstrip(b"\0")) // 2)
    assert refused_start(data="cut") == 4


write_board()
a_second_server_leaves_the_first_alone()
data_there_refuses_a_missing_record_and_opens_a_copy()
a_record_cut_short_after_a_clean_stop_is_refused()
