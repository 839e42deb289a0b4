#!/usr/bin/env python3
# Stops the built server's process past a roll call's deadline. The system goes on taking what
# clients send, so when it wakes, a ballot and a CLOSE are both waiting.
import signal
import time
from concurrent.futures import ThreadPoolExecutor

from harness import PORT, Client, listening_server, write_board

PEOPLE = ["ann", "bo", "cy", "di", "kim"]
TIED = "result 1 Z-1 motion failed 2-2-0 needs>1/2 aye=ann,bo nay=cy,di abstain=-"
WITHOUT_DI = "result 1 Z-1 motion carried 2-1-0 needs>1/2 aye=ann,bo nay=cy abstain=-"


def di_votes_in_a_pause(server, ann, di):
    server.send_signal(signal.SIGSTOP)
    time.sleep(0.2)
    di.send("STATUS\nVOTE 1 nay")
    time.sleep(2.8)
    ann.send("CLOSE")
    server.send_signal(signal.SIGCONT)
    assert [di.reply()[-1] for _ in range(2)] == ["OK", "OK"]
    if ann.reply()[-1].startswith("ERR waiting"):
        ann.do("CLOSE")


def di_is_silent_in_a_pause(server, ann, _di):
    server.send_signal(signal.SIGSTOP)
    time.sleep(3)
    ann.send("CLOSE")
    server.send_signal(signal.SIGCONT)
    assert ann.reply()[-1].startswith("ERR waiting")
    time.sleep(3)
    ann.do("CLOSE")


def server_is_idle(_server, ann, _di):
    time.sleep(3)
    ann.do("CLOSE")


def hold_vote(port, go_on, result, extensions):
    with listening_server(PEOPLE, port, f"data-{port}") as server:
        ann, bo, cy, di, kim = [Client(name, port) for name in PEOPLE]
        ann.do("CALL Z-1")
        bo.do("MOVE Approve it")
        ann.do("ROLL")
        for member, choice in [(ann, "aye"), (bo, "aye"), (cy, "nay")]:
            member.do(f"VOTE 1 {choice}")

        go_on(server, ann, di)
        assert f"INFO {result}\n" in kim.do("STATUS Z-1")
        assert kim.do("MINUTES").count(" roll 1 extended\n") == extensions


write_board(answer_seconds=2)
with ThreadPoolExecutor() as pool:
    votes = [
        pool.submit(hold_vote, PORT, di_votes_in_a_pause, TIED, 1),
        pool.submit(hold_vote, PORT + 1, di_is_silent_in_a_pause, WITHOUT_DI, 1),
        pool.submit(hold_vote, PORT + 2, server_is_idle, WITHOUT_DI, 0),
    ]
    for vote in votes:
        vote.result()
