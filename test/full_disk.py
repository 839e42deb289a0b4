#!/usr/bin/env python3
# Fails the built server's writes during a roll call of 200 members, by limiting the size of its
# files. The store takes a while to recover from each failed write, which a scene doesn't show.
import resource
import time

from harness import Client, listening_server, skip_unless_linux, vote_at_once, write_board

MEMBERS = [f"member-{i}" for i in range(200)]
REFUSED_WITHIN = 5  # seconds, for all of them

skip_unless_linux("it needs Linux's prlimit")
write_board(members=MEMBERS)

with listening_server(MEMBERS) as server:
    members = [Client(name) for name in MEMBERS]
    chair = members[0]
    for line in ["CALL Z-1", "MOVE Approve it", "ROLL"]:
        chair.do(line)

    usual_limits = resource.prlimit(server.pid, resource.RLIMIT_FSIZE)
    resource.prlimit(server.pid, resource.RLIMIT_FSIZE, (1, usual_limits[1]))
    assert chair.ask("VOTE 1 aye")[-1].startswith("ERR not_saved")
    began = time.monotonic()
    assert vote_at_once(members, "aye") == {"ERR not_saved"}
    assert time.monotonic() - began < REFUSED_WITHIN

    resource.prlimit(server.pid, resource.RLIMIT_FSIZE, usual_limits)
    assert vote_at_once(members[1:], "aye") == {"OK"}
    heard = chair.do("VOTE 1 nay")
    assert heard.count("extended") == 1 and heard.split("\n")[0].endswith(" roll 1 extended")
    assert "motion carried 199-1-0" in chair.do("CLOSE")
