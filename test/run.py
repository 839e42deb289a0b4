#!/usr/bin/env python3
# Runs the built server over real sockets, on a board far larger than a real one: 101 members who
# vote at once, 20,000 nearby parcels of the largest area, and a kill in the middle of the roll.
# On a second case they use up their motions, and recuse until a continuance lapses. On a third,
# their signatures recuse them until one does. Then everyone is renamed, and the titles change.
import json
import os
import re
from datetime import datetime, timedelta, timezone

from harness import Client, start_server, vote_at_once

MEMBERS = [f"member-{i}".ljust(64, "m") for i in range(101)]
PARCELS = 20_000
AREA = 10**12
SIGNERS = 1_000  # Each owns four parcels, so together they have exactly a fifth.

parcels = {
    f"lot-{i}": {"area": AREA, "owners": [f"owner-{i // 4}", f"spouse-{i // 4}"]}
    for i in range(PARCELS)
}
parcels[f"lot-{PARCELS - 1}"]["owners"] += MEMBERS
cases = {case: {"title": "t" * 2000, "nearby": list(parcels)} for case in ["big", "slow", "near"]}
with open("board.json", "w") as file:
    json.dump({
        "members": MEMBERS,
        "clerks": ["clerk"],
        "quorum": 51,
        "majority": "1/2",
        "supermajority": "750000/1000000",
        "protest_share": "200000/1000000",
        "parcels": parcels,
        "cases": cases,
    }, file)


def unmatched(text):
    return re.findall("unmatched (.*)", text)


server = start_server(MEMBERS + ["clerk"])
try:
    clerk = Client("clerk")
    for i in range(SIGNERS - 1):
        clerk.do(f"PROTEST big owner-{i}")
    assert "protest big short" in clerk.do("PROTEST big spouse-0")
    assert "protest big valid" in clerk.do(f"PROTEST big owner-{SIGNERS - 1}")

    members = [Client(name) for name in MEMBERS]
    members[0].do("CALL big")
    assert members[1].ask("MOVE " + "Approve ".ljust(2001, "w"))[-1].startswith("ERR bad_arguments")
    members[1].do("MOVE " + "Approve ".ljust(2000, "w"))
    members[0].do("ROLL")
    assert vote_at_once(members[:75], "aye") == {"OK"}

    server.kill()
    server.wait()
    server = start_server(MEMBERS + ["clerk"])
    members = [Client(name) for name in MEMBERS]
    assert vote_at_once(members[:75], "aye") == {"ERR already_voted"}
    assert vote_at_once(members[75:], "nay") == {"OK"}
    assert "motion failed 75-26-0 needs>=750000/1000000" in members[0].do("CLOSE")
    assert members[0].do("MINUTES").count("INFO") == 100

    chair = members[0]
    chair.do("CALL slow")
    until = datetime.now(timezone(timedelta(hours=-5))) + timedelta(days=366)
    to_deny, to_continue = "MOVE " + "Deny ".ljust(2000, "w"), f"CONTINUE {until.isoformat()}"
    for member in members[1:]:
        for line in [to_deny, to_continue]:
            for _ in range(3):
                member.do(line)
                member.do("WITHDRAW")
            assert member.ask(line)[-1].startswith("ERR too_many_motions")
        for listener in members:  # One that doesn't read its events is signed out.
            listener.do("DOCKET")

    for line in [to_deny, to_continue, "ROLL"]:
        chair.do(line)
    assert vote_at_once(members, "aye", roll=2) == {"OK"}
    assert "continuance carried 101-0-0" in chair.do("CLOSE")
    for member in members[51:]:
        assert "lapsed" not in member.do("RECUSE slow")
    assert chair.ask("CALL slow")[-1].startswith("ERR continued")
    assert "lapsed slow" in members[50].do("RECUSE slow")
    chair.do("CALL slow")

    for line in ["CALL near", to_continue, "ROLL"]:
        chair.do(line)
    assert vote_at_once(members, "aye", roll=3) == {"OK"}
    assert "continuance carried 101-0-0" in chair.do("CLOSE")
    clerk = Client("clerk")
    for name in MEMBERS[51:]:
        assert clerk.do(f"PROTEST near {name}").endswith(f" recused near {name}\nOK")
    assert chair.ask("CALL near")[-1].startswith("ERR continued")
    assert "lapsed near" in clerk.do(f"PROTEST near {MEMBERS[50]}")
    chair.do("CALL near")
    for i in range(SIGNERS):
        clerk.do(f"PROTEST near owner-{i}")

    server.kill()
    server.wait()
    with open("board.json") as file:
        edited = file.read().replace("owner-", "buyer-").replace("member-", "deputy-")
    with open("board.json", "w") as file:
        file.write(edited.replace("t" * 2000, "u" * 2000))

    new_chair = MEMBERS[0].replace("member-", "deputy-")
    server = start_server([new_chair])
    recused = MEMBERS[51:] + [MEMBERS[50]]
    signers = recused + [f"owner-{i}" for i in range(SIGNERS)]
    on_slow = [f"slow recused {name}" for name in recused]
    on_near = [f"near signer {name}" for name in signers]
    on_near += [f"near recused {name}" for name in recused]
    assert unmatched(open("log").read()) == on_slow + on_near
    chair = Client(new_chair)
    assert unmatched(chair.do("CALL near")) == unmatched(chair.do("STATUS near")) == on_near
    assert f"case big denied {'t' * 2000}\nINFO case slow waiting u" in chair.do("DOCKET")

    server.terminate()
    assert server.wait(10) == 0
    for folder, _, files in os.walk("data"):
        for path in [folder] + [os.path.join(folder, name) for name in files]:
            assert os.stat(path).st_mode & 0o077 == 0, f"other users can open {path}"
    assert "can't" not in open("log").read()
finally:
    server.kill()
    print(open("log").read())
