#!/usr/bin/env python3
# Runs the built server over real sockets, on a board far larger than a real one: 101 members who
# vote at once, and 20,000 nearby parcels of the largest area. The first three stories each hear a
# case, and the fourth opens the record that they leave under an edited board.
import re
from datetime import datetime, timedelta, timezone
from pathlib import Path

from harness import LOG, Client, listening_server, vote_at_once, write_board

MEMBERS = [f"member-{i}".ljust(64, "m") for i in range(101)]
PEOPLE = MEMBERS + ["clerk"]
QUORUM = 51
OWNERS = [f"owner-{i}" for i in range(5_000)]  # Each shares four parcels with a spouse.
SIGNERS = OWNERS[:1_000]  # Together they have exactly a fifth of the land.

# Once all of the spare members have recused, there's just a quorum left.
SPARE_MEMBERS = MEMBERS[QUORUM:]
NEEDED_MEMBER = MEMBERS[QUORUM - 1]

TITLE = "t" * 2000
TO_DENY = "MOVE " + "Deny ".ljust(2000, "w")
LATEST_TIME = datetime.now(timezone(timedelta(hours=-5))) + timedelta(days=366)
TO_CONTINUE = f"CONTINUE {LATEST_TIME.isoformat()}"


def write_large_board(members, owners, title):
    lots = [
        {"area": 10**12, "owners": [owner, f"spouse-{i}"]}
        for i, owner in enumerate(owners)
        for _ in range(4)
    ]
    lots[-1]["owners"] += members
    parcels = {f"lot-{i}": lot for i, lot in enumerate(lots)}
    write_board(
        members=members,
        clerks=["clerk"],
        quorum=QUORUM,
        majority="1/2",
        supermajority="750000/1000000",
        protest_share="200000/1000000",
        parcels=parcels,
        cases={case: {"title": title, "nearby": list(parcels)} for case in ["big", "slow", "near"]},
    )


def carry_continuance(members, roll):
    chair = members[0]
    for line in [TO_CONTINUE, "ROLL"]:
        chair.do(line)
    assert vote_at_once(members, "aye", roll) == {"OK"}
    assert "continuance carried 101-0-0" in chair.do("CLOSE")


def unmatched(text):
    return re.findall("unmatched (.*)", text)


def a_protested_vote_outlasts_a_kill():
    with listening_server(PEOPLE):
        clerk = Client("clerk")
        for owner in SIGNERS[:-1]:
            clerk.do(f"PROTEST big {owner}")
        assert "protest big short" in clerk.do("PROTEST big spouse-0")
        assert "protest big valid" in clerk.do(f"PROTEST big {SIGNERS[-1]}")

        members = [Client(name) for name in MEMBERS]
        chair, mover = members[:2]
        chair.do("CALL big")
        assert mover.ask("MOVE " + "Approve ".ljust(2001, "w"))[-1].startswith("ERR bad_arguments")
        mover.do("MOVE " + "Approve ".ljust(2000, "w"))
        chair.do("ROLL")
        assert vote_at_once(members[:75], "aye") == {"OK"}

    with listening_server(PEOPLE):
        members = [Client(name) for name in MEMBERS]
        chair = members[0]
        assert vote_at_once(members[:75], "aye") == {"ERR already_voted"}
        assert vote_at_once(members[75:], "nay") == {"OK"}
        assert "motion failed 75-26-0 needs>=750000/1000000" in chair.do("CLOSE")
        assert chair.do("MINUTES").count("INFO") == 100


def members_use_up_their_motions_and_recuse_until_a_continuance_lapses():
    with listening_server(PEOPLE):
        clients = {name: Client(name) for name in MEMBERS}
        members = list(clients.values())
        chair, *others = members
        chair.do("CALL slow")
        for member in others:
            for line in [TO_DENY, TO_CONTINUE]:
                for _ in range(3):
                    member.do(line)
                    member.do("WITHDRAW")
                assert member.ask(line)[-1].startswith("ERR too_many_motions")
            for listener in members:  # One that doesn't read its events is signed out.
                listener.do("DOCKET")

        chair.do(TO_DENY)
        carry_continuance(members, roll=2)
        for name in SPARE_MEMBERS:
            assert "lapsed" not in clients[name].do("RECUSE slow")
        assert chair.ask("CALL slow")[-1].startswith("ERR continued")
        assert "lapsed slow" in clients[NEEDED_MEMBER].do("RECUSE slow")
        chair.do("CALL slow")


def members_sign_until_a_continuance_lapses():
    with listening_server(PEOPLE):
        members = [Client(name) for name in MEMBERS]
        chair, clerk = members[0], Client("clerk")
        chair.do("CALL near")
        carry_continuance(members, roll=3)
        for name in SPARE_MEMBERS:
            assert clerk.do(f"PROTEST near {name}").endswith(f" recused near {name}\nOK")
        assert chair.ask("CALL near")[-1].startswith("ERR continued")
        assert "lapsed near" in clerk.do(f"PROTEST near {NEEDED_MEMBER}")
        chair.do("CALL near")
        for owner in SIGNERS:
            clerk.do(f"PROTEST near {owner}")


def everyone_is_renamed_and_the_titles_change():
    deputies = [name.replace("member-", "deputy-") for name in MEMBERS]
    buyers = [name.replace("owner-", "buyer-") for name in OWNERS]
    write_large_board(deputies, buyers, title="u" * 2000)

    recused = SPARE_MEMBERS + [NEEDED_MEMBER]
    on_slow = [f"slow recused {name}" for name in recused]
    on_near = [f"near signer {name}" for name in recused + SIGNERS]
    on_near += [f"near recused {name}" for name in recused]
    with listening_server([deputies[0]]) as server:
        assert unmatched(LOG.read_text()) == on_slow + on_near
        chair = Client(deputies[0])
        assert unmatched(chair.do("CALL near")) == unmatched(chair.do("STATUS near")) == on_near
        assert f"case big denied {TITLE}\nINFO case slow waiting u" in chair.do("DOCKET")
        server.terminate()
        assert server.wait(10) == 0


write_large_board(MEMBERS, OWNERS, TITLE)
a_protested_vote_outlasts_a_kill()
members_use_up_their_motions_and_recuse_until_a_continuance_lapses()
members_sign_until_a_continuance_lapses()
everyone_is_renamed_and_the_titles_change()

assert "can't" not in LOG.read_text()
for path in [Path("data"), *Path("data").rglob("*")]:
    assert path.stat().st_mode & 0o077 == 0, f"other users can open {path}"
