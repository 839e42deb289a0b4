#!/usr/bin/env python3
# Types the hearing in README.md into the built server, and expects the answers that it shows.
import re
from pathlib import Path

from harness import Client, listening_server, write_board

README = (Path(__file__).parent.parent / "README.md").read_text()
STEPS = re.findall(r"^    (\w+)> (.*)\n((?:    (?:EVENT|OK).*\n)+)", README, re.MULTILINE)
assert STEPS[-1][1] == "CLOSE"

write_board()
with listening_server(["ann", "bo", "cy", "kim"]):
    clients = {}
    for name, line, shown in STEPS:
        if line == "LOGIN TOKEN":
            clients[name] = Client(name)
            answer = clients[name].greeting
        else:
            clients[name].do("DOCKET")  # This reads past the events that the others caused.
            answer = clients[name].ask(line)
        answer = [re.sub(r"^EVENT \S+ \S+", "EVENT", each) for each in answer]
        assert answer == [each.strip() for each in shown.splitlines()], (line, answer)
