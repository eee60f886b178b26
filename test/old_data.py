#!/usr/bin/env python3
# Starts the built server on data that older servers saved.
import contextlib
import os
import socket
import subprocess
import tarfile
from pathlib import Path

PORT = int(os.environ["PORT"])


class Member:
    def __init__(self, name):
        self.file = socket.create_connection(("127.0.0.1", PORT), 20).makefile("rw")
        self.ask(f"LOGIN {name} flying geese")

    def ask(self, command):
        """Returns the lines of the reply that come before its OK."""
        print(command, file=self.file, flush=True)
        reply = []
        while not (line := self.file.readline()).startswith("OK"):
            assert line and not line.startswith("ERR"), (command, line)
            if line.startswith("- "):
                reply.append(line[2:-1])
        return reply


@contextlib.contextmanager
def serving(name):
    os.mkdir(name, 0o700)
    with tarfile.open(Path(__file__).parent / f"data/{name}.tar.gz") as archive:
        for entry in archive:
            Path(name, entry.name).write_bytes(archive.extractfile(entry).read())

    command = [os.environ["PROGRAM"], "--listen", f"127.0.0.1:{PORT}", "--data", name]
    server = subprocess.Popen(command, stdout=subprocess.PIPE, text=True)
    try:
        assert server.stdout.readline().startswith("listening on")
        yield
    finally:
        server.kill()
        server.wait()


# Bo has rejected ring 1 with Ann, and ring 2 between Cy and Di is waiting for Di.
with serving("before_cutting"):
    ann, cy, di = map(Member, ["ann", "cy", "di"])

    # These four replies are the ones that the older server gave.
    assert ann.ask("LIST") == ["piece 1: red cotton 10x10", "need 2: blue linen 9x9"]
    assert ann.ask("SHOW 1") == [
        "ring 1 (ann, bo): rejected by bo",
        "ring 1: ann hands bo red cotton 10x10 (piece 1 for need 4)",
        "ring 1: bo hands ann blue linen 9x9 (piece 3 for need 2)",
    ]
    assert cy.ask("LIST") == [
        "piece 5: gold silk 44x36 (in ring 2)",
        "need 6: green wool 24x10 turn (in ring 2)",
    ]
    assert cy.ask("SHOW 2") == [
        "ring 2 (cy, di): waiting for di",
        "ring 2: cy hands di gold silk 44x36 (piece 5 for need 8)",
        "ring 2: di hands cy green wool 12x30 (piece 7 for need 6, turned sideways)",
        "ring 2: cy says: Tuesday?",
    ]

    di.ask("AGREE 2")
    assert cy.ask("RINGS") == ["ring 2 (cy, di): swapped"]
    assert cy.ask("LIST") == di.ask("LIST") == []

    # Her smaller pieces would go first, if Bo's rejection of a 10x10 had been forgotten.
    ann.ask("HAVE red cotton 22x18 cut")
    ann.ask("HAVE red cotton 44x72")
    assert any(line.startswith("* ring 3: proposed") for line in ann.file)
    assert ann.ask("SHOW 3")[1] == "ring 3: ann hands bo red cotton 44x72 (piece 10 for need 4)"

# Bo has rejected a 10x10 of Ann's red in ring 1, and has agreed to a 12x12 in ring 2.
with serving("before_withdrawing"):
    ann = Member("ann")
    assert ann.ask("RINGS") == [
        "ring 1 (ann, bo): rejected by bo",
        "ring 2 (ann, bo): waiting for ann",
    ]

    ann.ask("RESIZE 1 43x35")
    assert any(line.startswith("* ring 3: proposed") for line in ann.file)
    assert ann.ask("SHOW 2") == [
        "ring 2 (ann, bo): withdrawn by ann",
        "ring 2: ann hands bo red cotton 12x12 (cut from piece 1 for need 4)",
        "ring 2: ann keeps red cotton 44x24 and 32x12",
        "ring 2: bo hands ann blue linen 9x9 (piece 3 for need 2)",
        "ring 2: bo says: Tuesday?",
    ]
    assert ann.ask("SHOW 3")[2] == "ring 3: ann keeps red cotton 43x23 and 31x12"
