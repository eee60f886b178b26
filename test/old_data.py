#!/usr/bin/env python3
# Starts the built server on data that older servers saved.
import os
import tarfile
from pathlib import Path

from harness import Member, run_within, serving


def unpack(name):
    os.mkdir(name, 0o700)
    with tarfile.open(Path(__file__).parent / f"data/{name}.tar.gz") as archive:
        for entry in archive:
            Path(name, entry.name).write_bytes(archive.extractfile(entry).read())


# Bo has rejected ring 1 with Ann, and ring 2 between Cy and Di is waiting for Di.
async def before_cutting():
    ann, cy, di = [await Member(name).log_in() for name in ["ann", "cy", "di"]]

    # These four replies are the ones that the older server gave.
    assert await ann.query("LIST") == ["piece 1: red cotton 10x10", "need 2: blue linen 9x9"]
    assert await ann.query("SHOW 1") == [
        "ring 1 (ann, bo): rejected by bo",
        "ring 1: ann hands bo red cotton 10x10 (piece 1 for need 4)",
        "ring 1: bo hands ann blue linen 9x9 (piece 3 for need 2)",
    ]
    assert await cy.query("LIST") == [
        "piece 5: gold silk 44x36 (in ring 2)",
        "need 6: green wool 24x10 turn (in ring 2)",
    ]
    assert await cy.query("SHOW 2") == [
        "ring 2 (cy, di): waiting for di",
        "ring 2: cy hands di gold silk 44x36 (piece 5 for need 8)",
        "ring 2: di hands cy green wool 12x30 (piece 7 for need 6, turned sideways)",
        "ring 2: cy says: Tuesday?",
    ]

    await di.change("AGREE 2")
    assert await cy.query("RINGS") == ["ring 2 (cy, di): swapped"]
    assert await cy.query("LIST") == await di.query("LIST") == []

    # Her smaller pieces would go first, if Bo's rejection of a 10x10 had been forgotten.
    await ann.add("HAVE red cotton 22x18 cut")
    await ann.add("HAVE red cotton 44x72")
    assert await ann.next_ring() == 3
    shown = await ann.query("SHOW 3")
    assert shown[1] == "ring 3: ann hands bo red cotton 44x72 (piece 10 for need 4)"

# Bo has rejected a 10x10 of Ann's red in ring 1, and has agreed to a 12x12 in ring 2.
async def before_withdrawing():
    ann = await Member("ann").log_in()
    assert await ann.query("RINGS") == [
        "ring 1 (ann, bo): rejected by bo",
        "ring 2 (ann, bo): waiting for ann",
    ]

    await ann.change("RESIZE 1 43x35")
    assert await ann.next_ring() == 3
    assert await ann.query("SHOW 2") == [
        "ring 2 (ann, bo): withdrawn by ann",
        "ring 2: ann hands bo red cotton 12x12 (cut from piece 1 for need 4)",
        "ring 2: ann keeps red cotton 44x24 and 32x12",
        "ring 2: bo hands ann blue linen 9x9 (piece 3 for need 2)",
        "ring 2: bo says: Tuesday?",
    ]
    shown = await ann.query("SHOW 3")
    assert shown[2] == "ring 3: ann keeps red cotton 43x23 and 31x12"


# This is from when the code called a piece's size its "cut". Ann has withdrawn ring 1 and swapped
# ring 2, and Bo has rejected an 8x8 from her leftovers in ring 3.
async def before_renaming():
    ann = await Member("ann").log_in()
    assert await ann.query("LIST") == [
        "piece 5: red cotton 43x25 cut",
        "piece 6: red cotton 33x10 cut",
        "need 7: tan wool 5x5",
    ]
    assert await ann.query("RINGS") == [
        "ring 1 (ann, bo): withdrawn by ann",
        "ring 2 (ann, bo): swapped",
        "ring 3 (ann, bo): rejected by bo",
    ]
    assert "ring 1: ann keeps red cotton 44x26 and 34x10" in await ann.query("SHOW 1")

    await ann.add("HAVE red cotton 44x72")
    assert await ann.next_ring() == 4
    shown = await ann.query("SHOW 4")
    assert shown[1] == "ring 4: ann hands bo red cotton 44x72 (piece 10 for need 9)"


# Each of these is named after its archive in data/.
for check in [before_cutting, before_withdrawing, before_renaming]:
    unpack(check.__name__)
    with serving(check.__name__):
        run_within(30, check())
