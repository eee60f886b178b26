#!/usr/bin/env python3
# Fills the built server with 1,000 connected members, all but two of whom list 50 pieces and 50
# needs at once. It prints how long those two then wait for a ring, and how long a reply takes
# meanwhile. It also checks every ring that the members were told of.
#
#     PROGRAM=path/to/server PORT=7000 slow/full_guild.py [SHAPE]
import asyncio
import time

from guilds import SHAPES, Member, fill_lists, join_full_guild, run_shapes


async def match_burst(shape):
    members, handovers = await join_full_guild()
    assert (await Member("one-too-many").connect("JOIN")).startswith("ERR full")

    began = time.monotonic()
    await fill_lists(members, shape, first=2)
    listed = time.monotonic()

    # These two have listed nothing else, so their ring opens after all the others.
    await members[0].add("HAVE last one 1x1", "NEED last two 1x1")
    _, last_need = await members[1].add("HAVE last two 1x1", "NEED last one 1x1")
    awaited, slowest = str(last_need), 0
    while not any(handover.need == awaited for handover in handovers):
        asked = time.monotonic()
        await members[2].query("LIST")
        slowest = max(slowest, time.monotonic() - asked)
        await asyncio.sleep(0.1)
    matched = time.monotonic()
    await asyncio.sleep(2)

    rings = {}
    for ring, giver, receiver, _, _ in handovers:
        rings.setdefault(ring, []).append((giver, receiver))
    for pairs in rings.values():
        givers, receivers = map(set, zip(*pairs))
        assert givers == receivers and 2 <= len(givers) == len(pairs) <= 4, pairs
    listings = {number for each in handovers for number in [each.piece, each.need]}
    assert len(listings) == 2 * len(handovers)
    print(
        f"listed in {listed - began:.1f} s, {len(rings)} rings {matched - listed:.1f} s later, "
        f"slowest reply {slowest:.2f} s"
    )
    assert matched - listed < 45, "a burst should be matched in about half a minute"


run_shapes(SHAPES, match_burst, 600)
