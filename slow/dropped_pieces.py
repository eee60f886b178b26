#!/usr/bin/env python3
# Has Dee drop her oldest red piece and list another, every tenth of a second. In this full guild a
# search takes longer than that, so she spoils each one that she's in. Ann has waited longest for
# red, so she has to get Bo's, and soon.
#
#     PROGRAM=path/to/server PORT=7000 slow/dropped_pieces.py
import asyncio
import time

from guilds import SHAPES, check_only_pair, fill_lists, join_full_guild, run_shapes


async def list_cotton(member, *listings):
    return await member.add(*[f"{listing} cotton 9x9" for listing in listings])


async def keep_dropping(dee, reds):
    while True:
        await dee.change(f"DROP {reds.pop(0)}")
        reds += await list_cotton(dee, "HAVE red")
        await asyncio.sleep(0.1)


async def drop_during_searches(shape):
    members, handovers = await join_full_guild()
    ann, bo, cy, dee = members[:4]
    reds = await list_cotton(dee, *["HAVE red"] * 50)
    await list_cotton(ann, "NEED red")
    await list_cotton(dee, "NEED blue")
    await list_cotton(bo, "HAVE red", "NEED green", "NEED blue")
    await list_cotton(cy, "NEED red")
    await fill_lists(members, shape, first=4)

    dropper = asyncio.create_task(keep_dropping(dee, reds))
    await list_cotton(ann, "HAVE blue")
    await list_cotton(cy, "HAVE green")
    listed = time.monotonic()
    while not handovers:
        await asyncio.sleep(0.02)

    waited = time.monotonic() - listed
    await asyncio.sleep(0.5)
    assert not dropper.done(), dropper.exception()
    check_only_pair(handovers, ann, bo)
    print(f"Ann and Bo had their ring after {waited:.1f} s")


run_shapes({"too-long": SHAPES["too-long"]}, drop_during_searches, 400)
