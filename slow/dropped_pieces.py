#!/usr/bin/env python3
# Has Dee drop and list red pieces without end, in a full guild whose lists make each search
# slow. Ann has waited longest for red, so she has to get Bo's, and soon.
#
#     PROGRAM=path/to/server PORT=7000 slow/dropped_pieces.py
import asyncio
import sys
import time

sys.dont_write_bytecode = True
from full_guild import MEMBERS, SHAPES, Member, run_shapes


async def list_cotton(member, *listings):
    replies = await member.ask(*[f"{listing} cotton 9x9" for listing in listings])
    assert all(reply.startswith("OK") for reply in replies), replies
    return [reply.split()[2] for reply in replies]


async def keep_dropping(dee, reds):
    while True:
        assert await dee.ask(f"DROP {reds.pop(0)}") == ["OK\n"]
        reds += await list_cotton(dee, "HAVE red")
        await asyncio.sleep(0.1)


async def drop_during_searches(shape):
    handovers = set()
    members = [Member() for _ in range(MEMBERS)]
    for n, member in enumerate(members):
        assert (await member.connect(n, handovers)).startswith("OK")

    ann, bo, cy, dee = members[:4]
    reds = await list_cotton(dee, *["HAVE red"] * 50)
    await list_cotton(ann, "NEED red")
    await list_cotton(dee, "NEED blue")
    await list_cotton(bo, "HAVE red", "NEED green", "NEED blue")
    await list_cotton(cy, "NEED red")

    async def list_all(n):
        for i in range(50):
            piece, need = shape(n, i)
            await members[n].ask(f"HAVE {piece}", f"NEED {need}")

    await asyncio.gather(*map(list_all, range(4, MEMBERS)))

    dropper = asyncio.create_task(keep_dropping(dee, reds))
    await list_cotton(ann, "HAVE blue")
    await list_cotton(cy, "HAVE green")
    listed = time.monotonic()
    while not handovers:
        await asyncio.sleep(0.02)

    waited = time.monotonic() - listed
    await asyncio.sleep(0.5)
    assert not dropper.done(), dropper.exception()
    assert {each[1:3] for each in handovers} == {("m0", "m1"), ("m1", "m0")}, handovers
    print(f"Ann and Bo had their ring after {waited:.1f} s")


run_shapes({"too-long": SHAPES["too-long"]}, drop_during_searches, 400)
