#!/usr/bin/env python3
# Has a full guild correct every listing. Then Ann corrects her need without end, while each search
# is slow. She has waited longest for red, so she has to get Bo's, and soon.
#
#     PROGRAM=path/to/server PORT=7000 slow/corrected_sizes.py
import asyncio
import itertools
import sys
import time

sys.dont_write_bytecode = True
from full_guild import MEMBERS, SHAPES, Member, run_shapes


async def list_all(member, *lines):
    replies = await member.ask(*lines)
    assert all(reply.startswith("OK") for reply in replies), replies
    return [reply.split()[2] for reply in replies]


async def correct_until_offered(member, number, handovers):
    for length in itertools.count(1):
        if handovers:
            return
        assert await member.ask(f"RESIZE {number} 100000x{length}") == ["OK\n"]
        await asyncio.sleep(0.25)


async def correct_during_searches(shape):
    handovers = set()
    members = [Member() for _ in range(MEMBERS)]
    for n, member in enumerate(members):
        assert (await member.connect(n, handovers)).startswith("OK")

    ann, bo, cy = members[:3]
    [need] = await list_all(ann, "NEED red cotton 9x9")
    await list_all(bo, "HAVE red cotton 100000x100000", "NEED blue cotton 9x9")
    await list_all(cy, "NEED red cotton 9x9")

    async def list_and_correct(n):
        for i in range(50):
            numbers = await list_all(members[n], "HAVE red silk 1x1", "NEED red silk 99x99 turn")
            sizes = [listing.split()[2] for listing in shape(n, i)]
            lines = [f"RESIZE {number} {size}" for number, size in zip(numbers, sizes)]
            assert await members[n].ask(*lines) == ["OK\n"] * 2

    began = time.monotonic()
    await asyncio.gather(*map(list_and_correct, range(3, MEMBERS)))
    corrected = time.monotonic()

    for member in [ann, cy]:
        await list_all(member, "HAVE blue cotton 9x9")
    await correct_until_offered(ann, need, handovers)
    waited = time.monotonic() - corrected
    await asyncio.sleep(0.5)
    assert {each[1:3] for each in handovers} == {("m0", "m1"), ("m1", "m0")}, handovers
    print(f"listed and corrected in {corrected - began:.1f} s, Ann's ring {waited:.1f} s later")


run_shapes({"too-small": SHAPES["too-small"]}, correct_during_searches, 400)
