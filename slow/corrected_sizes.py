#!/usr/bin/env python3
# Has a full guild correct each of its listings, none of which makes a ring. Then Ann corrects her
# need four times a second. She has waited longest for red, so she has to get Bo's, and soon.
#
# This guild is searched in under a second, so few of her corrections fall within a search.
# src/matcher.tests covers corrections during a slow one.
#
#     PROGRAM=path/to/server PORT=7000 slow/corrected_sizes.py
import asyncio
import itertools
import time

from guilds import MEMBERS, SHAPES, check_only_pair, join_full_guild, run_shapes


async def correct_until_offered(member, number, handovers):
    for length in itertools.count(1):
        if handovers:
            return
        await member.change(f"RESIZE {number} 100000x{length}")
        await asyncio.sleep(0.25)


async def correct_during_searches(shape):
    members, handovers = await join_full_guild()
    ann, bo, cy = members[:3]
    [need] = await ann.add("NEED red cotton 9x9")
    await bo.add("HAVE red cotton 100000x100000", "NEED blue cotton 9x9")
    await cy.add("NEED red cotton 9x9")

    async def list_and_correct(n):
        for i in range(50):
            numbers = await members[n].add("HAVE red silk 1x1", "NEED red silk 99x99 turn")
            sizes = [listing.split()[2] for listing in shape(n, i)]
            lines = [f"RESIZE {number} {size}" for number, size in zip(numbers, sizes)]
            await members[n].change(*lines)

    began = time.monotonic()
    await asyncio.gather(*map(list_and_correct, range(3, MEMBERS)))
    corrected = time.monotonic()

    for member in [ann, cy]:
        await member.add("HAVE blue cotton 9x9")
    await correct_until_offered(ann, need, handovers)
    waited = time.monotonic() - corrected
    await asyncio.sleep(0.5)
    check_only_pair(handovers, ann, bo)
    print(f"listed and corrected in {corrected - began:.1f} s, Ann's ring {waited:.1f} s later")


run_shapes({"too-small": SHAPES["too-small"]}, correct_during_searches, 400)
