#!/usr/bin/env python3
# Gives the server little memory, and has one member in each group of four reject every ring, until
# no more come. Two others then have to get their ring, and so do two more after a restart.
#
#     PROGRAM=path/to/server PORT=7000 slow/rejections_in_memory.py [SHAPE]
import asyncio
import os
import sys
import tempfile
import time

sys.dont_write_bytecode = True
sys.path.append(os.path.join(os.path.dirname(__file__), "../test"))
from full_memory import Member, serving

# Each shape is the memory, the groups, the bytes in a word, and the fewest rejections that fit.
SHAPES = {"long-words": ("112M", 20, 32, 11_250), "short-words": ("256M", 200, 0, 45_000)}


async def reject_in(group, word_size):
    """Returns how many rings were rejected."""
    members = [Member(4 * group + m, word_size) for m in range(4)]
    material = f"m{group}".ljust(word_size, "-")
    colors = [f"c{m}".ljust(word_size, "-") for m in range(4)]
    for member in members:
        assert await member.connect("JOIN")
    for m, member in enumerate(members):
        for width in range(10, 60):
            assert await member.change(f"HAVE {colors[m]} {material} {width}x9")
        for _ in range(25):
            assert await member.change(f"NEED {colors[(m + 1) % 4]} {material} 5x5")

    rejecter, rejected = members[0], 0
    while rejected < 1_900:  # With her listings, that's nearly all of her day.
        try:
            ring = await asyncio.wait_for(rejecter.rings.get(), 60)
        except asyncio.TimeoutError:
            break
        if not await rejecter.change(f"REJECT {ring}"):
            break
        rejected += 1
        await asyncio.sleep(0.28)
    return rejected


async def time_new_ring(first):
    ann, bo = Member(first), Member(first + 1)
    for member, has, needs in [(ann, "a", "b"), (bo, "b", "a")]:
        assert await member.connect("JOIN")
        assert await member.change(f"HAVE {has} {has} 1x1")
        assert await member.change(f"NEED {needs} {needs} 1x1")
    listed = time.monotonic()
    await asyncio.wait_for(ann.rings.get(), 20)
    return time.monotonic() - listed


async def reject_and_match(memory, groups, word_size, fewest):
    with tempfile.TemporaryDirectory() as folder:
        with serving(memory, folder):
            total = sum(await asyncio.gather(*(reject_in(g, word_size) for g in range(groups))))
            print(f"{total} rings rejected", flush=True)
            print(f"a new ring {await time_new_ring(4 * groups):.1f} s later", flush=True)
        with serving(memory, folder):
            print(f"after a restart, {await time_new_ring(4 * groups + 2):.1f} s", flush=True)
        assert total >= fewest


for name in sys.argv[1:] or SHAPES:
    print(f"{name}:", flush=True)
    asyncio.run(reject_and_match(*SHAPES[name]))
