#!/usr/bin/env python3
# Gives the server little memory, and has one member in each group of four reject every ring, until
# she's refused, no more come or her day is nearly used. Two others then have to get their ring, and
# so do two more after a kill.
#
#     PROGRAM=path/to/server PORT=7000 slow/rejections_in_memory.py [SHAPE]
import asyncio
import tempfile
import time

from guilds import Member, chosen, serving

# Each shape is the memory, the groups, the bytes in a word, and the fewest rejections that fit.
SHAPES = {"long-words": ("112M", 20, 32, 11_250), "short-words": ("256M", 200, 0, 45_000)}


async def reject_in(group, word_size):
    """Returns how many rings were rejected."""
    members = [await Member(f"m{4 * group + m}".ljust(word_size, "-")).join() for m in range(4)]
    material = f"m{group}".ljust(word_size, "-")
    colors = [f"c{m}".ljust(word_size, "-") for m in range(4)]
    for m, member in enumerate(members):
        for width in range(10, 60):
            await member.add(f"HAVE {colors[m]} {material} {width}x9")
        for _ in range(25):
            await member.add(f"NEED {colors[(m + 1) % 4]} {material} 5x5")

    rejecter, rejected = members[0], 0
    while rejected < 1_900:  # With her listings, that's nearly all of her day.
        try:
            ring = await asyncio.wait_for(rejecter.next_ring(), 60)
        except asyncio.TimeoutError:
            break
        if not await rejecter.try_change(f"REJECT {ring}"):
            break
        rejected += 1
        await asyncio.sleep(0.28)
    return rejected


async def time_new_ring(first):
    ann, bo = Member(f"m{first}"), Member(f"m{first + 1}")
    for member, has, needs in [(ann, "a", "b"), (bo, "b", "a")]:
        await member.join()
        await member.add(f"HAVE {has} {has} 1x1")
        await member.add(f"NEED {needs} {needs} 1x1")
    listed = time.monotonic()
    await asyncio.wait_for(ann.next_ring(), 20)
    return time.monotonic() - listed


async def reject_and_match(memory, groups, word_size, fewest):
    with tempfile.TemporaryDirectory() as folder:
        with serving(folder, memory):
            total = sum(await asyncio.gather(*(reject_in(g, word_size) for g in range(groups))))
            print(f"{total} rings rejected", flush=True)
            print(f"a new ring {await time_new_ring(4 * groups):.1f} s later", flush=True)
        with serving(folder, memory):
            print(f"after a restart, {await time_new_ring(4 * groups + 2):.1f} s", flush=True)
        assert total >= fewest


for shape in chosen(SHAPES):
    asyncio.run(reject_and_match(*shape))
