#!/usr/bin/env python3
# Has the guild reject every ring that it's offered, until there are none left. It checks that each
# possible ring was offered exactly once, and prints how long a new ring and a reply then take.
#
#     PROGRAM=path/to/server PORT=7000 slow/many_rejections.py [SHAPE]
import asyncio
import re
import time

from guilds import Member, run_shapes

HANDOVER = re.compile(r"\* ring (\d+): (.*) \((?:cut from )?piece ")


# Each of these gives a member's pieces and needs, so that she can hand over `count` sizes.
def whole(count):
    return [f"{i + 44}x20" for i in range(count)], ["1x1"] * 50


def cut(count):
    return [f"44x{i + 60} cut" for i in range(50)], [f"10x{i % count + 1}" for i in range(50)]


# No two needs are alike, but the slivers that stay on make many come to the same size.
def slivers(count):
    return cut(count)[0], [f"43.{i:02}x{i % count + 1}" for i in range(50)]


# Each shape is a number of groups, the members in each, the sizes that each can hand over, and how.
# Everyone has 50 needs, and the search meets each of her rejected rings once for each need.
SHAPES = {
    f"{name}-{lists.__name__}": (*numbers, lists)
    for lists in [whole, cut, slivers]
    for name, numbers in {"pairs": (450, 2, 15), "fours": (240, 4, 4)}.items()
}


def ring_collector(size, rings):
    """Returns a `hear` that puts each ring's number and handovers in the queue `rings`."""
    handovers = []

    def hear(line):
        if match := HANDOVER.match(line):
            handovers.append(match[2])
            if len(handovers) == size:
                rings.put_nowait((match[1], frozenset(handovers)))
                handovers.clear()

    return hear


async def join_group(first, size, rings):
    """Returns members who are numbered from `first`, and whose rings go in the queue `rings`."""
    leader = await Member(f"m{first}", ring_collector(size, rings)).join()
    return [leader] + [await Member(f"m{first + m}").join() for m in range(1, size)]


async def reject_all(shape):
    group_count, size, offer_count, lists = shape
    pieces, needs = lists(offer_count)
    offered = [asyncio.Queue() for _ in range(group_count)]
    groups = [await join_group(g * size, size, offered[g]) for g in range(group_count)]

    async def reject_in(g):
        for m, member in enumerate(groups[g]):
            await member.add(*[f"NEED c{g} m{(m + 1) % size} {need}" for need in needs])
            # One member's pieces are whole and all different, so no two open rings are alike.
            hers = pieces if m > 0 else whole(offer_count)[0]
            await member.add(*[f"HAVE c{g} m{m} {piece}" for piece in hers])
        rejected = set()
        while len(rejected) < offer_count**size:
            ring, handovers = await offered[g].get()
            assert handovers not in rejected, handovers
            rejected.add(handovers)
            await groups[g][len(rejected) % size].change(f"REJECT {ring}")
        return len(rejected)

    began = time.monotonic()
    total = sum(await asyncio.gather(*map(reject_in, range(group_count))))
    took = time.monotonic() - began

    # These two have waited least, so the search goes through every rejection before their ring.
    last_ring = asyncio.Queue()
    ann, bo = await join_group(group_count * size, 2, last_ring)
    await ann.add("HAVE last one 1x1", "NEED last two 1x1")
    await bo.add("HAVE last two 1x1", "NEED last one 1x1")
    listed, slowest = time.monotonic(), 0
    while last_ring.empty():
        asked = time.monotonic()
        await bo.query("LIST")
        slowest = max(slowest, time.monotonic() - asked)
        await asyncio.sleep(0.02)

    assert all(rings.empty() for rings in offered), "a rejected ring came back"
    print(
        f"{total} rings rejected in {took:.0f} s, a new ring {time.monotonic() - listed:.1f} s "
        f"later, slowest reply {slowest:.2f} s"
    )


run_shapes(SHAPES, reject_all, 1800)
