#!/usr/bin/env python3
# Fills a server that has the least memory allowed, until it refuses changes. Every ring that the
# accepted listings can make then has to open, whether or not the server was killed first.
#
# With no arguments it tries one mix of data. The others are too slow for the gate:
#
#     PROGRAM=path/to/server PORT=7000 test/full_memory.py [MIX | all]
import asyncio
import itertools
import sys
import tempfile

from harness import Member, had_room, serving

# Each mix is the bytes in a word, the rings that each group of four can have, and what its members
# then send. They all have full lists, so with pieces to spare a rejected ring is always replaced.
MIXES = {
    "waiting": (32, 5, None),
    "short-words": (0, 5, None),
    "rings": (32, 50, None),
    "rejections": (32, 25, "REJECT {ring}"),
    "talk": (0, 1, "SAY {ring} " + "a" * 500),
}


class Group:
    """Four members, each of whom has what the one before her needs."""

    def __init__(self, number, word_size):
        self.members = [Member(f"m{4 * number + m}".ljust(word_size, "-")) for m in range(4)]
        self.fabrics = [f"{f'c{m}':-<{word_size}} {f'm{number}':-<{word_size}}" for m in range(4)]
        self.rings_due = 0

    async def join_and_list(self, ring_count):
        """Returns whether everything was accepted. Those that make rings come last."""
        for member in self.members:
            if not had_room(await member.connect("JOIN")):
                return False
        for i in reversed(range(50)):
            needed = "5x5" if i < ring_count else "99x99"
            for m, member in enumerate(self.members):
                if not await member.try_change(f"HAVE {self.fabrics[m]} {10 + i}x9"):
                    return False
                if not await member.try_change(f"NEED {self.fabrics[(m + 1) % 4]} {needed}"):
                    return False
            self.rings_due += i < ring_count
        return True

    async def keep_sending(self, line):
        """Has each member send it until she has nearly used her minute, or it's refused."""
        ring = None
        for member in self.members * 190:
            if ring is None or line.startswith("REJECT"):
                ring = await self.members[0].next_ring()
            if not await member.try_change(line.format(ring=ring)):
                return

    async def tidy_up(self):
        """Neither of these adds data, so a full server has to accept them."""
        member = self.members[0]
        listed = await member.query("LIST")
        for number in [line.split()[1][:-1] for line in listed if "99x99" in line][:1]:
            await member.change(f"RESIZE {number} 98x98")
            await member.change(f"DROP {number}")

    async def wait_for_rings(self):
        member = self.members[0]
        while self.rings_due:
            rings = await member.query("RINGS")
            if sum("waiting for" in line for line in rings) >= self.rings_due:
                return
            await asyncio.sleep(0.5)


async def fill(word_size, ring_count, line):
    """Adds groups, ten at a time, until a listing or a join is refused. Returns them."""
    groups, numbers, is_full = [], itertools.count(), False

    async def add_groups():
        nonlocal is_full
        while not is_full:
            groups.append(group := Group(next(numbers), word_size))
            if not await group.join_and_list(ring_count):
                is_full = True
            elif line:
                await group.keep_sending(line)

    await asyncio.gather(*(add_groups() for _ in range(10)))
    return groups


async def fill_and_match(mix, is_killed):
    async def wait_for_rings():
        await asyncio.wait_for(asyncio.gather(*(group.wait_for_rings() for group in groups)), 30)

    with tempfile.TemporaryDirectory() as folder:
        with serving(folder, memory="112M"):
            groups = await asyncio.wait_for(fill(*mix), 300)
            due = sum(group.rings_due for group in groups)
            print(f"{len(groups)} groups are due {due} rings", flush=True)
            assert len(groups) >= 20, "it was full far too soon"
            if not is_killed:
                await wait_for_rings()
                return await groups[0].tidy_up()

        with serving(folder, memory="112M"):
            for group in filter(lambda group: group.rings_due, groups):
                await group.members[0].log_in()
            await wait_for_rings()


for name in MIXES if sys.argv[1:] == ["all"] else sys.argv[1:] or ["waiting"]:
    for is_killed in [False, True]:
        print(f"{name}{', killed' if is_killed else ''}:", flush=True)
        asyncio.run(fill_and_match(MIXES[name], is_killed))
