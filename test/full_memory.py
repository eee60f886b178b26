#!/usr/bin/env python3
# Fills a server that has the least memory allowed, until it refuses changes. Every ring that the
# accepted listings can make then has to open, whether or not the server was killed first.
#
# With no arguments it tries one mix of data. The others are too slow for the gate:
#
#     PROGRAM=path/to/server PORT=7000 test/full_memory.py [MIX | all]
import asyncio
import contextlib
import itertools
import os
import subprocess
import sys
import tempfile

PORT = int(os.environ["PORT"])

# Each mix is the bytes in a word, the rings that each group of four can have, and what its members
# then send. They all have full lists, so with pieces to spare a rejected ring is always replaced.
MIXES = {
    "waiting": (32, 5, None),
    "short-words": (0, 5, None),
    "rings": (32, 50, None),
    "rejections": (32, 25, "REJECT {ring}"),
    "talk": (0, 1, "SAY {ring} " + "a" * 500),
}


@contextlib.contextmanager
def serving(memory, folder):
    command = [os.environ["PROGRAM"], "--listen", f"127.0.0.1:{PORT}", "--data", folder]
    environment = os.environ | {"STET_MEMORY": memory}
    server = subprocess.Popen(command, stdout=subprocess.PIPE, env=environment)
    try:
        assert server.stdout.readline().startswith(b"listening on")
        yield
    finally:
        server.kill()
        server.wait()


class Member:
    def __init__(self, number, name_size=0):
        self.number, self.name = number, f"m{number}".ljust(name_size, "-")

    async def connect(self, verb):
        # Each has an address of its own, since one address may only join so often.
        source = (f"127.0.{self.number // 200 + 1}.{self.number % 200 + 1}", 0)
        reader, self.writer = await asyncio.open_connection("127.0.0.1", PORT, local_addr=source)
        self.replies, self.rings = asyncio.Queue(), asyncio.Queue()
        self.listener = asyncio.create_task(self.listen(reader, self.replies))
        return await self.change(f"{verb} {self.name} flying geese")

    async def listen(self, reader, replies):
        with contextlib.suppress(ConnectionError):
            while line := (await reader.readline()).decode():
                if line.startswith(("OK", "ERR")):
                    replies.put_nowait(line)
                elif line.startswith("- "):
                    self.listed.append(line)
                elif line.startswith("* ring") and ": proposed, so" in line:
                    self.rings.put_nowait(line.split()[2][:-1])
        replies.put_nowait("the connection was closed")

    async def change(self, line):
        """Returns whether it was accepted, and keeps the reply's other lines in `listed`."""
        self.listed = []
        self.writer.write(f"{line}\n".encode())
        reply = await self.replies.get()
        assert reply.startswith(("OK", "ERR busy", "ERR full")), (line, reply)
        return reply.startswith("OK")


class Group:
    """Four members, each of whom has what the one before her needs."""

    def __init__(self, number, word_size):
        self.members = [Member(4 * number + m, word_size) for m in range(4)]
        self.fabrics = [f"{f'c{m}':-<{word_size}} {f'm{number}':-<{word_size}}" for m in range(4)]
        self.rings_due = 0

    async def list_all(self, ring_count):
        """Returns whether everything was accepted. Those that make rings come last."""
        for member in self.members:
            if not await member.connect("JOIN"):
                return False
        for i in reversed(range(50)):
            needed = "5x5" if i < ring_count else "99x99"
            for m, member in enumerate(self.members):
                if not await member.change(f"HAVE {self.fabrics[m]} {10 + i}x9"):
                    return False
                if not await member.change(f"NEED {self.fabrics[(m + 1) % 4]} {needed}"):
                    return False
            self.rings_due += i < ring_count
        return True

    async def keep_sending(self, line):
        """Has each member send it until she has nearly used her minute, or it's refused."""
        ring = None
        for member in self.members * 190:
            if ring is None or line.startswith("REJECT"):
                ring = await self.members[0].rings.get()
            if not await member.change(line.format(ring=ring)):
                return

    async def tidy_up(self):
        """Neither of these adds data, so a full server has to accept them."""
        member = self.members[0]
        assert await member.change("LIST")
        for number in [line.split()[2][:-1] for line in member.listed if "99x99" in line][:1]:
            assert await member.change(f"RESIZE {number} 98x98")
            assert await member.change(f"DROP {number}")

    async def wait_for_rings(self):
        member = self.members[0]
        while self.rings_due:
            assert await member.change("RINGS")
            if sum("waiting for" in line for line in member.listed) >= self.rings_due:
                return
            await asyncio.sleep(0.5)


async def fill(word_size, ring_count, line):
    """Adds groups, ten at a time, until a listing or a join is refused. Returns them."""
    groups, numbers, is_full = [], itertools.count(), False

    async def add_groups():
        nonlocal is_full
        while not is_full:
            groups.append(group := Group(next(numbers), word_size))
            if not await group.list_all(ring_count):
                is_full = True
            elif line:
                await group.keep_sending(line)

    await asyncio.gather(*(add_groups() for _ in range(10)))
    return groups


async def fill_and_match(mix, is_killed):
    async def wait_for_rings():
        await asyncio.wait_for(asyncio.gather(*(group.wait_for_rings() for group in groups)), 30)

    with tempfile.TemporaryDirectory() as folder:
        with serving("112M", folder):
            groups = await asyncio.wait_for(fill(*mix), 300)
            print(f"{len(groups)} groups are due {sum(g.rings_due for g in groups)} rings", flush=True)
            assert len(groups) >= 20, "it was full far too soon"
            if not is_killed:
                await wait_for_rings()
                return await groups[0].tidy_up()

        with serving("112M", folder):
            for group in filter(lambda group: group.rings_due, groups):
                assert await group.members[0].connect("LOGIN")
            await wait_for_rings()


if __name__ == "__main__":
    for name in MIXES if sys.argv[1:] == ["all"] else sys.argv[1:] or ["waiting"]:
        for is_killed in [False, True]:
            print(f"{name}{', killed' if is_killed else ''}:", flush=True)
            asyncio.run(fill_and_match(MIXES[name], is_killed))
