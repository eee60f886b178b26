#!/usr/bin/env python3
# Fills the built server: 1,000 members, all connected, each with 50 pieces and 50 needs. It prints
# how long a new ring and a reply then take, and checks every ring that the members were told of.
#
#     PROGRAM=path/to/server PORT=7000 slow/full_guild.py [SHAPE]
import asyncio
import os
import random
import re
import subprocess
import sys
import tempfile
import time

PORT = int(os.environ["PORT"])
MEMBERS = 1000
HANDOVER = re.compile(r"\* ring (\d+): (\S+) hands (\S+) .*\((?:cut from )?piece (\d+) for need (\d+)")


def any_fabric(low, high):
    width, length = random.randint(low, high), random.randint(low, high)
    return f"c{random.randrange(20)} m{random.randrange(5)} {width}x{length}"


def any_size(color, widths, lengths):
    return f"{color} cotton {random.randint(*widths)}x{random.randint(*lengths)}"


# The kth of the colors is 1/k as common as the first.
def common(colors):
    def fabric():
        [color] = random.choices(range(colors), [1 / (k + 1) for k in range(colors)])
        return any_size(f"c{color}", (5, 44), (5, 72))

    return lambda n, i: (fabric(), f"{fabric()} turn")


# Each shape gives member n's piece and need number i.
SHAPES = {
    # Most listings end up in a ring.
    "mixed": lambda n, i: (any_fabric(5, 40), any_fabric(5, 40)),
    # The same in a few fabrics, so that most of the guild could give to anyone.
    "one-color": common(1),
    "twelve-colors": common(12),
    # One fabric again, where most needs are too large and wait through every search.
    "scraps": lambda n, i: (any_size("c", (2, 30), (2, 30)), any_size("c", (8, 44), (8, 44))),
    # Every piece is the fabric of every need, and none fits.
    "too-small": lambda n, i: (f"red silk {i + 1}x{60 - i}", f"red silk {i + 12}x{70 - i} turn"),
    # Everyone can give to a fifth of the guild, but the shortest ring would have five people.
    "too-long": lambda n, i: (f"c{n % 5} silk {i + 1}x9", f"c{(n + 1) % 5} silk 1x{i % 9 + 1}"),
    # The same with four, so there are billions of rings to choose from.
    "fours": lambda n, i: (f"c{n % 4} silk {i + 1}x9", f"c{(n + 1) % 4} silk 1x{i % 9 + 1}"),
    # Rings of four again, where each of a member's needs has a size of its own.
    "yardage": lambda n, i: (f"c{n % 4} silk 44x{i + 60}", f"c{(n + 1) % 4} silk 10x{i + 1}"),
}


def marked_cut(shape):
    def listings(n, i):
        piece, need = shape(n, i)
        return f"{piece} cut", need

    return listings


SHAPES |= {f"{name}-cut": marked_cut(shape) for name, shape in SHAPES.items()}


class Member:
    async def connect(self, n, handovers):
        # Each has an address of its own, since one address may only join so often.
        source = (f"127.0.{n // 200 + 1}.{n % 200 + 1}", 0)
        reader, self.writer = await asyncio.open_connection("127.0.0.1", PORT, local_addr=source)
        self.replies = asyncio.Queue()
        self.listener = asyncio.create_task(self.listen(reader, handovers))
        return (await self.ask(f"JOIN m{n} flying geese"))[0]

    async def listen(self, reader, handovers):
        while line := (await reader.readline()).decode():
            if match := HANDOVER.match(line):
                handovers.add(match.groups())
            elif line.startswith(("OK", "ERR")):
                self.replies.put_nowait(line)

    async def ask(self, *lines):
        self.writer.write("".join(f"{line}\n" for line in lines).encode())
        return [await self.replies.get() for _ in lines]


async def fill(shape):
    handovers = set()
    *members, one_too_many = [Member() for _ in range(MEMBERS + 1)]
    for n, member in enumerate(members):
        assert (await member.connect(n, handovers)).startswith("OK")
    assert (await one_too_many.connect(MEMBERS, handovers)).startswith("ERR full")

    async def list_all(n):
        for i in range(50):
            piece, need = shape(n, i)
            replies = await members[n].ask(f"HAVE {piece}", f"NEED {need}")
            assert all(reply.startswith("OK") for reply in replies), replies

    began = time.monotonic()
    await asyncio.gather(*map(list_all, range(2, MEMBERS)))
    listed = time.monotonic()

    # These two have listed nothing else, so their ring opens after all the others.
    await members[0].ask("HAVE last one 1x1", "NEED last two 1x1")
    reply = await members[1].ask("HAVE last two 1x1", "NEED last one 1x1")
    last_need, slowest = reply[1].split()[2], 0
    while not any(handover[4] == last_need for handover in handovers):
        asked = time.monotonic()
        await members[2].ask("LIST")
        slowest = max(slowest, time.monotonic() - asked)
        await asyncio.sleep(0.1)
    matched = time.monotonic()
    await asyncio.sleep(2)

    rings = {}
    for ring, giver, receiver, _, _ in handovers:
        rings.setdefault(ring, []).append((giver, receiver))
    for pairs in rings.values():
        givers, receivers = map(set, zip(*pairs))
        assert givers == receivers and 2 <= len(givers) == len(pairs) <= 4, pairs
    assert len({number for each in handovers for number in each[3:]}) == 2 * len(handovers)
    print(
        f"listed in {listed - began:.1f} s, {len(rings)} rings {matched - listed:.1f} s later, "
        f"slowest reply {slowest:.2f} s"
    )
    assert matched - listed < 45, "a burst should be matched in about half a minute"


def run_shapes(shapes, run, seconds):
    for name in sys.argv[1:] or shapes:
        print(f"{name}:", flush=True)
        random.seed(1)
        with tempfile.TemporaryDirectory() as folder:
            command = [os.environ["PROGRAM"], "--listen", f"127.0.0.1:{PORT}", "--data", folder]
            server = subprocess.Popen(command, stdout=subprocess.PIPE)
            try:
                server.stdout.readline()
                asyncio.run(asyncio.wait_for(run(shapes[name]), seconds))
                server.terminate()
                assert server.wait(20) == 0
            finally:
                server.kill()


if __name__ == "__main__":
    run_shapes(SHAPES, fill, 600)
