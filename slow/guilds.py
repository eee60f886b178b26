"""What the scripts in slow/ share: a full guild's lists, and the names from test/harness.py."""
import asyncio
import collections
import random
import re
import sys
import tempfile
from pathlib import Path

sys.path.append(str(Path(__file__).resolve().parent.parent / "test"))
from harness import Member, run_within, serving, stop

MEMBERS = 1000
HANDOVER = re.compile(
    r"\* ring (\d+): (\S+) hands (\S+) .*\((?:cut from )?piece (\d+) for need (\d+)"
)

Handover = collections.namedtuple("Handover", ["ring", "giver", "receiver", "piece", "need"])


def any_fabric(low, high):
    width, length = random.randint(low, high), random.randint(low, high)
    return f"c{random.randrange(20)} m{random.randrange(5)} {width}x{length}"


def any_size(color, widths, lengths):
    return f"{color} cotton {random.randint(*widths)}x{random.randint(*lengths)}"


# The kth of the colors is 1/k as common as the first.
def common(colors):
    def fabric():
        [color] = random.choices(range(colors), [1 / (k + 1) for k in range(colors)])
        return any_size(f"c{color}", (5, 44), (5, 72))

    return lambda n, i: (fabric(), f"{fabric()} turn")


# Each shape gives member n's piece and need number i.
SHAPES = {
    # Most listings end up in a ring.
    "mixed": lambda n, i: (any_fabric(5, 40), any_fabric(5, 40)),
    # The same in a few fabrics, so that most of the guild could give to anyone.
    "one-color": common(1),
    "twelve-colors": common(12),
    # One fabric again, where most needs are too large and wait through every search.
    "scraps": lambda n, i: (any_size("c", (2, 30), (2, 30)), any_size("c", (8, 44), (8, 44))),
    # Every piece is the fabric of every need, and none fits.
    "too-small": lambda n, i: (f"red silk {i + 1}x{60 - i}", f"red silk {i + 12}x{70 - i} turn"),
    # Everyone can give to a fifth of the guild, but the shortest ring would have five people.
    "too-long": lambda n, i: (f"c{n % 5} silk {i + 1}x9", f"c{(n + 1) % 5} silk 1x{i % 9 + 1}"),
    # The same with four, so there are billions of rings to choose from.
    "fours": lambda n, i: (f"c{n % 4} silk {i + 1}x9", f"c{(n + 1) % 4} silk 1x{i % 9 + 1}"),
    # Rings of four again, where each of a member's needs has a size of its own.
    "yardage": lambda n, i: (f"c{n % 4} silk 44x{i + 60}", f"c{(n + 1) % 4} silk 10x{i + 1}"),
}


def marked_cut(shape):
    def listings(n, i):
        piece, need = shape(n, i)
        return f"{piece} cut", need

    return listings


SHAPES |= {f"{name}-cut": marked_cut(shape) for name, shape in SHAPES.items()}


async def join_full_guild():
    """Returns its members, and a set that gains each handover that any of them is told of."""
    handovers = set()

    def hear(line):
        if match := HANDOVER.match(line):
            handovers.add(Handover(*match.groups()))

    return [await Member(f"m{n}", hear).join() for n in range(MEMBERS)], handovers


async def fill_lists(members, shape, first):
    """Has each member from number `first` on list 50 pieces and 50 needs, all at once."""

    async def fill_hers(n):
        for i in range(50):
            piece, need = shape(n, i)
            await members[n].add(f"HAVE {piece}", f"NEED {need}")

    await asyncio.gather(*map(fill_hers, range(first, MEMBERS)))


def check_only_pair(handovers, a, b):
    pairs = {(each.giver, each.receiver) for each in handovers}
    assert pairs == {(a.name, b.name), (b.name, a.name)}, handovers


def chosen(shapes):
    """Yields the shapes that the command line names, or else all of them."""
    for name in sys.argv[1:] or shapes:
        print(f"{name}:", flush=True)
        yield shapes[name]


def run_shapes(shapes, run, seconds):
    """Runs each chosen shape on a new server."""
    for shape in chosen(shapes):
        random.seed(1)
        with tempfile.TemporaryDirectory() as folder, serving(folder) as server:
            run_within(seconds, run(shape))
            stop(server)
