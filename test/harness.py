"""Starts the built server and plays its members, for the scripts in test/ and slow/.

PROGRAM in the environment is the server's path, and PORT is a free port.
"""
import asyncio
import collections
import contextlib
import itertools
import os
import resource
import subprocess

PORT = int(os.environ["PORT"])


def allow_files(count):
    resource.setrlimit(resource.RLIMIT_NOFILE, (count, count))


@contextlib.contextmanager
def serving(folder=None, memory=None, files=None):
    """Yields the server's process once it's listening, and kills it afterward."""
    command = [os.environ["PROGRAM"], "--listen", f"127.0.0.1:{PORT}"]
    server = subprocess.Popen(
        command + (["--data", folder] if folder else []),
        stdout=subprocess.PIPE,
        text=True,
        env=os.environ | ({"STET_MEMORY": memory} if memory else {}),
        preexec_fn=(lambda: allow_files(files)) if files else None,
    )
    try:
        assert server.stdout.readline().startswith("listening on")
        yield server
    finally:
        server.kill()
        server.wait()


def stop(server):
    """Sends SIGTERM, which has to end it cleanly."""
    server.terminate()
    assert server.wait(20) == 0


def run_within(seconds, work):
    asyncio.run(asyncio.wait_for(work, seconds))


# `lines` are those that began with "- ", without that, and `end` begins with OK or ERR.
Reply = collections.namedtuple("Reply", ["lines", "end"])

# Each member has an address of her own, since one address may only join so often.
ADDRESSES = (f"127.0.{n // 200 + 1}.{n % 200 + 1}" for n in itertools.count())


class Member:
    """`hear` is called with each line that isn't part of a reply, such as her news."""

    def __init__(self, name, hear=lambda line: None, line_end="\n"):
        self.name, self.hear, self.line_end = name, hear, line_end
        self.address = next(ADDRESSES)

    async def connect(self, verb):
        """Sends JOIN or LOGIN on a new connection, and returns the end of the reply."""
        reader, self.writer = await asyncio.open_connection(
            "127.0.0.1", PORT, local_addr=(self.address, 0)
        )
        self.replies, self.proposals = asyncio.Queue(), asyncio.Queue()
        self.listener = asyncio.create_task(self.listen(reader, self.replies, self.proposals))
        [reply] = await self.send(f"{verb} {self.name} flying geese")
        return reply.end

    async def listen(self, reader, replies, proposals):
        lines = []
        with contextlib.suppress(ConnectionError):
            async for received in reader:
                line = received.decode().removesuffix("\n")
                if line.startswith("- "):
                    lines.append(line[2:])
                elif line.startswith(("OK", "ERR")):
                    replies.put_nowait(Reply(lines, line))
                    lines = []
                else:
                    self.hear(line)
                    if line.startswith("* ring") and ": proposed, so" in line:
                        proposals.put_nowait(int(line.split()[2][:-1]))
        replies.put_nowait(None)

    async def send(self, *lines):
        """Sends the lines together, and returns their replies."""
        self.writer.write("".join(line + self.line_end for line in lines).encode())
        replies = []
        for line in lines:
            replies.append(await self.replies.get())
            assert replies[-1], f"the connection was closed before the reply to {line}"
        return replies

    async def join(self):
        end = await self.connect("JOIN")
        assert end == f"OK welcome, {self.name}", end
        return self

    async def log_in(self):
        end = await self.connect("LOGIN")
        assert end == f"OK welcome, {self.name}", end
        return self

    async def query(self, line):
        """Sends LIST, RINGS or SHOW, and returns the reply's lines."""
        [reply] = await self.send(line)
        assert reply.end == "OK", (line, reply)
        return reply.lines

    async def add(self, *lines):
        """Sends HAVEs and NEEDs, which have to be accepted, and returns their listings' numbers."""
        replies = await self.send(*lines)
        assert all(reply.end.startswith(("OK piece", "OK need")) for reply in replies), replies
        return [int(reply.end.split()[2]) for reply in replies]

    async def change(self, *lines):
        """Sends any other changes, which have to be accepted."""
        replies = await self.send(*lines)
        assert all(reply.end == "OK" for reply in replies), (lines, replies)

    async def try_change(self, line):
        """Returns whether the server had room for a change. It may refuse for no other reason."""
        [reply] = await self.send(line)
        return had_room(reply.end)

    async def next_ring(self):
        """Returns the number of the next ring that's proposed to her."""
        return await self.proposals.get()


def had_room(end):
    assert end.startswith(("OK", "ERR busy", "ERR full")), end
    return end.startswith("OK")
