#!/usr/bin/env python3
# Runs the built server with little memory.
import asyncio
import contextlib
import os
import subprocess

PORT = int(os.environ["PORT"])


@contextlib.contextmanager
def serving(memory, folder):
    command = [os.environ["PROGRAM"], "--listen", f"127.0.0.1:{PORT}", "--data", folder]
    environment = os.environ | {"STET_MEMORY": memory}
    server = subprocess.Popen(command, stdout=subprocess.PIPE, env=environment)
    try:
        assert server.stdout.readline().startswith(b"listening on")
        yield
    finally:
        server.kill()
        server.wait()


class Member:
    def __init__(self, number, name_size=0):
        self.number, self.name = number, f"m{number}".ljust(name_size, "-")
        self.replies, self.rings = asyncio.Queue(), asyncio.Queue()

    async def connect(self, verb):
        # Each has an address of its own, since one address may only join so often.
        source = (f"127.0.{self.number // 200 + 1}.{self.number % 200 + 1}", 0)
        reader, self.writer = await asyncio.open_connection("127.0.0.1", PORT, local_addr=source)
        self.listener = asyncio.create_task(self.listen(reader))
        return await self.change(f"{verb} {self.name} flying geese")

    async def listen(self, reader):
        with contextlib.suppress(ConnectionError):
            while line := (await reader.readline()).decode():
                if line.startswith(("OK", "ERR")):
                    self.replies.put_nowait(line)
                elif line.startswith("- "):
                    self.listed.append(line)
                elif line.startswith("* ring") and ": proposed, so" in line:
                    self.rings.put_nowait(line.split()[2][:-1])
        self.replies.put_nowait("the connection was closed")

    async def change(self, line):
        """Returns whether it was accepted, and keeps the reply's other lines in `listed`."""
        self.listed = []
        self.writer.write(f"{line}\n".encode())
        reply = await self.replies.get()
        assert reply.startswith(("OK", "ERR busy", "ERR full")), (line, reply)
        return reply.startswith("OK")
