#!/usr/bin/env python3
# Takes the built server through two swaps, with lines that end in CR LF. Each swap is printed, what
# was confirmed survives a kill, a long line ends its connection, and SIGTERM stops the server.
import asyncio

from harness import Member, run_within, serving, stop

heard = {name: asyncio.Queue() for name in ["ann", "bo", "cy"]}
ann, bo, cy = (Member(name, heard[name].put_nowait, line_end="\r\n") for name in heard)


async def wait_to_hear(member, line):
    while await heard[member.name].get() != line:
        pass


async def swap_across_a_kill():
    with serving():
        for member in [ann, bo, cy]:
            await member.join()
        assert await ann.add("HAVE red cotton 18x22", "NEED gold silk 5x5") == [1, 2]
        assert await bo.add("HAVE blue linen 12x30", "NEED red cotton 10x10") == [3, 4]
        await cy.add("HAVE gold silk 6.5x9", "NEED blue linen 24x12 turn")
        for member in [ann, bo, cy]:
            await wait_to_hear(member, "* ring 1: proposed, so AGREE 1 or REJECT 1")
        for member in [ann, bo]:
            await member.change("AGREE 1")

    with serving() as server:
        await cy.log_in()
        await cy.change("AGREE 1")
        await wait_to_hear(cy, "* ring 1: everyone has agreed, so it's a swap")
        cy.writer.write(b"SAY 1 " + b"a" * 2000 + b"\r\n")
        await wait_to_hear(cy, "BYE that line is too long")

        stop(server)
        assert server.stdout.read().splitlines() == [
            "ring 1: ann hands bo red cotton 18x22 (piece 1 for need 4)",
            "ring 1: bo hands cy blue linen 12x30 (piece 3 for need 6, turned sideways)",
            "ring 1: cy hands ann gold silk 6.5x9 (piece 5 for need 2)",
        ]


async def keep_leftovers_and_a_correction():
    with serving() as server:
        for member in [ann, bo]:
            await member.log_in()
        assert await ann.add("HAVE red cotton 100000x100000 cut", "NEED blue linen 9x9") == [7, 8]
        await bo.add("HAVE blue linen 9x9", "NEED red cotton 0.001x10")
        for member in [ann, bo]:
            await wait_to_hear(member, "* ring 2: proposed, so AGREE 2 or REJECT 2")
            await member.change("AGREE 2")
        assert [server.stdout.readline() for _ in range(3)] == [
            "ring 2: ann hands bo red cotton 0.001x10 (cut from piece 7 for need 10)\n",
            "ring 2: ann keeps red cotton 100000x99990 and 99999.999x10\n",
            "ring 2: bo hands ann blue linen 9x9 (piece 9 for need 8)\n",
        ]
        assert await ann.add("NEED tan wool 1x1 turn") == [13]
        await ann.change("RESIZE 13 100000x100000")

    with serving():
        await ann.log_in()
        assert await ann.query("LIST") == [
            "piece 11: red cotton 100000x99990 cut",
            "piece 12: red cotton 99999.999x10 cut",
            "need 13: tan wool 100000x100000 turn",
        ]


async def main():
    await swap_across_a_kill()
    await keep_leftovers_and_a_correction()


run_within(60, main())
