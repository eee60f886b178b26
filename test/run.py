#!/usr/bin/env python3
# Runs the built server: a swap is printed, it, its leftovers and a correction survive a kill, and
# SIGTERM stops the server.
import os
import socket
import subprocess

PORT = int(os.environ["PORT"])


def start_server():
    command = [os.environ["PROGRAM"], "--listen", f"127.0.0.1:{PORT}"]
    server = subprocess.Popen(command, stdout=subprocess.PIPE, text=True)
    assert server.stdout.readline().startswith("listening on")
    return server


class Member:
    def __init__(self, verb, name):
        self.file = socket.create_connection(("127.0.0.1", PORT), 20).makefile("rw")
        self.send(f"{verb} {name} flying geese")
        self.wait_for(f"OK welcome, {name}")

    def send(self, *lines):
        self.file.write("".join(f"{line}\r\n" for line in lines))
        self.file.flush()

    def wait_for(self, wanted):
        assert any(line == f"{wanted}\n" for line in self.file), f"never got: {wanted}"


server = start_server()
try:
    ann, bo, cy = (Member("JOIN", name) for name in ["ann", "bo", "cy"])
    ann.send("HAVE red cotton 18x22", "NEED gold silk 5x5")
    ann.wait_for("OK need 2")
    bo.send("HAVE blue linen 12x30", "NEED red cotton 10x10")
    bo.wait_for("OK need 4")
    cy.send("HAVE gold silk 6.5x9", "NEED blue linen 24x12 turn")
    for member in [ann, bo, cy]:
        member.wait_for("* ring 1: proposed, so AGREE 1 or REJECT 1")
    ann.send("AGREE 1")
    bo.send("AGREE 1")
    for member in [ann, bo]:
        member.wait_for("OK")

    server.kill()
    server.wait()
    server = start_server()
    cy = Member("LOGIN", "cy")
    cy.send("AGREE 1")
    cy.wait_for("* ring 1: everyone has agreed, so it's a swap")
    cy.send("SAY 1 " + "a" * 2000)
    cy.wait_for("BYE that line is too long")

    server.terminate()
    assert server.wait(20) == 0
    assert server.stdout.read().splitlines() == [
        "ring 1: ann hands bo red cotton 18x22 (piece 1 for need 4)",
        "ring 1: bo hands cy blue linen 12x30 (piece 3 for need 6, turned sideways)",
        "ring 1: cy hands ann gold silk 6.5x9 (piece 5 for need 2)",
    ]

    server = start_server()
    ann, bo = (Member("LOGIN", name) for name in ["ann", "bo"])
    ann.send("HAVE red cotton 100000x100000 cut", "NEED blue linen 9x9")
    ann.wait_for("OK need 8")
    bo.send("HAVE blue linen 9x9", "NEED red cotton 0.001x10")
    for member in [ann, bo]:
        member.wait_for("* ring 2: proposed, so AGREE 2 or REJECT 2")
        member.send("AGREE 2")
        member.wait_for("OK")
    assert [server.stdout.readline() for _ in range(3)] == [
        "ring 2: ann hands bo red cotton 0.001x10 (cut from piece 7 for need 10)\n",
        "ring 2: ann keeps red cotton 100000x99990 and 99999.999x10\n",
        "ring 2: bo hands ann blue linen 9x9 (piece 9 for need 8)\n",
    ]
    ann.send("NEED tan wool 1x1 turn", "RESIZE 13 100000x100000")
    ann.wait_for("OK need 13")
    ann.wait_for("OK")

    server.kill()
    server.wait()
    server = start_server()
    ann = Member("LOGIN", "ann")
    ann.send("LIST")
    ann.wait_for("- piece 11: red cotton 100000x99990 cut")
    ann.wait_for("- piece 12: red cotton 99999.999x10 cut")
    ann.wait_for("- need 13: tan wool 100000x100000 turn")
finally:
    server.kill()
