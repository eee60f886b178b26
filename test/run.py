#!/usr/bin/env python3
# Runs the built server: a swap is printed, it survives a kill, and SIGTERM stops the server.
import os
import socket
import subprocess

PORT = int(os.environ["PORT"])


def start_server():
    command = [os.environ["PROGRAM"], "--listen", f"127.0.0.1:{PORT}"]
    server = subprocess.Popen(command, stdout=subprocess.PIPE, text=True)
    assert server.stdout.readline().startswith("listening on")
    return server


class Member:
    def __init__(self, verb, name):
        self.file = socket.create_connection(("127.0.0.1", PORT), 20).makefile("rw")
        self.send(f"{verb} {name} flying geese")
        self.wait_for(f"OK welcome, {name}")

    def send(self, *lines):
        self.file.write("".join(f"{line}\r\n" for line in lines))
        self.file.flush()

    def wait_for(self, wanted):
        assert any(line == f"{wanted}\n" for line in self.file), f"never got: {wanted}"


server = start_server()
try:
    ann, bo, cy = (Member("JOIN", name) for name in ["ann", "bo", "cy"])
    ann.send("HAVE red cotton 18x22", "NEED gold silk 5x5")
    ann.wait_for("OK need 2")
    bo.send("HAVE blue linen 12x30", "NEED red cotton 10x10")
    bo.wait_for("OK need 4")
    cy.send("HAVE gold silk 6.5x9", "NEED blue linen 24x12 turn")
    for member in [ann, bo, cy]:
        member.wait_for("* ring 1: proposed, so AGREE 1 or REJECT 1")
    ann.send("AGREE 1")
    bo.send("AGREE 1")
    for member in [ann, bo]:
        member.wait_for("OK")

    server.kill()
    server.wait()
    server = start_server()
    cy = Member("LOGIN", "cy")
    cy.send("AGREE 1")
    cy.wait_for("* ring 1: everyone has agreed, so it's a swap")
    cy.send("SAY 1 " + "a" * 2000)
    cy.wait_for("BYE that line is too long")

    server.terminate()
    assert server.wait(20) == 0
    assert server.stdout.read().splitlines() == [
        "ring 1: ann hands bo red cotton 18x22 (piece 1 for need 4)",
        "ring 1: bo hands cy blue linen 12x30 (piece 3 for need 6, turned sideways)",
        "ring 1: cy hands ann gold silk 6.5x9 (piece 5 for need 2)",
    ]
finally:
    server.kill()
