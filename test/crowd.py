#!/usr/bin/env python3
# Runs the built server with room for about 1,500 connections. One address opens as many as it can,
# which has to be enough for a whole guild behind a tunnel, and others then still have to get in.
import socket

from harness import PORT, allow_files, serving

SERVER_FILES = 2048


def dial(address):
    """Returns a connection that has been used, so it can't be evicted, or None if it's refused."""
    connection = socket.create_connection(("127.0.0.1", PORT), 20, source_address=(address, 0))
    greeting = connection.recv(200)
    if greeting == b"BYE the server is full\n":
        return connection.close()
    assert greeting.startswith(b"Fabric Swap Circles"), greeting
    connection.sendall(b"LIST\n")
    assert connection.recv(200).startswith(b"ERR stranger")
    return connection


allow_files(2 * SERVER_FILES)
with serving(files=SERVER_FILES):
    held = []
    while connection := dial("127.0.0.1"):
        held.append(connection)
    assert len(held) >= 1000, f"one address got only {len(held)} connections"

    others = [dial(f"127.0.1.{n + 1}") for n in range(200)]
    assert all(others), f"{others.count(None)} of 200 other callers were shut out"
