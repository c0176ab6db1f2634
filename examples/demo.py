#!/usr/bin/env python3
"""Streams a made-up observation to the server, and prints its replies.

usage: demo.py [PORT]
"""
import json
import random
import socket
import sys
import threading

CHANNELS, ROWS, TOP_MHZ, BOTTOM_MHZ = 64, 4000, 1500, 1000


def add_burst(cells, time, delay, width, height):
    for channel in range(CHANNELS):
        mhz = TOP_MHZ - (TOP_MHZ - BOTTOM_MHZ) * channel / (CHANNELS - 1)
        share = (mhz**-2 - TOP_MHZ**-2) / (BOTTOM_MHZ**-2 - TOP_MHZ**-2)
        for row in range(width):
            cells[(time + round(delay * share) + row) * CHANNELS + channel] += height


def observe():
    random.seed(1)
    cells = bytearray(92 + int(16 * random.random()) for _ in range(ROWS * CHANNELS))
    add_burst(cells, time=900, delay=300, width=4, height=5)  # a pulse from space
    add_burst(cells, time=1050, delay=0, width=2, height=60)  # a spark nearby, during its sweep
    cells[20::CHANNELS] = bytes(int(256 * random.random()) for _ in range(ROWS))  # a transmitter
    return cells


def send(server, cells):
    settings = {
        "channels": CHANNELS,
        "top_mhz": TOP_MHZ,
        "bottom_mhz": BOTTOM_MHZ,
        "delays": list(range(10, 501, 10)),
    }
    server.sendall(f"search {json.dumps(settings)}\n".encode())
    for at in range(0, len(cells), 500 * CHANNELS):
        block = cells[at : at + 500 * CHANNELS]
        server.sendall(f"rows {len(block) // CHANNELS}\n".encode() + block)
    server.sendall(b"end\n")


port = int(sys.argv[1]) if len(sys.argv) > 1 else 9000
with socket.create_connection(("127.0.0.1", port)) as server:
    threading.Thread(target=send, args=(server, observe())).start()
    for line in server.makefile():
        print(line, end="")
