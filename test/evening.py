#!/usr/bin/env python3
"""Drives the built server over real sockets."""
import os
import socket
import subprocess

PORT = int(os.environ["PORT"])
KEY = os.urandom(16).hex()


class Client:
    def __init__(self):
        self.socket = socket.create_connection(("127.0.0.1", PORT), timeout=30)
        self.input = self.socket.makefile("r", encoding="utf-8")

    def send(self, line):
        self.socket.sendall(f"{line}\n".encode())

    def read_until(self, start):
        """Returns the lines up to and including the first that begins with `start`."""
        lines = []
        while not (lines and lines[-1].startswith(start)):
            line = self.input.readline()
            assert line, f"closed while waiting for {start!r}, after {lines[-3:]}"
            lines.append(line.rstrip("\n"))
        return lines


def play():
    players = [Client() for _ in range(200)]
    for number, player in enumerate(players):
        player.send(f"join p{number}")
    for number, player in enumerate(players):
        player.read_until(f"Hello, p{number}.")

    latecomer = Client()
    latecomer.send("join late")
    latecomer.read_until("Refused: the evening already has 200 players")


server = subprocess.Popen(
    [os.environ["PROGRAM"], "--listen", f"127.0.0.1:{PORT}"],
    env={**os.environ, "HOST_KEY": KEY},
    stdout=subprocess.PIPE,
)
try:
    assert server.stdout.readline().startswith(b"listening on")
    play()
    server.terminate()
    assert server.wait(10) == 0
finally:
    server.kill()
