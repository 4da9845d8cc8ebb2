#!/usr/bin/env python3
# A simulated client is always at one address, so this calls the built server from two. The first
# uses up its allowance with the replies that take the most memory.
import os
import socket
import subprocess

port = int(os.environ["PORT"])
largest_reply = '"' + "\ufdfa" * 332 + '$$"'  # Each ligature is four words.


class Player:
    def __init__(self, name, address):
        connection = socket.create_connection(("127.0.0.1", port), 30, (address, 0))
        self.stream = connection.makefile("rw", encoding="utf-8")
        self.read_answer()
        self.ask(f"join {name} sealing wax", "Welcome")

    def read_answer(self):
        page = ""
        while (line := self.stream.readline()) not in ("\n", ""):
            page += line
        return self.read_answer() if page.startswith("* ") else page

    def ask(self, line, expected):
        print(line, file=self.stream, flush=True)
        answer = self.read_answer()
        assert expected in answer, f"{line[:40]} gave: {answer[:400]}"


def play():
    for number in range(1, 126):
        if number % 20 == 1:
            player = Player(f"replier{number}", "127.0.0.1")
        player.ask(f"reply {largest_reply}", f"Letter {number} is missing.")
        for _ in range(7):
            player.ask(f"reply {number} {largest_reply}", "Your reply joins the others.")

    neighbor = Player("ada", "127.0.0.1")
    neighbor.ask("reply ~rain~", "Refused: that's too many from your address in one hour.")
    neighbor.ask("letters", "Letter 1, due in")
    Player("bob", "127.0.0.2").ask("reply ~rain~", "Letter 126 is missing.")


command = [os.environ["PROGRAM"], "--listen", f"127.0.0.1:{port}", "--data", "data"]
with subprocess.Popen(command, stdout=subprocess.PIPE) as server:
    try:
        assert server.stdout.readline().startswith(b"listening"), "the server didn't start"
        play()
    finally:
        server.terminate()
