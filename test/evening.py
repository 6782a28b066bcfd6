#!/usr/bin/env python3
"""Drives the built server over real sockets, for its largest sizes and a half-closed socket."""
import math
import os
import re
import select
import socket
import subprocess
import time
from concurrent.futures import ThreadPoolExecutor

PORT = int(os.environ["PORT"])
KEY = os.urandom(16).hex()
MAX_PLAYERS = 200
MAX_LINE = 1024
MAX_CONNECTIONS = 500
LONG_EVENING = 100  # rounds


class Client:
    def __init__(self):
        self.socket = socket.create_connection(("127.0.0.1", PORT), timeout=30)
        self.input = self.socket.makefile("r", encoding="utf-8")

    def send(self, line):
        self.socket.sendall(f"{line}\n".encode())

    def close(self):
        self.input.close()
        self.socket.close()

    def read_until(self, start):
        """Returns the lines up to and including the first that begins with `start`."""
        lines = []
        while not (lines and lines[-1].startswith(start)):
            line = self.input.readline()
            assert line, f"closed while waiting for {start!r}, after {lines[-3:]}"
            lines.append(line.rstrip("\n"))
        return lines

    def read_table(self):
        """Returns the rounds and the total of each player, who all have to be in the table."""
        self.read_until("Totals")
        rows = [self.input.readline().split() for _ in range(1 + MAX_PLAYERS)][1:]
        return {name: (int(rounds), float(total)) for _, name, rounds, total in rows}


def padded(start):
    """Fills a line to the limit with units that cancel out."""
    pairs = (MAX_LINE - 1 - len(start)) // len(" s s^-1")
    return start + " s s^-1" * pairs


def seat_players():
    names = [f"{number:03}".ljust(30, "x") for number in range(MAX_PLAYERS)]
    players = [Client() for _ in names]
    for name, player in zip(names, players):
        player.send(f"join {name}")
    for name, player in zip(names, players):
        player.read_until(f"Hello, {name}.")

    latecomer = Client()
    latecomer.send("join late")
    latecomer.read_until("Refused: the evening already has 200 players")
    latecomer.close()
    return names, players


def play_largest_round(host, names, players):
    host.send(padded("ask Mass of a blue whale? = 157 t"))
    for number, player in enumerate(players):
        player.read_until("Dimension: mass")
        player.send(padded(f"{number + 1}e6 g"))
    for player in players:
        assert not any("157 t" in line or "e6 g" in line for line in player.read_until("Your answer"))

    host.send("reveal")
    scores = {name: abs(math.log10((number + 1) / 157)) for number, name in enumerate(names)}
    for client in [host, *players]:
        client.read_until("  Player")
        rows = [line.split(None, 2) for line in client.read_until("A miss costs 2.196.")[:-1]]
        assert {row[0]: row[1] for row in rows} == {name: str(int(name[:3]) + 1) for name in names}

        totals = [line.split() for line in client.read_until("  200")[2:]]
        assert totals[0][1] == names[156]
        assert all(abs(float(row[3]) - scores[row[1]]) < 0.000501 for row in totals)
        assert len(totals) == MAX_PLAYERS


def survive_a_crowd(host, players):
    """Fills every place with silent visitors. Play goes on, and one more waits for a place."""
    visitors = [Client() for _ in range(MAX_CONNECTIONS - 1 - len(players))]
    for visitor in visitors:
        visitor.read_until("Welcome")

    waiting = Client()
    host.send("ask A day? = 24 h")
    players[0].read_until("Dimension: time")
    players[0].send("1 d")
    players[0].read_until("Your answer is sealed")
    host.send("cancel")
    players[0].read_until("Round 2 is canceled")
    assert not select.select([waiting.socket], [], [], 0.2)[0]

    visitors.pop().close()
    waiting.read_until("Welcome")
    for visitor in [*visitors, waiting]:
        visitor.close()


def survive_abuse(host, players):
    deaf, noisy, player = players[:3]
    host.send("ask Height of Everest? = 8849 m")
    player.read_until("Dimension: length")

    deaf.send("scores\n" * 9000)

    noisy.send("1 " + "(" * 510 + "m" + ")" * 510)
    noisy.read_until("Your answer is sealed")
    noisy.send("1" + "(" * (MAX_LINE - 2))
    noisy.read_until("Refused: those units can't be read")
    noisy.send("-273.14".ljust(MAX_LINE - 6, "0") + " degC")
    noisy.read_until("Refused: your answer's dimension is temperature")
    noisy.send("x" * 20_000_000)
    noisy.read_until("Refused: a line can't be longer")

    player.send("8.849 km")
    player.read_until("Your answer is sealed")
    host.send("reveal")
    player.read_until("  Player")
    assert player.read_until("  002")[0].split()[1:4] == ["8849", "m", "0.000"]

    # The flood has waited for its sender, who gets it all, as well as the reveal's totals.
    for _ in range(9000 + 1):
        deaf.read_until("Totals")


def sign_in():
    host = Client()
    host.send(f"host {KEY}")
    host.read_until("You're the host")
    return host


def play_at_the_limits():
    host = sign_in()
    names, players = seat_players()
    play_largest_round(host, names, players)
    survive_a_crowd(host, players)
    survive_abuse(host, players)


def expected_table(names, rounds):
    """Each round is its true value and its answers by name, in metres."""
    table = {name: [0, 0] for name in names}
    for truth, answers in rounds:
        scores = {name: abs(math.log10(answer / truth)) for name, answer in answers.items()}
        charge = max(1, *scores.values())
        for name, row in table.items():
            row[0] += name in scores
            row[1] += scores.get(name, charge)
    return table


def expected_line(number, truth, answers):
    """Returns a round's number, answers, closest and score, as `rounds` should list them."""
    shown = {name: round(abs(math.log10(answer / truth)), 3) for name, answer in answers.items()}
    best = min(shown.values())
    tied = sorted(name for name, score in shown.items() if score == best)
    closest = ", ".join(tied) if len(tied) <= 3 else f"{len(tied)} players"
    return [str(number), str(len(answers)), closest, f"{best:.3f}"]


def ask_and_reveal(host, question, answers):
    """`answers` has the line that each player sends. The results are left unread."""
    host.send(question)
    host.read_until("Dimension")
    for player, line in answers.items():
        player.send(line)
    for _ in answers:
        assert host.input.readline().endswith(" has answered.\n")

    host.send("reveal")


def play_round(host, names, players, number):
    """One player misses each round after the first. The last round has the longest lines."""
    fill = padded if number == LONG_EVENING else str
    answers = {name: 1 + at * number for at, name in enumerate(names)}
    if number > 1:
        del answers[names[number]]
    player_named = dict(zip(names, players))
    lines = {player_named[name]: fill(f"{metres} m") for name, metres in answers.items()}
    ask_and_reveal(host, fill(f"ask How far? = {number} m"), lines)
    for client in [host, *players]:
        client.read_table()
    return number, answers


def play_a_long_evening():
    host = sign_in()
    names, players = seat_players()
    rounds = [play_round(host, names, players, number + 1) for number in range(LONG_EVENING)]

    def timed(line, read):
        start = time.monotonic()
        host.send(line)
        reply = read()
        seconds = time.monotonic() - start
        print(f"{line[:20]}: {seconds * 1000:.0f} ms")
        assert seconds < 2
        return reply

    def amend(line, counted):
        table = timed(line, host.read_table)
        assert all(player.read_table() == table for player in players)
        for name, (count, total) in expected_table(names, counted).items():
            assert table[name][0] == count and abs(table[name][1] - total) < 0.0006
        return table

    rounds[-1] = (7000, rounds[-1][1])
    amend(padded(f"correct {LONG_EVENING} = 7 km"), rounds)
    rounds[0] = (5000, rounds[0][1])
    amend("correct 1 = 5 km", rounds)
    amend("strike 50", rounds[:49] + rounds[50:])
    table = amend("restore 50", rounds)

    results = timed(f"results {LONG_EVENING}", lambda: host.read_until("A miss costs"))
    assert len(results) == 4 + len(rounds[-1][1])
    card = timed(f"card {names[7]}", lambda: host.read_until("  Total"))
    assert [line.split()[0] for line in card[2:-1]] == [str(at + 1) for at in range(LONG_EVENING)]
    assert [line.split()[0] for line in card if "missed" in line] == ["7"]
    assert float(card[-1].split()[1]) == table[names[7]][1]

    host.send(padded("ask " + "Why? " * 100 + "= 86753 m"))
    host.read_until("Dimension")
    listed = timed("rounds", lambda: host.read_until(f"    {LONG_EVENING + 1}"))
    *revealed, in_play = [re.split(" {2,}", line.strip()) for line in listed[2:]]
    assert [[cells[0], *cells[2:5]] for cells in revealed] == [
        expected_line(at + 1, *played) for at, played in enumerate(rounds)
    ]
    assert in_play == [str(LONG_EVENING + 1), "sealed", "0", "nobody", ("Why? " * 100).strip()]


def reveal_the_bridge(fill):
    host = sign_in()
    names, players = seat_players()
    lines = {player: fill("5 km") for player in players}
    ask_and_reveal(host, "ask Length of the bridge? = 4 km", lines)
    return host, names, players


def paste_corrections(count, fill=str, stalled=0):
    """The host corrects a round `count` times in one write. The first `stalled` players read none."""
    host, names, players = reveal_the_bridge(fill)
    readers = [host, *players[stalled:]]
    for reader in readers:
        reader.read_table()

    # Each has seven lines of text and headings, and two tables of all the players.
    def read_corrections(reader):
        lines = (reader.input.readline() for _ in range(count * (7 + 2 * MAX_PLAYERS)))
        return [line for line in lines if line.startswith("The true value")]

    values = [f"{number + 1} km" for number in range(count)]
    start = time.monotonic()
    host.send("\n".join(f"correct 1 = {value}" for value in values))
    with ThreadPoolExecutor(len(readers)) as pool:
        for heard in pool.map(read_corrections, readers):
            assert heard == [f"The true value is {value}.\n" for value in values]

    # It takes a minute to drop someone who has stopped reading.
    assert time.monotonic() - start < 50
    for reader in readers:
        reader.send("scores")
        assert reader.read_table() == {name: (1, round(math.log10(count / 5), 3)) for name in names}


def outrun_the_stalled():
    """The host reads a paste of some 160 MB, and those who don't are dropped before its end."""
    host, _, players = reveal_the_bridge(padded)
    host.read_table()
    start = time.monotonic()
    host.send("correct 1 = 1 km\n" * 800 + "strike 1")
    heard = host.read_until("Round 1 is struck")
    assert sum(line.startswith("Round 1 corrected") for line in heard) == 800
    assert sum(line.endswith(" left.") for line in heard) == len(players)
    assert time.monotonic() - start < 50


def answer_and_stop_sending():
    """A scene can't close just one side of a connection, so this is tested here."""
    host = sign_in()
    host.send("ask A day? = 24 h")
    host.read_until("Dimension")

    ann = Client()
    ann.socket.sendall(b"join Ann\n1 d\nstatus\n2 d")
    ann.socket.shutdown(socket.SHUT_WR)
    welcome, hello, *replies = ann.input.read().splitlines()
    assert welcome.startswith("Welcome") and hello.startswith("Hello, Ann.")
    assert replies == [
        "Round 1: A day?",
        "Dimension: time (s). Any units will do.",
        "Your answer is sealed. You can change it until the round closes.",
        "Round 1: A day?",
        "Dimension: time (s). Any units will do. 1 answer so far.",
    ]

    assert host.read_until("Ann left.") == ["Ann joined.", "Ann has answered.", "Ann left."]
    host.send("reveal")
    assert host.read_until("  Ann")[-1].split() == ["Ann", "24", "h", "0.000", "1", "d"]


def with_server(play):
    server = subprocess.Popen(
        [os.environ["PROGRAM"], "--listen", f"127.0.0.1:{PORT}"],
        env={**os.environ, "HOST_KEY": KEY},
        stdout=subprocess.PIPE,
    )
    try:
        assert server.stdout.readline().startswith(b"listening on")
        play()
        server.terminate()
        assert server.wait(10) == 0
    finally:
        server.kill()


with_server(play_at_the_limits)
with_server(play_a_long_evening)
with_server(lambda: paste_corrections(100))
with_server(lambda: paste_corrections(100, stalled=1))
with_server(lambda: paste_corrections(20, padded, stalled=1))
with_server(outrun_the_stalled)
with_server(answer_and_stop_sending)
