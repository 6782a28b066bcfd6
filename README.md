# Estimation Duel

This is a quiz server for a group of friends. The host asks about a physical quantity, and each player estimates it in any units. Answers stay sealed until the reveal, and then each scores the orders of magnitude that it missed by, so lower is better. Missing a round costs its worst score, or 1.000 if that's more, so a latecomer can still win.

## Playing a round
Build the server, and start it with a key for the host:

    stet build
    HOST_KEY=open-sesame tmp/main --listen 127.0.0.1:9000

Open three more terminals, for the host, Ann and Bo, and connect each one with a line client, such as `nc 127.0.0.1 9000`. Then type these lines in order:

| Terminal | Line |
|-|-|
| Host | `host open-sesame` |
| Ann | `join Ann` |
| Bo | `join Bo` |
| Host | `ask Mass of a blue whale? = 150 t` |
| Ann | `3e8 g` |
| Bo | `250000 lbs` |
| Host | `reveal` |

All three terminals then end with this:

    Round 1 revealed: Mass of a blue whale?
    The true value is 150 t.
      Player  Converted  Score  Typed
      Bo      113.398 t  0.121  250000 lbs
      Ann         300 t  0.301  3e8 g
    A miss costs 1.000.
    Totals (lowest first):
      #  Player  Rounds  Total
      1  Bo           1  0.121
      2  Ann          1  0.301

The host starts the next round with another `ask`. The totals last until the server is stopped with Ctrl-C.

For a real evening, choose your own key, and listen on `0.0.0.0:9000` to let other machines in. The server is meant for a network of friends: nothing is encrypted, and anyone who can reach the port can join.

## Commands
| Who | Line | What it does |
|-|-|-|
| Newcomer | `join Ann` | Takes a seat, and gives you a code |
| Newcomer | `rejoin Ann CODE` | Gets your seat back after a lost connection |
| Newcomer | `host open-sesame` | Signs you in as the host |
| Player | `3e8 g` or `answer 3e8 g` | Answers, or changes your answer |
| Host | `ask Mass of a blue whale? = 150 t` | Starts a round |
| Host | `close` | Stops taking answers |
| Host | `reveal` | Closes the round if it's open, and shows and scores it |
| Host | `cancel` | Throws the round away unseen |
| Host | `correct 2 = 8849 m` | Replaces a revealed round's true value, and converts, scores and charges afresh |
| Host | `strike 2` | Takes a revealed round out of the totals, with its scores and charges |
| Host | `restore 2` | Brings a struck round back as it was |
| Host or player | `status`, `scores` | Shows you the question, or the totals |
| Host or player | `rounds` | Shows you the evening's questions, with their numbers and who was closest |
| Host or player | `results 2` | Shows you a revealed round as it now stands |
| Host or player | `card Bo` | Shows you what each round added to a total. A player's bare `card` shows their own |
| Anyone | `units`, `help`, `quit` | Shows you the units or the commands, or leaves |

A newcomer is anyone who has yet to join or sign in. What a command shows you goes to nobody else.

Values look like `0.3 km`, `93 million miles`, `9.8 m/s^2`, `4 kJ/(kg K)`, `8000 square miles` or `-40 °F`. °C and °F always mean a temperature, and are scored in kelvin, so `1.2 °C` is 274.35 K. The server can't tell when a difference is meant, so the host and the players have to give one in K.

Case doesn't make a different name. A name doesn't say what language it's in, so `I`, `İ`, `ı` and `i` count as one letter, and `card ipek` finds İpek. Other accents do make a different name, so Isik isn't Işık. A name is always shown as it was first typed.

NOTES.md has the finer rules and the limits.

## What's proved
`stet prove` proves these rules, from a line that has been read as a command to the messages that are queued in reply.

- **Secrecy.** An answer or a true value is sealed once it's read, and until it's opened, no message depends on anything about it but its dimension. Only the host's `reveal` opens a round's seals, and an accepted `correct` opens just its own value.
- **Roles.** It takes the key to become the host, and a new name or that name's code to become a player. No two connections play under one name.
- **A round.** Only the host starts, closes, cancels or reveals a round. A player's answer is accepted exactly when the round is open and the dimensions match, and it replaces only their own.
- **Scores.** A score is the distance between the logs of the answer and the truth, to a millionth. The results have each answer once, best first. Missing a round never costs less than any answer in it.
- **Totals.** A total is the sum of a player's scores and charges in the revealed rounds that aren't struck. The table ranks the totals as they're shown, and a card has the same figures that went into one.
- **Corrections.** A revealed round's answers never change. A corrected round costs what it would have if that value had been typed first, and a struck one costs nothing.
- **The list.** `rounds` has each revealed round and the one in play just once, and a round's closest players are those whose scores show lowest.

## What's only tested
`stet test --scripts` tests the rest, on a simulated network and on the built server with 200 players.

- **Reading and writing.** Tests cover how a line becomes a command, a number and its units, and that nothing leaks before the value is sealed. They also cover each unit's size, the arithmetic of logs and conversions, and the wording and layout of replies.
- **Access.** Tests cover which names are allowed or count as the same, that the right key or code lets you in, that a code is shown only to its owner, and the limit on wrong keys. They also check that a newcomer sees nothing of the game, that `status`, `scores`, `results` and `card` show what was asked for, and that the code has no second way to open a seal.
- **Connections.** Tests check that each message arrives just once, that nobody is disconnected by mistake, that players can act at the same time, and that a paste or a slow, broken or flooding connection doesn't stop the game.

Nothing covers what timing might give away, or a host who puts the value in the question. A few ranges of numbers and the depth of nested brackets are checked as the server runs. No input is known to fail such a check, but one that did would stop the server.
