# Estimation Duel

A quiz server for a group of friends. The host asks about a physical quantity, and each player estimates it in any units. Answers stay sealed until the reveal, and then each scores the orders of magnitude that it missed by, so lower is better.

## Running it
    stet build
    HOST_KEY=open-sesame tmp/main --listen 127.0.0.1:9000

Choose your own key, and listen on `0.0.0.0:9000` to let other machines in. It's meant for a network of friends: nothing is encrypted, and anyone who can reach the port can join. The totals last until the server stops.

Everyone connects with a line client, such as `nc 127.0.0.1 9000`, and types:

| Who | Line | What it does |
|-|-|-|
| Player | `join Ann` | Takes a seat, and gives you a code |
| Player | `rejoin Ann CODE` | Gets your seat back after a lost connection |
| Player | `3e8 g` or `answer 3e8 g` | Answers, or changes your answer |
| Host | `host open-sesame` | Signs in |
| Host | `ask Mass of a blue whale? = 150 t` | Starts a round |
| Host | `close` | Stops taking answers |
| Host | `reveal` | Closes the round if it's open, and shows and scores it |
| Host | `cancel` | Throws the round away unseen |
| Anyone | `status`, `scores`, `units`, `help`, `quit` | Shows the question, the totals, the units or the commands, or leaves |

Values look like `0.3 km`, `93 million miles`, `9.8 m/s^2`, `4 kJ/(kg K)`, `8000 square miles` or `-40 °F`. If Bo also joins and answers `250000 lbs`, the reveal is:

    Round 1 revealed: Mass of a blue whale?
    The true value is 150 t.
      Player  Converted  Score  Typed
      Bo      113.398 t  0.121  250000 lbs
      Ann         300 t  0.301  3e8 g
    Totals (most rounds first, then lowest total):
      #  Player  Rounds  Total
      1  Bo           1  0.121
      2  Ann          1  0.301

## What's proved
- A round's sealed answers and true value are opened only for a `reveal` from a connection that's signed in as the host, and that ends the round. `ask`, `close` and `cancel` are also carried out only for the host. That nothing leaks before a value is sealed, and the checks of the key and the codes, are only tested.
- A round accepts an answer exactly when it's open and the dimensions match. The answer goes in under its sender's name, and replaces only theirs. One that the round refuses changes nothing.
- A reveal scores every answer that the round holds. A score is the distance between the logs of the answer and the truth, to a millionth. It's the same high or low, and zero when they're equal. Getting those logs from what was typed is only tested.
- A reveal adds each player's own score to their total, and scores are added nowhere else.
- This program's own indexes and arithmetic can't fail, apart from a few ranges that are checked at run time: those of a value's log, a score and a total.

## What's only tested
- Reading numbers and units, the sizes of units, conversion, the order of the tables, and the wording of every message.
- That until the reveal, everyone is sent the same lines whatever the values are.
- Whole evenings against a plain model, races between clients, rejoining, and slow or hostile clients.
- The built server with 200 players and the longest lines (test/evening.py).
