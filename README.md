# Estimation Duel

A quiz server for a group of friends. The host asks about a physical quantity, and each player estimates it in any units. Answers stay sealed until the reveal, and then each scores the orders of magnitude that it missed by, so lower is better. Missing a round costs its worst score, or 1.000 if that's more, so a latecomer can still win.

## Running it
    stet build
    HOST_KEY=open-sesame tmp/main --listen 127.0.0.1:9000

Choose your own key, and listen on `0.0.0.0:9000` to let other machines in. It's meant for a network of friends: nothing is encrypted, and anyone who can reach the port can join. The totals last until the server stops.

Everyone connects with a line client, such as `nc 127.0.0.1 9000`, and types:

| Who | Line | What it does |
|-|-|-|
| Player | `join Ann` | Takes a seat, and gives you a code |
| Player | `rejoin Ann CODE` | Gets your seat back after a lost connection |
| Player | `3e8 g` or `answer 3e8 g` | Answers, or changes your answer |
| Host | `host open-sesame` | Signs in |
| Host | `ask Mass of a blue whale? = 150 t` | Starts a round |
| Host | `close` | Stops taking answers |
| Host | `reveal` | Closes the round if it's open, and shows and scores it |
| Host | `cancel` | Throws the round away unseen |
| Host | `correct 2 = 8849 m` | Replaces a revealed round's true value, and scores the round afresh |
| Host | `strike 2` | Takes a revealed round out of the totals, with its scores and charges |
| Host | `restore 2` | Brings a struck round back as it was |
| Host or player | `rounds` | Lists the evening's questions for you, with their numbers |
| Host or player | `results 2` | Shows you a revealed round as it now stands |
| Host or player | `card Bo` | Shows you what each round added to a total. A player's bare `card` shows their own |
| Anyone | `status`, `scores`, `units`, `help`, `quit` | Shows the question, the totals, the units or the commands, or leaves |

Case doesn't make a different name. A name doesn't say what language it's in, so `I`, `İ`, `ı` and `i` count as one letter, and `card ipek` finds İpek. Other accents do make a different name, so Isik isn't Işık. A name is always shown as it was first typed.

Values look like `0.3 km`, `93 million miles`, `9.8 m/s^2`, `4 kJ/(kg K)`, `8000 square miles` or `-40 °F`. If Bo also joins and answers `250000 lbs`, the reveal is:

    Round 1 revealed: Mass of a blue whale?
    The true value is 150 t.
      Player  Converted  Score  Typed
      Bo      113.398 t  0.121  250000 lbs
      Ann         300 t  0.301  3e8 g
    A miss costs 1.000.
    Totals (lowest first):
      #  Player  Rounds  Total
      1  Bo           1  0.121
      2  Ann          1  0.301

°C and °F always mean a temperature, and are scored in kelvin, so `1.2 °C` is 274.35 K. The server can't tell when a difference is meant, so the host and the players have to give one in K. Every round about temperature says so.

Once the next question has its first answer, `rounds` shows this. The round in play keeps its secrets until the reveal, even from the host.

    Questions so far:
      Round  True value  Answers  Closest  Score  Question
          1  150 t             2  Bo       0.121  Mass of a blue whale?
          2  sealed            1  sealed          Height of Everest?

## What's proved
The proofs start from a whole line and the connection that sent it, and end at the messages that are queued in reply. So for every rule below, these are only tested:
- That a well-formed line is recognized as its command, and what number and units a text stands for.
- The wording of a reply, how a number is written, and that a table is printed with all that was put in it.
- That a queued message arrives, just once, and that nobody is disconnected by mistake. A connection that stops reading or falls too far behind is dropped (NOTES.md).

**Secrecy**
- An answer or a true value is sealed as soon as it's read, and only its dimension is left outside the seal. The compiler stops other code from looking inside, so no message can depend on anything else about it. Once a player's or the host's line has been read, nothing but its command has any effect. A line that can't be read gets one reply, to its sender alone.
- A round's seals are opened only for the line `reveal` from a connection that's signed in as the host, and that ends the round. The only other seal that's opened is on the value in the host's `correct`, and only once that's accepted.
- Where it stops: the code that cuts bytes into lines and reads them sees a value before it's sealed, and a value that can't be read is never sealed. That those give nothing away is only tested. A test also checks that src/seals.stet, the one file that could, has no second way to open a seal. Nothing covers timing, or a host who puts the value in the question.

**Who is who**
- A connection becomes the host only by typing `HOST_KEY`, which is compared by its SHA-256.
- It gets a player's name only by joining under one that nobody has had, or by giving that name's code. A code comes from 16 random bytes, and never changes. No two connections have one name at once.
- No command signs someone else out, except a `rejoin` with that player's code.
- Messages leave the queue in order, and each goes only to the connections that it's addressed to.
- Where it stops: that a code is shown only to its owner, the limit on wrong keys, that the right key or code lets you in, and which names are allowed or count as the same are only tested.

**A round**
- Only the host's `ask`, `close`, `cancel` and `reveal`, and a player's answer, change the round in play. Each takes effect whenever the rules allow it, and otherwise leaves the round and the totals as they were.
- A new round has the question that's before the `=`, the true value that's read from all that's after it, and no answers. Nothing changes that question or value while it's in play. Closing keeps the answers, and nothing reopens a round.
- A round accepts an answer exactly when it's open and the dimensions match. What's read from the player's line goes in under their name, and replaces only their earlier answer.
- Where it stops: what players are told of the round in play, by `ask` or `status`, is only tested, with its note on temperature. So is that a refusal names both dimensions.

**A reveal and the totals**
- The results have the question, the true value as it was typed, and each answer once, best first: under its player's name, as it was typed, converted to the true value's units, and with its score. If anyone answered, the charge follows. A reveal's results are addressed to everyone who has joined, with the new totals.
- A score is the distance between the logs of the answer and the truth, to a millionth. It's the same high or low, and zero when the logs are equal.
- A round's charge is its worst score, or 1.000 if that's more, and nothing if nobody answered. So missing a round never costs less than any answer in it.
- A total is always the sum, over the revealed rounds that aren't struck, of the player's score or else the charge. Rounds is how many of those they answered.
- The table has just the players with one round or more, each with their own total. One is placed above another exactly when their total is lower as it's shown.
- Where it stops: the proofs say which values are converted and scored, and where each goes in the table. Working out a value's log and the arithmetic of a conversion are only tested. So is that `scores` replies with the table, and is refused to someone who hasn't joined.

**Putting it right**
- Once a round is revealed, nothing adds, changes or removes an answer in it, or changes its question or its number.
- Only the host's `correct`, `strike` and `restore` change a revealed round, and they leave every other round alone, including the one in play. A correction is accepted exactly when its round counts and the dimensions match, a strike when the round counts, and a restoration when it's struck. Each is then announced to everyone who has joined, with the new totals.
- A corrected round costs each player just what it would have if that value had been typed first. A struck round costs nothing, like a canceled one, and is restored as it was.
- When one of those is refused, nothing in the game changes, and just its sender is told. Likewise, `results` and `card` change nothing, and get one reply, to their sender alone.
- A card has a line for each revealed round, in order, from the same score or charge that went into the total, and then that total.
- Where it stops: that `results` and `card` reply with the round or the player that was asked for, and are refused to someone who hasn't joined, is only tested.

**The list of questions**
- The list has one line for each revealed round, in order, then one for the round in play, and no others. Each has its own number, its count of answers and its question. A revealed round's line has its true value as it now stands, and `struck`, `nobody`, or its closest players and their score.
- A round's closest players are just those whose scores show lowest, each once, and the score that's given is theirs.
- Asking for the list changes nothing in the game, and gets one reply, to its sender alone. For the host or a player, that reply is always the list. Like any message, it can't depend on what's inside a seal.
- Where it stops: who is closest is proved, but writing their names in alphabetical order, or counting them, is only tested. So are what the round in play shows in place of its secrets, the reply when there's nothing to list, and the refusal of `rounds 1` or of someone who hasn't joined.

## What's checked at run time
This program's own indexes and arithmetic are proved not to fail, apart from the ranges of a cold temperature, a value's log, a converted value, a score, a total, and the counts of rounds, connections and queued bytes. Nor is it proved that nested parentheses fit the stack. Those are checked as it runs, and no input is known to break one. If one did, the server would stop.

## What's only tested
Besides what's named above:
- The size and dimension of every unit and prefix, against published values, and that each symbol that `units` lists is read with each of its prefixes.
- Whole evenings against a plain model, and against a replay with the corrected values typed first and the struck rounds canceled.
- Races to join, rejoin, strike a round, list the questions during a reveal, or answer as a round closes.
- That a paste reaches everyone who's reading, in order, without waiting for anyone who isn't.
- That a slow, silent, broken or flooding connection doesn't stop the game. Someone who opens hundreds of connections can stall it (NOTES.md).
- The built server with 200 players, 500 connections and the longest lines, as well as how soon it answers after 100 rounds and how it takes a paste of up to 800 corrections (test/evening.py).
