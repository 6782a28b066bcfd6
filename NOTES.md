# Notes

## Open questions about the spec
None.

## Rules that must always hold
1. Nobody is sent my answer or the true value before that round's reveal, not even me or the host.
2. An answer of the wrong dimension is refused, and I'm told both dimensions. Units that can't be read are refused and never guessed at. Either way, my earlier answer stands.
3. My score is the absolute base-10 log of my answer over the truth, whatever units I used. Ten times too high costs the same as ten times too low, and an exact answer costs nothing.
4. I can change my answer until the host closes the round, and not after. My last one is the one that's shown and scored.
5. My total is the sum of my scores and of my charges for missed rounds, with each round that counts taken once.
6. Only the host runs a round, and nobody else can answer under my name.
7. A friend whose connection is slow, broken or full of junk doesn't stop the game for the rest of us.
8. The totals are always just what they'd be if each corrected value had been typed in the first place, and each struck round had been canceled.
9. Missing a round never costs less than any answer given in it.
10. Once a round is revealed, nobody can add, change or remove an answer in it.
11. Each question that has been asked and not canceled is in the `rounds` list once, under its own number.
12. Nobody is given as closest when another player's score in that round shows lower.
13. Asking for the list changes nothing, and nobody else hears of it.
14. If I keep up with what I'm sent, nobody's paste disconnects me.
15. Every symbol that `units` lists, with each prefix that it's said to take, is read as that unit.
16. What I'm told of a round before its reveal doesn't give away the units of its true value.

## Other rules

### Playing
- **Rounds in play.** A new question is refused while one is in play, and a question can't contain `=`. Only its dimension is announced. The host can't answer. Everyone is told when a player first answers, but not when they change it. A canceled round's number is used again, and a struck round's isn't.
- **Totals.** A round counts once it's revealed, unless it's struck. It charges every player who has no answer in it, even one who joins later, but a round that nobody answered charges nothing and names no charge. The table has those who answered a round that counts, and Rounds is how many they answered. It goes by total alone.
- **Figures.** Scores and charges are kept to a millionth and shown to a thousandth, so a total can differ from the sum of a card's lines by half a thousandth for each figure. Converted answers have six significant figures, and at most nine decimal places in °C or °F.
- **Ties.** Scores or totals that show the same are a tie. In the results, tied players are in the order that they first answered. In the totals, they share a place, and are in Unicode's order whatever their case, so Émile comes after Zoe. In `rounds`, two or three are named in alphabetical order, whatever their case or accents, and more are counted. There, a letter such as Ł, Đ, Ø or ı comes after Z.

### Looking back
- **Revealed rounds.** `correct`, `strike`, `restore`, `results` and `card` work while another round is in play, and leave it alone. A number that isn't a revealed round's is refused. A refusal goes to its sender alone, and changes nothing.
- **Amendments.** After `correct`, `strike` or `restore`, everyone is sent what changed and the totals. A corrected value is read as in `ask`, and one of another dimension is refused, naming both. A round may be corrected again, and its results stay headed `corrected`. A struck round can only be restored, and no other round can be. Its results are as they were, and then say that it's struck.
- **Cards.** A card has a line for each revealed round, and then the total. It's refused for a name that isn't in the table, and the host has none.
- **The list.** `rounds` works at any point, and is refused with anything after it. With nothing to list, it says `No questions so far.` The round in play has its number, its count of answers and its question, and `sealed` as its true value and its closest, even for the host. The closest is `struck` for any struck round, and `nobody` for any other that has no answers. None of these has a score.

### Values
- **Numbers.** A value of zero or less is refused, though °C and °F may be negative above absolute zero. A number has to fit a 64-bit float, and so does a temperature's distance from absolute zero. A unit's exponents have to be whole and within ±1000, both before and after units cancel, and its size within 1e±1000 of the SI base units.
- **Units.** Symbols are case-sensitive, and names aren't. A value with no unit is a pure number, and angle is a dimension of its own, so `30` isn't an angle and rad/s isn't Hz. A name of two words is one unit, so `per watt hour` divides by a watt-hour. A pound is always a mass, so `pounds per square inch` isn't psi. A year is 365.25 days, and a month is a twelfth of that.
- **Several readings.** Text that has more than one is refused: ton, gallon, pint, fl oz, calorie, `J/kg K` and a number with a comma.
- **Degrees.** A degree is `°`, `deg`, `degree` or `degrees`. With C or F and nothing else, as in `20 degrees C`, it's a temperature. Otherwise it's refused if another unit follows it with only spaces or opening brackets between them, as in `51.5°N`, `20 degrees (C)` or `6.5 deg C/km`, and the refusal says to type the angle alone, or °C or °F by itself. `K degrees` is refused too, and so is °C or °F beside another unit. A degree of angle may be divided, raised to a power, or multiplied with a sign. `33.9° S` is refused because S isn't a unit.
- **The note on temperature.** In every round whose dimension is temperature, whatever units the host typed, the `Dimension:` line is always followed by `°C and °F mean a temperature, scored in kelvin. Give a difference in K.`

### People
- **Names.** A name is one word of at most 30 visible characters. Names may look alike, so `Ann` with a Cyrillic A is another player. A player who leaves keeps their name, answer and total for the evening, so someone who loses their code has to join under another. Rejoining closes their old connection.
- **The host's key.** Several connections may be signed in with it. It has to be something that a line can carry, and not contain ` HTTP/1.` or begin or end with any kind of space, or else the server may start but nobody can sign in. Each address (or IPv6 /48) gets 30 wrong keys, and then one more every 2 seconds. While it's out of tries, even the right key is refused from it, so a host who shares a machine, a router or a tunnel with a guesser may have to wait, unless they're already signed in.
- **Visitors.** Someone who hasn't joined sees nothing of the game. They're disconnected after two minutes, or for a wrong host key, a line that's too long or an HTTP request.

### Connections
- **Room.** An evening has at most 200 names, and 500 connections at once. Further connections wait. There's no quota for each person, so a script can use up the names or the connections, or stall play by flooding from hundreds of them.
- **Lines.** A line has at most 1024 bytes with its ending, and has to be UTF-8 with no control characters but tabs. A last line with no ending is ignored. Pasted lines are obeyed in order, and other people's lines may come between them.
- **Falling behind.** Nobody's line waits for anyone else to read. A connection's own next line waits while it's over 64 MiB behind, or has over 1 MiB of its own replies to read. It's dropped if it's over 128 MiB behind, reads nothing that's waiting for a minute, or carries nothing for 12 hours. A message counts as its text and 16 bytes for each person that it goes to, so with 200 players, 128 MiB is some 7,000 corrections, or 300 if every line is full.
- **Stopping.** When the server is stopped by Ctrl-C or SIGTERM, everyone is sent the totals, and a round in play is never revealed.
