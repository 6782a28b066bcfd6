# Notes

## Open questions about the spec
None.

## Rules that must always hold
1. Nobody is sent my answer or the true value before that round's reveal, not even me or the host.
2. An answer of the wrong dimension is refused, and I'm told both dimensions. Units that can't be read are refused and never guessed at. Either way, my earlier answer stands.
3. My score is the absolute base-10 log of my answer over the truth, whatever units I used. Ten times too high costs the same as ten times too low, and an exact answer costs nothing.
4. I can change my answer until the host closes the round, and not after. My last one is the one that's shown and scored.
5. My total is the sum of my scores and of my charges for missed rounds, with each round that counts taken once.
6. Only the host runs a round, and nobody else can answer under my name.
7. A friend whose connection is slow, broken or full of junk doesn't stop the game for the rest of us.
8. The totals are always just what they'd be if each corrected value had been typed in the first place, and each struck round had been canceled.
9. Missing a round never costs less than any answer given in it.
10. Once a round is revealed, nobody can add, change or remove an answer in it.
11. Each question that has been asked and not canceled is in the `rounds` list once, under its own number.
12. Nobody is given as closest when another player's score in that round shows lower.
13. Asking for the list changes nothing, and nobody else hears of it.
14. If I keep up with what I'm sent, nobody's paste disconnects me.
15. Every symbol that `units` lists, with each prefix that it's said to take, is read as that unit.
16. What I'm told of a round before its reveal doesn't give away the units of its true value.

## Other rules
- A round counts once it's revealed, unless it's struck. It charges every player who has no answer in it, even one who joins later. The charge is its worst score, or 1.000 if that's more. A round that nobody answered charges nothing, and its results name no charge.
- The table goes by total alone, and totals that show the same share a place. Rounds is how many of the rounds that count a player answered, and they're in the table exactly when that's one or more.
- `correct`, `strike` and `restore` are for the host alone, and everyone is sent what changed and the totals. `results` and `card` are for the host and the players, and only whoever asks is sent them. All five work while another round is in play, and leave it alone.
- A number that isn't a revealed round's is refused, even that of the round in play. A refusal goes to its sender alone, and changes nothing.
- A corrected value is read as in `ask`, and one of another dimension is refused, naming both. The answers are scored and converted afresh, and the charge is worked out again. A round may be corrected again, and its results stay headed `corrected`.
- A struck round can't be struck or corrected, and only a struck round can be restored. Its results are as they were, and then say that it's struck.
- A card has a line for each revealed round, and then the total. It's refused for a name that isn't in the table, and the host has none.
- `rounds` is for the host and the players, at any point, and is refused with anything after it. With nothing to list, the reply is `No questions so far.`
- The round in play is listed with its number, its count of answers and its question, with `sealed` as its true value and its closest, and no score, even for the host. Its closest is `nobody` until someone answers.
- In that list, best scores that show the same are a tie. Two or three tied players are named in alphabetical order, whatever their case or accents, and more are counted. A letter such as Ł, Đ or Ø comes after Z, and so does ı. A struck round's closest is `struck`, even if nobody answered, and any other unanswered round's is `nobody`. Neither has a score.
- The host is whoever types the key that the server was started with. They know the true value, and so can't answer.
- Only a question's dimension is announced. Its units would hint at the true value, so they're shown at the reveal.
- Everyone is told when a player first answers, but not when they change it.
- A question can't contain `=`, since a second one might put the true value in the question.
- A canceled round's number is used again, and a struck round's isn't. A new question is refused while a round is in play.
- Scores are kept to a millionth and shown to a thousandth, and so are charges. So a total can differ from the sum of a card's lines, by up to half a thousandth for each figure.
- Converted answers have six significant figures, and at most nine decimal places in °C or °F.
- A value of zero or less is refused, since it has no logarithm. °C and °F are scored as kelvin, and so may be negative. They always mean a temperature, and never a difference of two.
- In every round whose dimension is temperature, whatever units the host typed, the `Dimension:` line is always followed by `°C and °F mean a temperature, scored in kelvin. Give a difference in K.`
- A value with no unit is a pure number. Angle is a dimension of its own, so `30` isn't an angle and rad/s isn't Hz.
- Unit symbols are case-sensitive, and names aren't. A year is 365.25 days, and a month is a twelfth of that.
- Text with several readings is refused: ton, gallon, pint, fl oz, calorie, `J/kg K`, `K degrees`, a number with a comma, and °C or °F (or `deg C`) beside another unit.
- So is a degree (`°`, `deg`, `degree` or `degrees`) that's followed by another unit, with only spaces or opening brackets between them, as in `51.5° N`, `51.5°N` or `20 degrees (C)`. The refusal says to type the angle alone, or °C or °F by itself. `20 degrees C` is still a temperature, and a degree may be divided, raised to a power, or multiplied with a sign. `33.9° S` is refused because S isn't a unit.
- A name of two words is one unit, so `per watt hour` divides by a watt-hour. A pound is always a mass, so `pounds per square inch` isn't psi.
- A number has to fit a 64-bit float, and so does a temperature's distance from absolute zero. A unit's exponents have to be whole and within ±1000, both before and after units cancel, and its size within 1e±1000 of the SI base units.
- A name is one word of at most 30 visible characters, and case doesn't make it a different name. It's kept for the evening, so someone who loses their code has to join under another.
- Names may look alike. `Ann` with a Cyrillic A is another player.
- A player who leaves keeps their answer and total. Rejoining closes their old connection. Several connections may be signed in as the host.
- An evening has at most 200 names, and 500 connections at once. Further connections wait.
- The server is for friends, so it has no joining password and no quota for each person. A script can use up the names or the connections, or stall play by flooding from hundreds of them.
- A line has at most 1024 bytes with its ending, and has to be UTF-8 with no control characters but tabs. A last line with no ending is ignored.
- Someone who hasn't joined sees nothing of the game. They're disconnected after two minutes, or for a wrong host key, a line that's too long or an HTTP request.
- Each address (or IPv6 /48) gets 30 wrong host keys, and then one more every 2 seconds. While it's out of tries, even the right key is refused from it, so a host who shares a machine, a router or a tunnel with a guesser may have to wait. A host who's already signed in isn't affected.
- A connection is dropped if it's 128 MiB behind, reads nothing that's waiting for a minute, or carries nothing for 12 hours. That's some 7,000 corrections with 200 players, or 300 if every line is full, since a message also counts 16 bytes for each person that it goes to.
- Pasted lines are obeyed in order, and other people's lines may come between them. A connection's next line waits while it's 64 MiB behind, or has over 1 MiB of its own replies to read. Nobody's line waits for anyone else to read.
- The host's key has to be something that a line can carry, and not contain ` HTTP/1.` or begin or end with any kind of space. Otherwise the server may start, but nobody can sign in.
- When the server is stopped by Ctrl-C or SIGTERM, everyone is sent the totals, and a round in play is never revealed.
