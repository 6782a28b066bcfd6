# Notes

## Open questions about the spec
- **What does a skipped round cost?** Low totals are good, so by totals alone the way to win is never to answer. No score is made up for a skipped round. Instead, the table puts those who answered more rounds first, and then goes by total. So a latecomer can't pass someone who answered every round.
- **Who is the host?** Whoever types the key that the server was started with. The host knows the true value, and so can't answer.
- **Are the question's units public?** "t" or "mg" would hint at the true value, so only the dimension is announced, and the units are shown at the reveal.
- **Is closing a round the same as revealing it?** The host can do both with `reveal`, or `close` first for suspense.
- **What about zero, negative values and °C?** A ratio to zero or less has no logarithm, so such a value is refused. °C and °F are scored as kelvin, and so may be negative. They always mean a temperature, and never a difference of two.
- **Does the server have to stand up to someone who means to spoil the evening?** It assumes friends, and has no quota for each person. A script can use up the 200 names, hold all 500 connections so that nobody can come back, or stall play by flooding from hundreds of connections at once. A password for joining, or a quota for each address, would curb that, but the first is one more thing to type, and the second would turn away friends behind one router.
- **May two names look alike?** `Ann` with a Cyrillic or a full-width A is a different name, as `BilI` is from `Bill`. It has its own answers and total, but could confuse a reader of the table. Allowing only ASCII would stop most of these, and would refuse Zoë too.

## Rules that must always hold
1. Nobody is sent my answer or the true value before that round's reveal, not even me or the host.
2. An answer of the wrong dimension is refused, and I'm told both dimensions. Units that can't be read are refused and never guessed at. Either way, my earlier answer stands.
3. My score is the absolute base-10 log of my answer over the truth, whatever units I used. Ten times too high costs the same as ten times too low, and an exact answer costs nothing.
4. I can change my answer until the host closes the round, and not after. My last one is the one that's shown and scored.
5. My total is the sum of my scores, with each revealed round counted once.
6. Only the host runs a round, and nobody else can answer under my name.
7. A friend whose connection is slow, broken or full of junk doesn't stop the game for the rest of us.

## Other rules
- Everyone is told when a player first answers, but not when they change it.
- A question can't contain `=`, since a second one might put the true value in the question.
- A canceled round's number is used again. A new question is refused while a round is in play.
- Scores are kept to a millionth and shown to a thousandth, so a total can differ in its last digit from the sum of the scores as shown. Players with the same number of rounds and the same total as shown share a place. Nobody is in the table until they've been scored.
- Converted answers have six significant figures, and at most nine decimal places in °C or °F.
- A value with no unit is a pure number. Angle is a dimension of its own, so `30` isn't an angle and rad/s isn't Hz.
- Unit symbols are case-sensitive, and names aren't. A year is 365.25 days, and a month is a twelfth of that.
- Text with several readings is refused: ton, gallon, pint, fl oz, calorie, `J/kg K`, `degrees K`, a number with a comma, and °C or °F (or `deg C`) beside another unit.
- A name of two words is one unit, so `per watt hour` divides by a watt-hour. A pound is always a mass, so `pounds per square inch` isn't psi.
- A number has to fit a 64-bit float, and so does a temperature's distance from absolute zero. A unit's exponents have to be whole and within ±1000, both before and after units cancel, and its size within 1e±1000 of the SI base units.
- A name is one word of at most 30 visible characters, and case doesn't make it a different name. It's kept for the evening, so someone who loses their code has to join under another.
- A player who leaves keeps their answer and total. Rejoining closes their old connection. Several connections may be signed in as the host.
- An evening has at most 200 names, and 500 connections at once. Further connections wait.
- A line has at most 1024 bytes with its ending, and has to be UTF-8 with no control characters but tabs. A last line with no ending is ignored.
- Someone who hasn't joined sees nothing of the game. They're disconnected after two minutes, or for a wrong host key, a line that's too long or an HTTP request.
- Each address (or IPv6 /48) gets 30 wrong host keys, and then one more every 2 seconds. While it's out of tries, even the right key is refused from it, so a host who shares a machine, a router or a tunnel with a guesser may have to wait. A host who's already signed in isn't affected.
- A connection is dropped if it's 1 MiB behind, reads nothing that's waiting for a minute, or carries nothing for 12 hours.
- The host's key has to be something that a line can carry, and not contain ` HTTP/1.` or begin or end with any kind of space. Otherwise the server may start, but nobody can sign in.
- When the server is stopped by Ctrl-C or SIGTERM, everyone is sent the totals, and a round in play is never revealed.
