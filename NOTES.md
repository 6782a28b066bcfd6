# Notes

## Open questions about the spec
- **What does a skipped round cost?** Low totals are good, so by totals alone the way to win is never to answer. No score is made up for a skipped round. Instead, the table puts those who answered more rounds first, and then goes by total. So a latecomer can't pass someone who answered every round.
- **Who is the host?** Whoever types the key that the server was started with. The host knows the true value, and so can't answer.
- **Are the question's units public?** "t" or "mg" would hint at the true value, so only the dimension is announced, and the units are shown at the reveal.
- **Is closing a round the same as revealing it?** The host can do both with `reveal`, or `close` first for suspense.
- **What about zero, negative values and °C?** A ratio to zero or less has no logarithm, so such a value is refused. °C and °F are scored as kelvin, and so may be negative. They always mean a temperature, and never a difference of two.

## Rules that must always hold
1. Nobody is sent my answer or the true value before that round's reveal, not even me or the host.
2. An answer of the wrong dimension is refused, and I'm told both dimensions. Units that can't be read are refused and never guessed at. Either way, my earlier answer stands.
3. My score is the absolute base-10 log of my answer over the truth, whatever units I used. Ten times too high costs the same as ten times too low, and an exact answer costs nothing.
4. I can change my answer until the host closes the round, and not after. My last one is the one that's shown and scored.
5. My total is the sum of my scores, with each revealed round counted once.
6. Only the host runs a round, and nobody else can answer under my name.
7. A friend whose connection is slow, broken or full of junk doesn't stop the game for the rest of us.
