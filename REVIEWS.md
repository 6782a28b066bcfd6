# Reviews

## 2027-01-07, at 5dbd827
Two small bugs. I found no leak, panic, wrong score or wrong total.

### Bugs, worst first
**1. The picotesla's symbol is refused as a pint.**
- Input: the host types `ask Magnetic field of a heartbeat? = 0.05 nT`. Ann answers `1 nT`, and then `50 pT`.
- Right answer: `50 pT` replaces her answer and scores 0.000, as `50 picotesla` does. `units` says that `T` "takes any SI prefix", and NOTES.md says that symbols are case-sensitive, so `pT` isn't `pt`.
- What it did: `Refused: "pT" has several meanings, so type us-pint or uk-pint.` Her `1 nT` stood, and scored 1.301. The host's `ask … = 50 pT` is refused in the same way, and so are `pT/s` and the petatesla, `PT`.

**2. A tied name with a stroke through a letter is out of alphabetical order in `rounds`.**
- Input: Łukasz, Zoe and Marta join. The host types `ask Rule? = 1 m`, all three answer `1 m`, and the host types `reveal` and `rounds`.
- Right answer: `Łukasz, Marta, Zoe`. The ticket asks for alphabetical order, and NOTES.md says "whatever their case or accents". Ł comes before M both in Polish and when it's read as L.
- What it did: `Marta, Zoe, Łukasz`. Likewise, Đorđe and Eva are given as `Eva, Đorđe`.

### For the owner to decide
NOTES.md or README.md names each of these, so I don't count them as bugs. I tried each, and each could hurt someone.
- **A host's paste can disconnect everyone.** With 200 players, 80 `correct` lines sent at once dropped the host and every player, though 60 didn't. When every answer filled its line, 3 were enough. The totals survived, but each player needs their code to come back.
- **A lost code is a lost seat.** The code is shown once. A player who closes their terminal can't get their name or total back, and the host can't help.
- **A difference of temperature is scored as a temperature.** For `ask Warming since 1850? = 1.2 °C`, `12 °C` wins with 0.017, and the exact `1.2 K` scores 2.359. Nothing warns the host, who can only strike the round.
- **Closing the server's terminal loses the evening.** SIGHUP ends it at once, without the totals that Ctrl-C and SIGTERM send. Nothing is saved.
- **A guesser can keep the host from signing in.** After 30 wrong keys from one address, the right key is refused from it too, until the guesser pauses for 2 seconds.
- **Some keys start a server that nobody can host,** such as `x HTTP/1.1`, or one that ends in a no-break space.

### What I tried
All of it was on the built server, over sockets.
- Every symbol that takes prefixes, with each of them, and most such names: 2,532 rounds. Only `pT` and `PT` failed. Also some 75 odd values: huge powers, a float's limits, readings near absolute zero, look-alike letters and other ways to write a number.
- 15 random evenings of 500 steps, with corrections, strikes, ties, latecomers and rejoins. After each step, `rounds` and `scores` matched a model of my own.
- Odd names and questions, CR LF, binary junk, lines at and over the limit, a half-closed connection, and a stranger asking to see or change the game.
- 30 joins under one name at once, and 100 races of an answer, `rounds` and two hosts' reveals. A stop during a round, and a restart.
- Six kinds of flood from one player, which delayed the host by under 20 ms. After 100 rounds with 200 players, `rounds` took 1 ms.
