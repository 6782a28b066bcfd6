# Reviews

## 2027-01-07, at 5dbd827
Two small bugs. I found no leak, panic, wrong score or wrong total.

### Bugs, worst first
**1. The picotesla's symbol is refused as a pint.**
- Input: the host types `ask Magnetic field of a heartbeat? = 0.05 nT`. Ann answers `1 nT`, and then `50 pT`.
- Right answer: `50 pT` replaces her answer and scores 0.000, as `50 picotesla` does. `units` says that `T` "takes any SI prefix", and NOTES.md says that symbols are case-sensitive, so `pT` isn't `pt`.
- What it did: `Refused: "pT" has several meanings, so type us-pint or uk-pint.` Her `1 nT` stood, and scored 1.301. The host's `ask … = 50 pT` is refused in the same way, and so are `pT/s` and the petatesla, `PT`.

**2. A tied name with a stroke through a letter is out of alphabetical order in `rounds`.**
- Input: Łukasz, Zoe and Marta join. The host types `ask Rule? = 1 m`, all three answer `1 m`, and the host types `reveal` and `rounds`.
- Right answer: `Łukasz, Marta, Zoe`. The ticket asks for alphabetical order, and NOTES.md says "whatever their case or accents". Ł comes before M both in Polish and when it's read as L.
- What it did: `Marta, Zoe, Łukasz`. Likewise, Đorđe and Eva are given as `Eva, Đorđe`.

### For the owner to decide
NOTES.md or README.md names each of these, so I don't count them as bugs. I tried each, and each could hurt someone.
- **A host's paste can disconnect everyone.** With 200 players, 80 `correct` lines sent at once dropped the host and every player, though 60 didn't. When every answer filled its line, 3 were enough. The totals survived, but each player needs their code to come back.
- **A lost code is a lost seat.** The code is shown once. A player who closes their terminal can't get their name or total back, and the host can't help.
- **A difference of temperature is scored as a temperature.** For `ask Warming since 1850? = 1.2 °C`, `12 °C` wins with 0.017, and the exact `1.2 K` scores 2.359. Nothing warns the host, who can only strike the round.
- **Closing the server's terminal loses the evening.** SIGHUP ends it at once, without the totals that Ctrl-C and SIGTERM send. Nothing is saved.
- **A guesser can keep the host from signing in.** After 30 wrong keys from one address, the right key is refused from it too, until the guesser pauses for 2 seconds.
- **Some keys start a server that nobody can host,** such as `x HTTP/1.1`, or one that ends in a no-break space.

### What I tried
All of it was on the built server, over sockets.
- Every symbol that takes prefixes, with each of them, and most such names: 2,532 rounds. Only `pT` and `PT` failed. Also some 75 odd values: huge powers, a float's limits, readings near absolute zero, look-alike letters and other ways to write a number.
- 15 random evenings of 500 steps, with corrections, strikes, ties, latecomers and rejoins. After each step, `rounds` and `scores` matched a model of my own.
- Odd names and questions, CR LF, binary junk, lines at and over the limit, a half-closed connection, and a stranger asking to see or change the game.
- 30 joins under one name at once, and 100 races of an answer, `rounds` and two hosts' reveals. A stop during a round, and a restart.
- Six kinds of flood from one player, which delayed the host by under 20 ms. After 100 rounds with 200 players, `rounds` took 1 ms.

## 2027-01-07, at 35cf281
One small new bug. I found no leak, panic, wrong score or wrong total. The code hasn't changed since the review above, so its two bugs are still open.

### Bug
**3. A Turkish name in another case is taken for a different name.**
- Input: `İpek` joins, and answers a round that's then revealed. The host types `card ipek`. One new connection types `rejoin ipek` with her code, and another types `join ipek`.
- Right answer: her card, her seat, and `that name is taken`. `ipek` is `İpek` in lower case, and NOTES.md says "case doesn't make it a different name", with no exception.
- What it did: `Refused: that name isn't in the table.`, then `Refused: that name and code don't match.`, and then it seated a second player. Likewise, `Işık`, `IŞIK` and `ışık` are three players. `Straße` and `STRASSE` are one, as are `Οδυσσέας` and `ΟΔΥΣΣΈΑΣ`.

### For the owner to decide
These follow the rules as they're written, so I don't count them as bugs. I tried each.
- **One wild answer puts whoever missed that round out of the running.** The charge has no cap, and anyone can take a second name. Ann led Bo by 0.301 and missed round 2, in which `Bo2` joined and answered `1e30 m`. She was charged 26.053, and Bo led by over 25. Every later arrival pays that too, though README.md says "a latecomer can still win". The host can only strike the whole round.
- **A name can pass for another.** `Аnn` with a Cyrillic А answered `1 g`, and the results and totals showed two Anns. Players may also be called `struck`, `nobody` or `sealed`, and then only the score tells their line in `rounds` from the real thing.
- **One script can shut friends out, and the host can't remove it.** Joining and quitting used up all 200 names for the evening in 0.02 s. With 499 silent connections, a latecomer waited two minutes for any reply. A flood from 300 connections that never joined held each of the host's lines for 5 to 8 s.
- **A compass letter is read as a unit.** `ask Latitude of London? = 51.5° N` starts a round in degrees times newtons, so `51°` is refused. Likewise, `20 degrees (C)` is degrees times coulombs. The odd dimension is announced, so the host can cancel.

### What I tried
All of it was on the built server, over sockets.
- 3,997 random compound units, with nesting, powers, division and two-word names. Each was answered in base units at a known ratio, and every conversion and score matched 60-digit arithmetic. After those rounds, `rounds` sent 1.6 MB in 20 ms.
- Some 100 everyday spellings, conversions at the edge of rounding and between temperature scales, and 45 names and questions with joiners, marks and other scripts. A value pasted with a no-break space or a true minus sign is refused.
- Lines of up to 3 MB in pieces, with a command as their tail, and the server's own reports typed back in. None was obeyed.
- Wrong keys from 198 addresses, which didn't lock out another; 60 right keys in a row; and a right key sent behind a wrong one.
- Running out of file descriptors, 3,000 reset connections, and the server suspended for over two minutes with an answer waiting.
- The time limits on the real clock: a stalled reader went after 71 s and kept their answer, and a silent visitor went after 121 s.
- Ctrl-C, once and twice, with one player typing and another stalled. The others got the totals, and nothing from the round in play.
