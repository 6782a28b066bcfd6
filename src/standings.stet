// The running totals for the evening.
import ./names
import ./past_rounds { Outcome, PastRound }
import ./scores { Score }

pub data Tally { rounds: Size = 0, total: Score = 0 }

pub type Standings {
  tallies: Map<Text, Tally> = Map(),
  all_charges: Score = 0,  // The total of someone who has missed every round.
}
  claim every _, tally in @tallies { tally.rounds >= 1 }

pub fn Standings.new() -> Standings { Standings {} }

pub fn Standings.of(rounds: [PastRound]) -> Standings {
  claim every player: Text { is_sum_of(result.tally(player), player, rounds) }

  var standings = Standings.new()
  for round in rounds { standings.add_round(round) }
  standings
}

pub fn Standings.tally(self, player: Str) -> Tally {
  @tallies.get(player) else Tally { total: @all_charges }
}

pub fn Standings.has_row_for(self, player: Str) -> Bool {
  claim result == (@tally(player).rounds >= 1)

  @tallies.has(player)
}

pub fn Standings.add_round(edit self, round: PastRound) {
  // Each player gains their own score or else the charge, even one who has yet to join.
  claim every player: Text {
    has_gained(old @tally(player), @tally(player), player, round)
  }

  // Missing a struck round costs nothing, and nor does anything else in it.
  :missed(charge) = round.outcome_of(none) else return

  spec start = self
  for player, edit tally in @tallies {
    invariant @all_charges == start.all_charges
    invariant every name: Text {
      @tallies.has(name) == start.tallies.has(name)
        and if @tallies.has(name) and not _rest.has(name) {
          has_gained(start.tally(name), @tally(name), name, round)
        } else {
          @tally(name) == start.tally(name)
        }
    }

    tally = tally.after(round.outcome(player))
  }

  // A player's first answer gets them a row, with their charges for the rounds before it.
  for player, _ in round.answers {
    invariant @all_charges == start.all_charges
    invariant every name: Text {
      if start.tallies.has(name) or (round.answers.has(name) and not _rest.has(name)) {
        @tallies.has(name) and has_gained(start.tally(name), @tally(name), name, round)
      } else {
        not @tallies.has(name)
      }
    }

    if not @tallies.has(player) {
      @tallies[player] = @tally(player).after(round.outcome(player))
    }
  }

  @all_charges = add(@all_charges, charge)
}

fn Tally.after(self, outcome: Outcome) -> Tally {
  match outcome {
    :scored(score) => Tally {
      rounds: Size.of(@rounds + 1) else too_many_rounds(),
      total: add(@total, score),
    }
    :missed(charge) => Tally { ..self, total: add(@total, charge) }
    :struck => self
  }
}

fn add(total: Score, cost: Score) -> Score { total.checked_add(cost) else too_many_rounds() }

fn too_many_rounds() -> never {
  panic("even the worst scores take billions of rounds to overflow")
}

spec fn has_gained(before: Tally, after: Tally, player: Str, round: PastRound) -> Bool {
  after.rounds == before.rounds + (if round.counts_for(player) { 1 } else { 0 })
    and after.total == before.total + round.cost_to(player)
}

pub spec fn is_sum_of(tally: Tally, player: Str, rounds: [PastRound]) -> Bool {
  tally.rounds == rounds.count(round => round.counts_for(player))
    and tally.total == rounds.sum(round => round.cost_to(player))
}

pub data Row { place: Int, player: Text, tally: Tally }

// Lower is better. Totals that look the same in the table count as a tie.
fn Tally.rank(self) -> Int { scores.thousandths(@total) }

spec fn Tally.beats(self, other: Tally) -> Bool {
  scores.thousandths(@total) < scores.thousandths(other.total)
}

// Everyone who has answered a round that counts, leader first. Those who tie share a place.
pub fn Standings.rows(self) -> List<Row> {
  claim result.size == @tallies.size
  claim every player: Text {
    (any row in result { row.player == player }) == (@tally(player).rounds >= 1)
  }

  claim every row in result { row.tally == @tally(row.player) }

  // Nobody is placed level with or ahead of someone who did better.
  claim every row in result {
    every other in result { (row.place < other.place) == row.tally.beats(other.tally) }
  }

  claim every at in 1..result.size { result[at - 1].place <= result[at].place }

  var rows = @tallies.map((player, tally) => Row {
    place: 1 + @tallies.count((_, other) => other.rank() < tally.rank()),
    player,
    tally,
  })

  rows.sort_by(row => (row.place, names.totals_key(row.player)))
  rows
}
