// The evening's game: one round at a time, those that have been revealed, and their totals.
import ./past_rounds { PastRound }
import ./quantities { Quantity }
import ./rounds { Round }
import ./seals { Sealed }
import ./standings { Standings }

pub type Quiz {
  pub readonly round: Round? = none,
  pub readonly past: List<PastRound> = [],  // Round 1 comes first.
  pub readonly standings: Standings = Standings.new(),
}
  // Each total is just what the revealed rounds add up to.
  claim every player: Text { standings.is_sum_of(@standings.tally(player), player, @past) }
  // No answer in a revealed round is ever added, changed or removed, and no round is renumbered.
  claim every method {
    @past.size >= old @past.size and every at, was in old @past { @past[at].has_same_answers(was) }
  }
  // Only these change the totals, or a revealed round.
  claim every method except [reveal_round, correct, strike, restore] { @has_same_totals(old self) }

pub spec fn Quiz.has_same_totals(self, other: Quiz) -> Bool {
  identical(@standings, other.standings) and identical(@past, other.past)
}

pub type OutOfTurn = no_round | round_in_play | already_closed | not_revealed

pub OutOfTurn is Shown {
  fn text(self) -> Text {
    match self {
      :no_round => "no question is in play"
      :round_in_play => "reveal or cancel this round first"
      :already_closed => "this round is already closed"
      :not_revealed => "no revealed round has that number"
    }
  }
}

pub fn Quiz.new() -> Quiz {
  claim result.round is none and result.past.is_empty()
  claim every player: Text { result.standings.tally(player) == standings.Tally {} }

  Quiz {}
}

// The number of the round that's in play, or else of the next one.
pub fn Quiz.round_number(self) -> Int { @past.size + 1 }

pub fn Quiz.ask(edit self, question: Str, take truth: Sealed) {
  // A new question never wipes out answers that are waiting for their reveal.
  claim succeeds == (old @round is none)
  claim if fails { identical(self, old self) }
  claim if succeeds {
    @round is some(round) and round.is_new(question, (old truth).open())
  }

  if @round is not none { fail OutOfTurn.round_in_play }
  @round = Round.new(question, truth)
}

pub spec fn Quiz.accepts(self, guess: Quantity) -> Bool {
  @round is some(round) and round.is_open and guess.dimension() == round.true_value().dimension()
}

pub spec fn Quiz.has_taken(self, before: Quiz, player: Str, guess: Quantity) -> Bool {
  @round is some(round) and before.round is some(was) and round.has_taken(was, player, guess)
}

// Returns true if it's the player's first answer in this round.
pub fn Quiz.answer(edit self, player: Str, take guess: Sealed) -> Bool {
  claim before Round.answer(_, name, _) { name == player }
  claim succeeds == (old self).accepts((old guess).open())
  claim if fails { identical(self, old self) }
  claim if succeeds { @has_taken(old self, player, (old guess).open()) }

  edit round = @round else fail OutOfTurn.no_round
  is_first = not round.has_answer_from(player)
  round.answer(player, guess)
  is_first
}

// Whether the round in `before` is now closed, with the same true value and answers.
pub spec fn Quiz.has_closed(self, before: Quiz) -> Bool {
  @round is some(round)
    and before.round is some(was)
    and not round.is_open
    and round.has_same_question(was)
    and round.has_same_answers(was)
}

pub fn Quiz.close(edit self) {
  claim succeeds == (old @round is some(round) and round.is_open)
  claim if succeeds { @has_closed(old self) } else { identical(self, old self) }

  edit round = @round else fail OutOfTurn.no_round
  if not round.is_open { fail OutOfTurn.already_closed }
  round.close()
}

// Throws the round away unseen, as when the host has mistyped the true value.
pub fn Quiz.cancel(edit self) {
  claim @round is none
  claim succeeds == (old @round is not none)

  if @round is none { fail OutOfTurn.no_round }
  @round = none
}

// Whether the round that was in play in `before` now follows the same earlier rounds.
pub spec fn Quiz.has_revealed(self, before: Quiz) -> Bool {
  before.round is some(round)
    and @past.last() is some(latest)
    and round.is_kept_as(latest)
    and not latest.is_corrected
    and not latest.is_struck
    and identical(@past, before.past + [latest])
}

pub fn Quiz.reveal_round(edit self) {
  // The round is out of play, so it can't be answered or counted again.
  claim @round is none
  claim succeeds == (old @round is not none)
  claim if succeeds { @has_revealed(old self) } else { identical(self, old self) }

  round = @round.take() else fail OutOfTurn.no_round
  revealed = round.unseal()
  @standings.add_round(revealed)
  @past.push(revealed)
}

pub fn Quiz.past_round(self, number: Int) -> read PastRound {
  claim succeeds == @has_past_round(number)
  claim if succeeds { identical(result, @past[number - 1]) }

  @past[@position_of(number)]
}

pub spec fn Quiz.has_past_round(self, number: Int) -> Bool { 1 <= number <= @past.size }

fn Quiz.position_of(self, number: Int) -> Size {
  if not (1 <= number <= @past.size) { fail OutOfTurn.not_revealed }
  number - 1
}

// Whether the round in play, and each revealed round but this one, are as they were in `before`.
spec fn Quiz.has_amended_only(self, before: Quiz, number: Int) -> Bool {
  before.has_past_round(number)
    and identical(@round, before.round)
    and @past.size == before.past.size
    and every at, was in before.past { at == number - 1 or identical(@past[at], was) }
}

pub spec fn Quiz.can_correct(self, number: Int, truth: Quantity) -> Bool {
  @has_past_round(number) and @past[number - 1].accepts(truth)
}

pub spec fn Quiz.has_corrected(self, before: Quiz, number: Int, truth: Quantity) -> Bool {
  @has_amended_only(before, number)
    and @past[number - 1].is_correction_of(before.past[number - 1], truth)
}

pub fn Quiz.correct(edit self, number: Int, truth: Sealed) {
  claim succeeds == (old self).can_correct(number, truth.open())
  claim if succeeds {
    @has_corrected(old self, number, truth.open())
  } else {
    identical(self, old self)
  }

  @past[@position_of(number)].correct(truth)
  @standings = Standings.of(@past)
}

pub spec fn Quiz.counts(self, number: Int) -> Bool {
  @has_past_round(number) and not @past[number - 1].is_struck
}

pub spec fn Quiz.is_struck(self, number: Int) -> Bool {
  @has_past_round(number) and @past[number - 1].is_struck
}

// Whether the only change is that this round has been struck, or restored.
pub spec fn Quiz.has_toggled(self, before: Quiz, number: Int) -> Bool {
  @has_amended_only(before, number)
    and @is_struck(number) != before.is_struck(number)
    and @past[number - 1].has_same_results(before.past[number - 1])
}

pub fn Quiz.strike(edit self, number: Int) {
  claim succeeds == (old self).counts(number)
  claim if succeeds { @has_toggled(old self, number) } else { identical(self, old self) }

  @past[@position_of(number)].strike()
  @standings = Standings.of(@past)
}

pub fn Quiz.restore(edit self, number: Int) {
  claim succeeds == (old self).is_struck(number)
  claim if succeeds { @has_toggled(old self, number) } else { identical(self, old self) }

  @past[@position_of(number)].restore()
  @standings = Standings.of(@past)
}
