// The evening's game: one round at a time, and the totals from those that have been revealed.
import ./quantities { Quantity }
import ./rounds { Results, Round }
import ./seals { Sealed }
import ./standings { Standings }

pub type Quiz {
  pub readonly round: Round? = none,
  pub readonly revealed_count: Size = 0,
  pub readonly standings: Standings = Standings.new(),
}
  // Only a reveal changes the totals, or the number of the round.
  claim every method except [reveal_round] { @has_same_totals(old self) }

pub spec fn Quiz.has_same_totals(self, other: Quiz) -> Bool {
  identical(@standings, other.standings) and @revealed_count == other.revealed_count
}

pub type OutOfTurn = no_round | round_in_play | already_closed

pub OutOfTurn is Shown {
  fn text(self) -> Text {
    match self {
      :no_round => "no question is in play"
      :round_in_play => "reveal or cancel this round first"
      :already_closed => "this round is already closed"
    }
  }
}

pub fn Quiz.new() -> Quiz {
  claim result.round is none and result.revealed_count == 0
  claim every player: Text { result.standings.tally(player) == standings.Tally {} }

  Quiz {}
}

// The number of the round that's in play, or else of the next one.
pub fn Quiz.round_number(self) -> Int { @revealed_count + 1 }

pub fn Quiz.ask(edit self, question: Str, take truth: Sealed) {
  // A new question never wipes out answers that are waiting for their reveal.
  claim succeeds == (old @round is none)
  claim if fails { identical(self, old self) }
  claim if succeeds {
    @round is some(round) and round.is_new(question, (old truth).open())
  }

  if @round is not none { fail OutOfTurn.round_in_play }
  @round = Round.new(question, truth)
}

pub spec fn Quiz.accepts(self, guess: Quantity) -> Bool {
  @round is some(round) and round.is_open and guess.dimension() == round.true_value().dimension()
}

pub spec fn Quiz.has_taken(self, before: Quiz, player: Str, guess: Quantity) -> Bool {
  @round is some(round) and before.round is some(was) and round.has_taken(was, player, guess)
}

// Returns true if it's the player's first answer in this round.
pub fn Quiz.answer(edit self, player: Str, take guess: Sealed) -> Bool {
  claim before Round.answer(_, name, _) { name == player }
  claim succeeds == (old self).accepts((old guess).open())
  claim if fails { identical(self, old self) }
  claim if succeeds { @has_taken(old self, player, (old guess).open()) }

  edit round = @round else fail OutOfTurn.no_round
  is_first = not round.has_answer_from(player)
  round.answer(player, guess)
  is_first
}

// Whether the round in `before` is now closed, with the same true value and answers.
pub spec fn Quiz.has_closed(self, before: Quiz) -> Bool {
  @round is some(round)
    and before.round is some(was)
    and not round.is_open
    and round.has_same_question(was)
    and round.has_same_answers(was)
}

pub fn Quiz.close(edit self) {
  claim succeeds == (old @round is some(round) and round.is_open)
  claim if succeeds { @has_closed(old self) } else { identical(self, old self) }

  edit round = @round else fail OutOfTurn.no_round
  if not round.is_open { fail OutOfTurn.already_closed }
  round.close()
}

// Throws the round away unseen, as when the host has mistyped the true value.
pub fn Quiz.cancel(edit self) {
  claim @round is none
  claim succeeds == (old @round is not none)

  if @round is none { fail OutOfTurn.no_round }
  @round = none
}

// Whether each player who had answered in `before` has gained one round and that answer's score,
// and everyone else nothing.
pub spec fn Quiz.has_scored(self, before: Quiz) -> Bool {
  before.round is some(round) and every player: Text {
    was = before.standings.tally(player)
    now = @standings.tally(player)
    now.rounds == was.rounds + (if round.has_answer_from(player) { 1 } else { 0 })
      and now.total == was.total + round.score_of(player)
  }
}

pub fn Quiz.reveal_round(edit self) -> Results {
  // The round is gone, so it can't be answered or counted again.
  claim @round is none
  claim succeeds == (old @round is not none)
  claim if succeeds {
    @revealed_count == old @revealed_count + 1
  } else {
    identical(self, old self)
  }

  claim if succeeds { old @round is some(round) and result.are_of(round) }

  // Each total grows by just what the results show for that player.
  claim if succeeds {
    every player: Text {
      standings.has_gained(
        (old @standings).tally(player),
        @standings.tally(player),
        player,
        result.answers,
      )
    }
  }

  // Nobody is charged twice, for a round that they skipped, or for someone else's answer.
  claim if succeeds { @has_scored(old self) }

  round = @round.take() else fail OutOfTurn.no_round
  results = round.unseal()
  @standings.add_round(results.answers)
  @revealed_count += 1
  results
}
