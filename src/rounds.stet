// One question and its answers. They and the true value stay sealed, and the only code that may
// open those seals is `Round.unseal`, which uses the round up.
import ./dimensions { Dimension }
import ./past_rounds { PastRound }
import ./quantities { Quantity }
import ./seals { Sealed }

pub type Round {
  pub readonly question: Text,
  pub readonly dimension: Dimension,
  pub readonly is_open: Bool = true,
  truth: Sealed,
  answers: Map<Text, Sealed> = Map(),  // By the player's name.
}
  // Every answer can be converted to the question's units.
  claim @truth.dimension == @dimension
  claim every _, answer in @answers { answer.dimension == @dimension }
  // Nothing changes the question or the true value.
  claim every method { @has_same_question(old self) }
  // Nothing reopens a closed round, or changes its answers.
  claim every method { old @is_open or identical(self, old self) }
  // Only an answer changes the answers.
  claim every method except [answer] { @has_same_answers(old self) }

// These let claims see through the seals. They're never built, so no code can call them.
pub spec fn Round.true_value(self) -> Quantity { @truth.open() }

pub spec fn Round.answer_from(self, player: Str) -> Quantity? { (try @answers.get(player)).open() }

pub spec fn Round.has_same_question(self, other: Round) -> Bool {
  @question == other.question and identical(@true_value(), other.true_value())
}

pub spec fn Round.has_same_answers(self, other: Round) -> Bool {
  identical(@answers, other.answers)
}

// Whether this is an open round that has just this question and true value, and no answers.
pub spec fn Round.is_new(self, question: Str, truth: Quantity) -> Bool {
  @question == question and identical(@true_value(), truth) and @is_open and @answer_count() == 0
}

// Whether this is `before` with `guess` as the player's answer, and nothing else changed.
pub spec fn Round.has_taken(self, before: Round, player: Str, guess: Quantity) -> Bool {
  @has_same_question(before)
    and @is_open == before.is_open
    and @answer_from(player) is some(kept)
    and identical(kept, guess)
    and every other: Text {
      other == player or identical(@answer_from(other), before.answer_from(other))
    }
}

pub type BadAnswer = closed | wrong_dimension(given: Dimension, wanted: Dimension)

pub BadAnswer is Shown {
  fn text(self) -> Text {
    match self {
      :closed => "this round is closed"
      :wrong_dimension(given, wanted) =>
        "your answer's dimension is {given.describe()}, but the question's is {wanted.describe()}"
    }
  }
}

pub fn Round.new(question: Str, take truth: Sealed) -> Round {
  claim result.is_new(question, (old truth).open())

  Round { question, dimension: truth.dimension, truth }
}

pub fn Round.has_answer_from(self, player: Str) -> Bool { @answers.has(player) }

pub fn Round.answer_count(self) -> Size { @answers.size }

pub fn Round.answer(edit self, player: Str, take guess: Sealed) {
  // Whether an answer is accepted doesn't depend on its size or the truth's.
  claim succeeds == (old @is_open and (old guess).open().dimension() == old @dimension)
  claim if fails { identical(self, old self) }
  claim if succeeds { @has_taken(old self, player, (old guess).open()) }

  // A refusal for the wrong dimension has both dimensions, the right way round.
  claim if fails :wrong_dimension(given, wanted) {
    given == (old guess).open().dimension() and wanted == @true_value().dimension()
  }

  claim fails :closed == not @is_open

  if not @is_open { fail BadAnswer.closed }
  if guess.dimension != @dimension { fail BadAnswer.wrong_dimension(guess.dimension, @dimension) }

  @answers[player] = guess
}

pub fn Round.close(edit self) {
  claim not @is_open

  @is_open = false
}

// Whether `past` has this round's question, its true value and just its answers.
pub spec fn Round.is_kept_as(self, past: PastRound) -> Bool {
  past.question == @question
    and identical(past.truth, @true_value())
    and every player: Text { identical(past.answers.get(player), @answer_from(player)) }
}

pub fn Round.unseal(take self) -> PastRound {
  claim (old self).is_kept_as(result)

  var answers = Map<Text, Quantity>()
  for player, answer in @answers { answers[player] = answer.open() }
  PastRound.new(@question, @truth.open(), answers)
}
