// One question and its answers. They and the true value stay sealed, and the only
// code that may open a seal is `Round.unseal`, which uses the round up.
import ./dimensions { Dimension }
import ./quantities { Quantity }
import ./scores { Score }
import ./seals { Sealed }

pub type Round {
  pub readonly question: Text,
  pub readonly dimension: Dimension,
  pub readonly is_open: Bool = true,
  truth: Sealed,
  answers: Map<Text, Sealed> = Map(),  // By the player's name.
}
  // Every answer can be converted to the question's units.
  claim @truth.dimension == @dimension
  claim every _, answer in @answers { answer.dimension == @dimension }
  // Nothing changes the question or the true value.
  claim every method { @has_same_question(old self) }
  // Nothing reopens a closed round, or changes its answers.
  claim every method { old @is_open or identical(self, old self) }
  // Only an answer changes the answers.
  claim every method except [answer] { @has_same_answers(old self) }

// These let claims see through the seals. They're never built, so no code can call them.
pub spec fn Round.true_value(self) -> Quantity { @truth.open() }

pub spec fn Round.answer_from(self, player: Str) -> Quantity? { (try @answers.get(player)).open() }

pub spec fn Round.score_of(self, player: Str) -> Int {
  answer = @answer_from(player) else return 0
  scores.score(answer.log_size, @true_value().log_size)
}

pub spec fn Round.has_same_question(self, other: Round) -> Bool {
  @question == other.question and identical(@true_value(), other.true_value())
}

pub spec fn Round.has_same_answers(self, other: Round) -> Bool {
  identical(@answers, other.answers)
}

// Whether this is an open round that has just this question and true value, and no answers.
pub spec fn Round.is_new(self, question: Str, truth: Quantity) -> Bool {
  @question == question and identical(@true_value(), truth) and @is_open and @answer_count() == 0
}

// Whether this is `before` with `guess` as the player's answer, and nothing else changed.
pub spec fn Round.has_taken(self, before: Round, player: Str, guess: Quantity) -> Bool {
  @has_same_question(before)
    and @is_open == before.is_open
    and @answer_from(player) is some(kept)
    and identical(kept, guess)
    and every other: Text {
      other == player or identical(@answer_from(other), before.answer_from(other))
    }
}

pub type BadAnswer = closed | wrong_dimension(given: Dimension, wanted: Dimension)

pub BadAnswer is Shown {
  fn text(self) -> Text {
    match self {
      :closed => "this round is closed"
      :wrong_dimension(given, wanted) =>
        "your answer's dimension is {given.describe()}, but the question's is {wanted.describe()}"
    }
  }
}

pub fn Round.new(question: Str, take truth: Sealed) -> Round {
  claim result.is_new(question, (old truth).open())

  Round { question, dimension: truth.dimension, truth }
}

pub fn Round.has_answer_from(self, player: Str) -> Bool { @answers.has(player) }

pub fn Round.answer_count(self) -> Size { @answers.size }

pub fn Round.answer(edit self, player: Str, take guess: Sealed) {
  // Whether an answer is accepted doesn't depend on its size or the truth's.
  claim succeeds == (old @is_open and (old guess).open().dimension() == old @dimension)
  claim if fails { identical(self, old self) }
  claim if succeeds { @has_taken(old self, player, (old guess).open()) }

  // A refusal for the wrong dimension has both dimensions, the right way round.
  claim if fails :wrong_dimension(given, wanted) {
    given == (old guess).open().dimension() and wanted == @true_value().dimension()
  }

  claim fails :closed == not @is_open

  if not @is_open { fail BadAnswer.closed }
  if guess.dimension != @dimension { fail BadAnswer.wrong_dimension(guess.dimension, @dimension) }

  @answers[player] = guess
}

pub fn Round.close(edit self) {
  claim not @is_open

  @is_open = false
}

// `converted` is the answer in the question's units.
pub data Marked { player: Text, typed: Text, converted: Text, score: Score }

// The best answer comes first.
pub data Results { question: Text, truth: Text, answers: List<Marked> }

// Whether this has the answer as it was typed, in the truth's units, and with its score.
spec fn Marked.shows(self, answer: Quantity, truth: Quantity) -> Bool {
  opaque
  answer.dimension() == truth.dimension()
    and @typed == answer.typed
    and @converted == answer.in_units_of(truth)
    and @score == scores.score(answer.log_size, truth.log_size)
}

// Whether these are the round's question and true value, and each of its answers once, under its
// player's name, best first.
pub spec fn Results.are_of(self, round: Round) -> Bool {
  @question == round.question
    and @truth == round.true_value().typed
    and @answers.size == round.answer_count()
    and (every player: Text {
      @answers.count(marked => marked.player == player)
        == if round.has_answer_from(player) { 1 } else { 0 }
    })
    and (every at in 1..@answers.size { @answers[at - 1].score <= @answers[at].score })
    and every marked in @answers {
      round.answer_from(marked.player) is some(answer) and marked.shows(answer, round.true_value())
    }
}

pub fn Round.unseal(take self) -> Results {
  claim result.are_of(old self)
  claim every player: Text {
    result.answers.sum(marked => if marked.player == player { marked.score } else { 0 })
      == (old self).score_of(player)
  } by {
    sum_of_equal_scores(result.answers, player, (old self).score_of(player))
  }

  truth = @truth.open()
  var answers = List<Marked>()
  for player, answer in @answers {
    invariant answers.size + _rest.size() == @answers.size
    invariant every name: Text {
      answers.count(marked => marked.player == name)
        == if @answers.has(name) and not _rest.has(name) { 1 } else { 0 }
    }

    // Each row so far shows its own player's answer.
    invariant every marked in answers {
      @answer_from(marked.player) is some(given) and marked.shows(given, truth)
    }

    answers.push(mark(player, answer.open(), truth))
  }

  answers.sort_by(marked => marked.score)
  Results { question: @question, truth: truth.typed, answers }
}

proof fn sum_of_equal_scores(answers: [Marked], player: Text, score: Int) {
  require every marked in answers {
    if marked.player == player { marked.score == score }
  }

  claim answers.sum(marked => if marked.player == player { marked.score } else { 0 })
    == score * answers.count(marked => marked.player == player)
}

fn mark(player: Str, answer: Quantity, truth: Quantity) -> Marked {
  proved require answer.dimension() == truth.dimension()
  claim result.player == player and result.shows(answer, truth)

  Marked {
    player,
    typed: answer.typed,
    converted: answer.in_units_of(truth),
    score: scores.score(answer.log_size, truth.log_size),
  }
}
