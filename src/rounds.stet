// One question and its answers. They and the true value are sealed as they come in, and the only
// code that may open a seal is `Round.unseal`, which uses the round up.
import ./dimensions { Dimension }
import ./quantities { Quantity }
import ./scores { Score }
import ./seals { Concealed, conceal, opened }

pub type Round {
  pub readonly question: Text,
  pub readonly dimension: Dimension,
  pub readonly is_open: Bool = true,
  truth: Concealed<Quantity>,
  answers: Map<Text, Concealed<Quantity>> = Map(),  // By the player's name.
}
  // Every answer can be converted to the question's units.
  claim opened(@truth).dimension() == @dimension
  claim every _, answer in @answers { opened(answer).dimension() == @dimension }

pub type BadAnswer = closed | wrong_dimension(given: Dimension, wanted: Dimension)

pub BadAnswer is Shown {
  fn text(self) -> Text {
    match self {
      :closed => "this round is closed"
      :wrong_dimension(given, wanted) =>
        "your answer's dimension is {given.describe()}, but the question's is {wanted.describe()}"
    }
  }
}

pub fn Round.new(question: Str, take truth: Quantity) -> Round {
  Round { question, dimension: truth.dimension(), truth: conceal(truth) }
}

pub fn Round.has_answer_from(self, player: Str) -> Bool { @answers.has(player) }

pub fn Round.answer_count(self) -> Size { @answers.size }

pub fn Round.answer(edit self, player: Str, take guess: Quantity) {
  // Whether an answer is accepted doesn't depend on its size or the truth's.
  claim succeeds == (old @is_open and (old guess).dimension() == old @dimension)
  claim if fails { identical(self, old self) }

  // It replaces this player's answer, and changes nothing else.
  claim if succeeds {
    @answers.get(player) is some(kept) and identical(opened(kept), old guess)
  }

  claim every other: Text {
    other == player or identical(@answers.get(other), (old @answers).get(other))
  }

  claim identical(@truth, old @truth) and @is_open == old @is_open

  if not @is_open { fail BadAnswer.closed }
  if guess.dimension() != @dimension {
    fail BadAnswer.wrong_dimension(guess.dimension(), @dimension)
  }

  @answers[player] = conceal(guess)
}

pub fn Round.close(edit self) {
  claim not @is_open and identical(@answers, old @answers)

  @is_open = false
}

// `converted` is the answer in the question's units.
pub data Marked { player: Text, typed: Text, converted: Text, score: Score }

// The best answer comes first.
pub data Results { question: Text, truth: Text, answers: List<Marked> }

pub fn Round.unseal(take self) -> Results {
  // Every answer is in the results, under its player's name, with its score against the truth.
  claim result.answers.size == (old @answers).size
  claim every player, answer in old @answers {
    any marked in result.answers {
      marked.player == player
        and marked.score == scores.score(opened(answer).log_size, opened(old @truth).log_size)
    }
  }

  truth = opened(@truth)
  var answers = @answers.map((player, answer) => mark(player, opened(answer), truth))
  answers.sort_by(marked => marked.score)
  Results { question: @question, truth: truth.typed, answers }
}

fn mark(player: Str, answer: Quantity, truth: Quantity) -> Marked {
  proved require answer.dimension() == truth.dimension()

  Marked {
    player,
    typed: answer.typed,
    converted: answer.in_units_of(truth),
    score: scores.score(answer.log_size, truth.log_size),
  }
}
