// A round that has been revealed. It's kept for the evening, and its values are no longer secret.
import ./dimensions { Dimension }
import ./quantities { Quantity }
import ./scores { Score }
import ./seals { Sealed }

pub type PastRound {
  pub readonly question: Text,
  pub readonly truth: Quantity,
  pub readonly answers: Map<Text, Quantity>,  // By the player's name.
  pub readonly charge: Score,                 // What it costs to have no answer.
  pub readonly is_corrected: Bool = false,
  pub readonly is_struck: Bool = false,
}
  // Every answer can be converted to the true value's units.
  claim every _, answer in @answers { answer.dimension() == @truth.dimension() }
  claim is_charge_for(@charge, @answers, @truth)
  // Nothing adds, changes or removes an answer, or changes the question.
  claim every method { @has_same_answers(old self) }

pub spec fn PastRound.has_same_answers(self, other: PastRound) -> Bool {
  @question == other.question and identical(@answers, other.answers)
}

pub spec fn PastRound.has_same_results(self, other: PastRound) -> Bool {
  @has_same_answers(other)
    and identical(@truth, other.truth)
    and @charge == other.charge
    and @is_corrected == other.is_corrected
}

// Whether this is one of the rounds that the table credits to a player.
pub spec fn PastRound.counts_for(self, player: Str) -> Bool {
  not @is_struck and @answers.has(player)
}

// What this round adds to a player's total.
pub spec fn PastRound.cost_to(self, player: Str) -> Int {
  if @is_struck { return 0 }
  answer = @answers.get(player) else return @charge
  scores.score(answer.log_size, @truth.log_size)
}

// Nobody gains by sitting a round out.
pub proof fn missing_never_pays(round: PastRound, absent: Text, other: Text) {
  require not round.answers.has(absent)
  claim round.cost_to(absent) >= round.cost_to(other)
}

// It makes no difference whether a true value came with the question or with a correction.
pub proof fn corrections_leave_no_trace(one: PastRound, other: PastRound, player: Text) {
  require one.has_same_answers(other) and identical(one.truth, other.truth)
  require one.is_struck == other.is_struck
  claim one.cost_to(player) == other.cost_to(player)
}

pub fn PastRound.new(
  take question: Text,
  take truth: Quantity,
  take answers: Map<Text, Quantity>,
) -> PastRound {
  proved require every _, answer in answers { answer.dimension() == truth.dimension() }

  charge = charge_for(answers, truth)
  PastRound { question, truth, answers, charge }
}

// The spec functions in this file spell this out for themselves, so that they check it.
fn score_of(answer: Quantity, truth: Quantity) -> Score {
  scores.score(answer.log_size, truth.log_size)
}

// Whether this is the worst score, or 1.000 if that's more. With no answers, it's nothing.
spec fn is_charge_for(charge: Int, answers: Map<Text, Quantity>, truth: Quantity) -> Bool {
  if answers.is_empty() { return charge == 0 }

  charge >= 1_000_000
    and (every _, answer in answers { scores.score(answer.log_size, truth.log_size) <= charge })
    and (charge == 1_000_000
      or any _, answer in answers { scores.score(answer.log_size, truth.log_size) == charge })
}

fn charge_for(answers: Map<Text, Quantity>, truth: Quantity) -> Score {
  claim is_charge_for(result, answers, truth)

  if answers.is_empty() { return 0 }

  var worst: Score = scores.per_order
  for _, answer in answers { worst = max(worst, score_of(answer, truth)) }
  worst
}

pub type BadAmendment = struck | not_struck | wrong_dimension(given: Dimension, wanted: Dimension)

pub BadAmendment is Shown {
  fn text(self) -> Text {
    match self {
      :struck => "that round is struck; to bring it back, type: restore N"
      :not_struck => "that round isn't struck"
      :wrong_dimension(given, wanted) =>
        "the new value's dimension is {given.describe()}, but the question's is {wanted.describe()}"
    }
  }
}

pub spec fn PastRound.accepts(self, truth: Quantity) -> Bool {
  not @is_struck and truth.dimension() == @truth.dimension()
}

// Whether this is `before` with a new true value, and still counts.
pub spec fn PastRound.is_correction_of(self, before: PastRound, truth: Quantity) -> Bool {
  @has_same_answers(before) and identical(@truth, truth) and @is_corrected and not @is_struck
}

pub fn PastRound.correct(edit self, truth: Sealed) {
  claim succeeds == (old self).accepts(truth.open())
  claim if succeeds { @is_correction_of(old self, truth.open()) } else { identical(self, old self) }

  // A value that's refused may have been meant for the round in play, so it stays sealed.
  claim if fails { Sealed.open never called }

  // A refusal for the wrong dimension has both dimensions, the right way round.
  claim if fails :wrong_dimension(given, wanted) {
    given == truth.open().dimension() and wanted == @truth.dimension()
  }

  if @is_struck { fail BadAmendment.struck }
  if truth.dimension != @truth.dimension() {
    fail BadAmendment.wrong_dimension(truth.dimension, @truth.dimension())
  }

  @truth = truth.open()
  @charge = charge_for(@answers, @truth)
  @is_corrected = true
}

pub fn PastRound.strike(edit self) {
  claim succeeds == not old @is_struck
  claim @is_struck and @has_same_results(old self)

  if @is_struck { fail BadAmendment.struck }
  @is_struck = true
}

pub fn PastRound.restore(edit self) {
  claim succeeds == old @is_struck
  claim not @is_struck and @has_same_results(old self)

  if not @is_struck { fail BadAmendment.not_struck }
  @is_struck = false
}

// What a round costs a player. Both the cards and the totals are made from these.
pub type Outcome = scored(Score) | missed(charge: Score) | struck

pub fn PastRound.outcome(self, player: Str) -> Outcome {
  // A card shows just what the claims on the totals add up.
  claim match result {
    :scored(score) => @counts_for(player) and score == @cost_to(player)
    :missed(charge) => not @is_struck and not @answers.has(player) and charge == @cost_to(player)
    :struck => @is_struck
  }

  @outcome_of(@answers.get(player))
}

// With no answer, this is also the outcome for someone who has yet to join.
pub fn PastRound.outcome_of(self, answer: read Quantity?) -> Outcome {
  if @is_struck { return :struck }
  given = answer else return :missed(@charge)
  :scored(score_of(given, @truth))
}

// `converted` is the answer in the true value's units.
pub data Marked { player: Text, typed: Text, converted: Text, score: Score }

// Whether this has the answer as it was typed, in the truth's units, and with its score.
spec fn Marked.shows(self, answer: Quantity, truth: Quantity) -> Bool {
  opaque
  answer.dimension() == truth.dimension()
    and @typed == answer.typed
    and @converted == answer.in_units_of(truth)
    and @score == scores.score(answer.log_size, truth.log_size)
}

pub fn PastRound.marks(self) -> List<Marked> {
  // Each answer is there once, under its player's name, and the best comes first.
  claim result.size == @answers.size
  claim every player: Text {
    result.count(marked => marked.player == player) == if @answers.has(player) { 1 } else { 0 }
  }

  claim every at in 1..result.size { result[at - 1].score <= result[at].score }
  claim every marked in result {
    @answers.get(marked.player) is some(answer) and marked.shows(answer, @truth)
  }

  var marks = List<Marked>()
  for player, answer in @answers {
    // Each row so far shows its own player's answer.
    invariant every marked in marks {
      @answers.get(marked.player) is some(given) and marked.shows(given, @truth)
    }

    marks.push(mark(player, answer, @truth))
  }

  marks.sort_by(marked => marked.score)
  marks
}

fn mark(player: Str, answer: Quantity, truth: Quantity) -> Marked {
  proved require answer.dimension() == truth.dimension()
  claim result.player == player and result.shows(answer, truth)

  Marked {
    player,
    typed: answer.typed,
    converted: answer.in_units_of(truth),
    score: score_of(answer, truth),
  }
}

// The players with the best score, in no particular order.
pub data Closest { players: List<Text>, score: Score }

// A player's score in thousandths, as it's shown, if they answered.
spec fn PastRound.shown_score(self, player: Str) -> Int? {
  answer = try @answers.get(player)
  scores.thousandths(scores.score(answer.log_size, @truth.log_size))
}

// Scores that show the same are a tie.
pub fn PastRound.closest(self) -> Closest? {
  claim (result is none) == @answers.is_empty()

  // Everyone whose score shows as the one that's given is there once, and nobody else is.
  claim if result is some(closest) {
    not closest.players.is_empty() and every player: Text {
      closest.players.count(named => named == player)
        == if @shown_score(player) == scores.thousandths(closest.score) { 1 } else { 0 }
    }
  }

  // Nobody is given as closest when another player's score shows lower.
  claim if result is some(closest) {
    every named in closest.players {
      every other: Text {
        @shown_score(named) is some(theirs)
          and if @shown_score(other) is some(shown) { theirs <= shown }
      }
    }
  }

  best = try @answers.map((_, answer) => score_of(answer, @truth)).min()

  var players = List<Text>()
  for player, answer in @answers {
    invariant every name: Text {
      players.count(named => named == name)
        == if not _rest.has(name) and @shown_score(name) == scores.thousandths(best) {
          1
        } else {
          0
        }
    }

    score = score_of(answer, @truth)
    if scores.thousandths(score) == scores.thousandths(best) { players.push(player) }
  }

  Closest { players, score: best }
}
