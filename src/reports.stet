// The longer texts that the room sends. None ends with a line break.
import unicode
import ./catalog
import ./dimensions
import ./names
import ./past_rounds { Outcome, PastRound }
import ./quiz { Quiz }
import ./rounds { Round }
import ./scores
import ./standings { Standings }

pub const help = """
  Estimate each quantity in any units. Your score is how many orders of magnitude
  you miss by, so lower is better. Missing a round costs its worst score, or
  1.000 if that's more.
  Players:
    join NAME             take a seat for the evening
    rejoin NAME CODE      come back after being cut off
    150 t                 answer, or change your answer (or: answer 150 t)
  The host:
    host KEY              sign in
    ask QUESTION = VALUE  start a round, as in: ask Mass of a blue whale? = 150 t
    close                 stop taking answers
    reveal                close the round, and show and score it
    cancel                throw the round away unseen
    correct N = VALUE     replace the true value of revealed round N
    strike N, restore N   take round N out of the totals, or put it back
  Everyone:
    status, scores        show the question again, or the totals
    rounds                list the questions so far, with their numbers
    results N             show revealed round N again
    card NAME             show how a total adds up (for your own, just: card)
    units, help, quit
  """

const unit_notes = """
  * takes any SI prefix, as in km, µs, us or megawatts. + takes k, M and G.
  Combine units as in km/h, miles per hour, kg m^2, cm³, square feet or J/(kg K).
  °C and °F (or degC and degF) work by themselves, and are scored as kelvin.
  """

pub const unit_guide: Text = describe_units()

fn describe_units() -> Text {
  var text = ""
  for dimension, spellings in catalog.listing() {
    var line = "{dimension}:"
    for at, spelling in spellings {
      if at > 0 { line.add(",") }
      if line.char_count() + spelling.char_count() > 78 {
        text.add("{replace(edit line, "   ")}\n")
      }

      line.add(" {spelling}")
    }

    text.add("{line}\n")
  }

  text + unit_notes
}

const temperature_note = "°C and °F mean a temperature, scored in kelvin. Give a difference in K."

// The true value's units would hint at its size, so this only gives their dimension.
pub fn status(quiz: Quiz) -> Text {
  round = quiz.round else return "Waiting for the host to ask round {quiz.round_number()}."
  count = round.answer_count().with_noun("answer", "answers")
  progress = if not round.is_open {
    "Closed, with {count}."
  } else if round.answer_count() > 0 {
    "Any units will do. {count} so far."
  } else {
    "Any units will do."
  }

  heading = "Round {quiz.round_number()}: {round.question}"
  note = if round.dimension == dimensions.temperature { "\n{temperature_note}" } else { "" }
  "{heading}\nDimension: {round.dimension.describe()}. {progress}{note}"
}

pub fn strike(round_number: Int) -> Text { "Round {round_number} is struck, and doesn't count." }

pub fn restoration(round_number: Int) -> Text { "Round {round_number} counts again." }

pub fn results(round_number: Int, round: PastRound) -> Text {
  claim result.starts_with(scored_answers(round_number, round))
  claim if round.is_struck {
    result.ends_with(strike(round_number))
  } else {
    result == scored_answers(round_number, round)
  }

  scored = scored_answers(round_number, round)
  if round.is_struck { "{scored}\n{strike(round_number)}" } else { scored }
}

fn title(round_number: Int, round: PastRound) -> Text {
  "Round {round_number} {if round.is_corrected { "corrected" } else { "revealed" }}"
}

fn scored_answers(round_number: Int, round: PastRound) -> Text {
  claim result.starts_with(
    "{title(round_number, round)}: {round.question}\nThe true value is {round.truth.typed}.\n"
  )

  // Each answer has a row below the headings, with all of its cells in the right columns, and
  // the charge follows.
  claim round.answers.is_empty() or any indented_table(rows, _) returned drawn {
    result.ends_with("{drawn}\nA miss costs {scores.format(round.charge)}.")
      and rows.size == round.marks().size + 1
      and rows[0] == ["Player", "Converted", "Score", "Typed"]
      and every at, marked in round.marks() {
        rows[at + 1] == [marked.player, marked.converted, scores.format(marked.score), marked.typed]
      }
  }

  heading = "{title(round_number, round)}: {round.question}\nThe true value is {round.truth.typed}."
  if round.answers.is_empty() { return "{heading}\nNobody answered." }

  var rows: List<List<Text>> = [["Player", "Converted", "Score", "Typed"]]
  for marked in round.marks() {
    rows.push([marked.player, marked.converted, scores.format(marked.score), marked.typed])
  }

  drawn = indented_table(rows, [:left, :right, :right, :left])
  "{heading}\n{drawn}\nA miss costs {scores.format(round.charge)}."
}

pub fn totals(standings: Standings) -> Text {
  // Each ranked player has a row below the headings, with all of its cells in the right columns.
  claim standings.rows().is_empty() or any indented_table(rows, _) returned drawn {
    result.ends_with(drawn)
      and rows.size == standings.rows().size + 1
      and rows[0] == ["#", "Player", "Rounds", "Total"]
      and every at, row in standings.rows() {
        rows[at + 1]
          == ["{row.place}", row.player, "{row.tally.rounds}", scores.format(row.tally.total)]
      }
  }

  ranked = standings.rows()
  if ranked.is_empty() { return "Nobody has a score yet." }

  var rows: List<List<Text>> = [["#", "Player", "Rounds", "Total"]]
  for row in ranked {
    rows.push(["{row.place}", row.player, "{row.tally.rounds}", scores.format(row.tally.total)])
  }

  heading = "Totals (lowest first):"
  "{heading}\n{indented_table(rows, [:right, :left, :right, :right])}"
}

pub fn card(quiz: Quiz, player: Str) -> Text {
  // Each revealed round has a row below the headings, in order, and the player's total comes last.
  claim any indented_table(rows, _) returned drawn {
    result.ends_with(drawn)
      and rows.size == quiz.past.size + 2
      and rows[rows.size - 1] == ["Total", scores.format(quiz.standings.tally(player).total)]
      and every at, round in quiz.past {
        rows[at + 1] == ["{at + 1}", describe(round.outcome(player))]
      }
  }

  var rows: List<List<Text>> = [["Round", "Score"]]
  for at, round in quiz.past { rows.push(["{at + 1}", describe(round.outcome(player))]) }
  rows.push(["Total", scores.format(quiz.standings.tally(player).total)])
  "Card for {player}:\n{indented_table(rows, [:right, :right])}"
}

fn describe(outcome: Outcome) -> Text {
  match outcome {
    :scored(score) => scores.format(score)
    :missed(charge) => "missed {scores.format(charge)}"
    :struck => "struck"
  }
}

pub fn round_list(quiz: Quiz) -> Text {
  // Below the headings, each revealed round has a row under its own number, and then so does the
  // round in play. There are no other rows.
  claim (quiz.past.is_empty() and quiz.round is none)
    or any indented_table(rows, _) returned drawn {
      result.ends_with(drawn)
        and rows.size == 1 + quiz.past.size + (if quiz.round is none { 0 } else { 1 })
        and rows[0] == ["Round", "True value", "Answers", "Closest", "Score", "Question"]
        and (every at, round in quiz.past { rows[at + 1] == revealed_row(at + 1, round) })
        and if quiz.round is some(round) {
          rows[rows.size - 1] == sealed_row(quiz.past.size + 1, round)
        }
    }

  if quiz.past.is_empty() and quiz.round is none { return "No questions so far." }

  var rows: List<List<Text>> = [["Round", "True value", "Answers", "Closest", "Score", "Question"]]
  for at, round in quiz.past {
    invariant rows.size == at + 1
    invariant every done in 0..at { rows[done + 1] == revealed_row(done + 1, quiz.past[done]) }

    rows.push(revealed_row(at + 1, round))
  }

  if quiz.round is some(round) { rows.push(sealed_row(quiz.round_number(), round)) }
  "Questions so far:\n{indented_table(rows, [:right, :left, :right, :left, :right, :left])}"
}

fn revealed_row(number: Int, round: PastRound) -> List<Text> {
  claim result.size == 6 and result[0] == "{number}" and result[5] == round.question
  claim result[1] == round.truth.typed and result[2] == "{round.answers.size}"
  claim if round.is_struck { result[3] == "struck" and result[4] == "" }
  claim if not round.is_struck and round.answers.is_empty() {
    result[3] == "nobody" and result[4] == ""
  }

  claim if not round.is_struck and round.closest() is some(best) {
    result[3] == name_or_count(best.players) and result[4] == scores.format(best.score)
  }

  (closest, score): (Text, Text) = if round.is_struck {
    ("struck", "")
  } else if round.closest() is some(best) {
    (name_or_count(best.players), scores.format(best.score))
  } else {
    ("nobody", "")
  }

  ["{number}", round.truth.typed, "{round.answers.size}", closest, score, round.question]
}

// Who is closest would hint at the true value, so that waits for the reveal too.
fn sealed_row(number: Int, round: Round) -> List<Text> {
  claim result.size == 6 and result[0] == "{number}" and result[5] == round.question
  claim result[2] == "{round.answer_count()}"

  closest = if round.answer_count() == 0 { "nobody" } else { "sealed" }
  ["{number}", "sealed", "{round.answer_count()}", closest, "", round.question]
}

const max_named = 3

fn name_or_count(players: [Text]) -> Text {
  if players.size > max_named { return "{players.size} players" }
  players.sorted_by(player => names.alphabetical_key(player)).join(", ")
}

expect name_or_count(["Cy", "bo", "Ann"]) == "Ann, bo, Cy"
expect name_or_count(["Zoë", "Eve", "Émile"]) == "Émile, Eve, Zoë"
expect name_or_count(each(["Zoë", "zoe"], ["zoe", "Zoë"])) == "zoe, Zoë"
expect name_or_count(["Di", "Cy", "bo", "Ann"]) == "4 players"

fn indented_table(rows: [List<Text>], alignments: [unicode.Align]) -> Text {
  unicode.format_table(rows, alignments).lines().map(line => "  {line}").join("\n")
}
