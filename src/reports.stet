// The longer texts that the room sends. None ends with a line break.
import unicode
import ./quiz { Quiz }
import ./rounds { Results }
import ./scores
import ./standings { Standings }

// The true value's units would hint at its size, so this only gives their dimension.
pub fn status(quiz: Quiz) -> Text {
  round = quiz.round else return "Waiting for the host to ask round {quiz.round_number()}."
  count = round.answer_count().with_noun("answer", "answers")
  progress = if not round.is_open {
    "Closed, with {count}."
  } else if round.answer_count() > 0 {
    "Any units will do. {count} so far."
  } else {
    "Any units will do."
  }

  "Round {quiz.round_number()}: {round.question}\nDimension: {round.dimension.describe()}. {progress}"
}

pub fn results(round_number: Int, results: Results) -> Text {
  heading = "Round {round_number} revealed: {results.question}\nThe true value is {results.truth}."
  if results.answers.is_empty() { return "{heading}\nNobody answered." }

  var rows: List<List<Text>> = [["Player", "Converted", "Score", "Typed"]]
  for marked in results.answers {
    rows.push([marked.player, marked.converted, scores.format(marked.score), marked.typed])
  }

  "{heading}\n{indented_table(rows, [:left, :right, :right, :left])}"
}

pub fn totals(standings: Standings) -> Text {
  ranked = standings.rows()
  if ranked.is_empty() { return "Nobody has a score yet." }

  var rows: List<List<Text>> = [["#", "Player", "Rounds", "Total"]]
  for row in ranked {
    rows.push(["{row.place}", row.player, "{row.tally.rounds}", scores.format(row.tally.total)])
  }

  heading = "Totals (most rounds first, then lowest total):"
  "{heading}\n{indented_table(rows, [:right, :left, :right, :right])}"
}

fn indented_table(rows: [List<Text>], alignments: [unicode.Align]) -> Text {
  unicode.format_table(rows, alignments).lines().map(line => "  {line}").join("\n")
}
