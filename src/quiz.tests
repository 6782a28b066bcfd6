import ./reports
import ./standings { Tally }

// In the model, every value is a power of ten, so a score is a difference of whole numbers.
type Exponent = Int where -4 <= it <= 4
type Player = ann | bo | cy

table Measure | symbol: Str | kind: Str | exponent: Int {
  gram        | "g"         | "mass"    | -3
  tonne       | "t"         | "mass"    | 3
  kilogram    | "kg"        | "mass"    | 0
  metre       | "m"         | "length"  | 0
}

data Value { exponent: Exponent, measure: Measure }

fn Value.typed(self) -> Text { "1e{@exponent} {@measure.symbol}" }

fn Value.quantity(self) -> Sealed { Sealed.parse(@typed()) }

fn Value.order(self) -> Int { @exponent + @measure.exponent }

type Number = Int where 0 <= it <= 4

type Step =
  | ask(Value)
  | answer(Player, Value)
  | close
  | cancel
  | show
  | correct(Number, Value)
  | strike(Number)
  | restore(Number)

data Played { truth: Value, answers: Map<Player, Value>, is_struck: Bool = false }

data Model {
  truth: Value? = none,
  is_closed: Bool = false,
  answers: Map<Player, Value> = Map(),
  revealed: List<Played> = [],
}

// Both versions return whether the step was allowed.
fn Model.take_step(edit self, step: Step) -> Bool {
  match step {
    :ask(value) => {
      if @truth is not none { return false }
      self = Model { truth: value, revealed: @revealed }
    }
    :answer(player, value) => {
      truth = @truth else return false
      if @is_closed or value.measure.kind != truth.measure.kind { return false }
      @answers[player] = value
    }
    :close => return @truth is not none and not replace(edit @is_closed, true)
    :cancel => return @truth.take() is not none
    :show => {
      truth = @truth.take() else return false
      @revealed.push(Played { truth, answers: @answers })
    }
    :correct(number, value) => {
      edit round = @revealed.get(number - 1) else return false
      if round.is_struck or value.measure.kind != round.truth.measure.kind { return false }
      round.truth = value
    }
    :strike(number) => {
      edit round = @revealed.get(number - 1) else return false
      return not replace(edit round.is_struck, true)
    }
    :restore(number) => {
      edit round = @revealed.get(number - 1) else return false
      return replace(edit round.is_struck, false)
    }
  }

  true
}

fn Played.score(self, answer: Value) -> Int { (answer.order() - @truth.order()).abs() }

fn Model.tally(self, player: Player) -> Tally {
  var rounds = 0, total = 0
  for round in @revealed.filter(round => not round.is_struck) {
    if round.answers.get(player) is some(answer) {
      rounds += 1
      total += round.score(answer)
    } else if round.answers.map((_, answer) => round.score(answer)).max() is some(worst) {
      total += max(worst, 1)
    }
  }

  Tally { rounds, total: total * 1_000_000 }
}

fn Played.closest(self) -> Text {
  if @is_struck { return "struck" }
  best = @answers.map((_, answer) => @score(answer)).min() else return "nobody"
  tied =
    Player.all.filter(player => @answers.get(player) is some(answer) and @score(answer) == best)
  "{tied.map(player => player.name).join(", ")} {best}.000"
}

// The words of the list that `rounds` shows, with one space between them.
fn Model.round_list(self) -> Text {
  var lines = List<Text>()
  for at, round in @revealed {
    lines.push("{at + 1} {round.truth.typed()} {round.answers.size} {round.closest()} How much?")
  }

  if @truth is not none {
    closest = if @answers.is_empty() { "nobody" } else { "sealed" }
    lines.push("{lines.size + 1} sealed {@answers.size} {closest} How much?")
  }

  if lines.is_empty() { return "No questions so far." }
  "Questions so far: Round True value Answers Closest Score Question {lines.join(" ")}"
}

fn Quiz.take_step(edit self, step: Step) -> Bool {
  {
    match step {
      :ask(value) => @ask("How much?", value.quantity())
      :answer(player, value) => _ = @answer(player.name, value.quantity())
      :close => @close()
      :cancel => @cancel()
      :show => @reveal_round()
      :correct(number, value) => @correct(number, value.quantity())
      :strike(number) => @strike(number)
      :restore(number) => @restore(number)
    }
  } catch _ {
    return false
  }

  true
}

// Each round has a question and a reveal, with any steps at all between them.
test "an evening agrees with a plain model" (evening: List<(Value, List<Step>)>) {
  var quiz = Quiz.new(), model = Model {}
  for (truth, steps) in evening {
    for step in [Step.ask(truth)].list() + steps + [Step.show] {
      expect quiz.take_step(step) == model.take_step(step)
      for player in Player.all {
        expect quiz.standings.tally(player.name) == model.tally(player)
      }

      expect reports.round_list(quiz).words().list().join(" ") == model.round_list()
    }
  }
}
