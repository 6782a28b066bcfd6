import ./standings { Tally }

// In the model, every value is a power of ten, so a score is a difference of whole numbers.
type Exponent = Int where -4 <= it <= 4
type Player = ann | bo | cy

table Measure | symbol: Str | kind: Str | exponent: Int {
  gram        | "g"         | "mass"    | -3
  tonne       | "t"         | "mass"    | 3
  kilogram    | "kg"        | "mass"    | 0
  metre       | "m"         | "length"  | 0
}

data Value { exponent: Exponent, measure: Measure }

fn Value.quantity(self) -> Sealed { Sealed.parse("1e{@exponent} {@measure.symbol}") }

fn Value.order(self) -> Int { @exponent + @measure.exponent }

type Step = ask(Value) | answer(Player, Value) | close | cancel | show

data Model {
  truth: Value? = none,
  is_closed: Bool = false,
  answers: Map<Player, Value> = Map(),
  revealed: List<Map<Player, Int>> = [],  // The scores in each round.
}

// Both versions return whether the step was allowed.
fn Model.take_step(edit self, step: Step) -> Bool {
  truth = @truth else {
    :ask(value) = step else return false
    self = Model { truth: value, revealed: @revealed }
    return true
  }

  match step {
    :ask(_) => return false
    :answer(player, value) => {
      if @is_closed or value.measure.kind != truth.measure.kind { return false }
      @answers[player] = value
    }
    :close => return not replace(edit @is_closed, true)
    :cancel => @truth = none
    :show => {
      var scores = Map<Player, Int>()
      for player, value in @answers { scores[player] = (value.order() - truth.order()).abs() }
      @revealed.push(scores)
      @truth = none
    }
  }

  true
}

fn Model.tally(self, player: Player) -> Tally {
  var rounds = 0, total = 0
  for scores in @revealed {
    if scores.get(player) is some(score) {
      rounds += 1
      total += score
    } else if scores.values().max() is some(worst) {
      total += max(worst, 1)
    }
  }

  Tally { rounds, total: total * 1_000_000 }
}

fn Quiz.take_step(edit self, step: Step) -> Bool {
  {
    match step {
      :ask(value) => @ask("How much?", value.quantity())
      :answer(player, value) => _ = @answer(player.name, value.quantity())
      :close => @close()
      :cancel => @cancel()
      :show => @reveal_round()
    }
  } catch _ {
    return false
  }

  true
}

// Each round has a question and a reveal, with any steps at all between them.
test "an evening agrees with a plain model" (evening: List<(Value, List<Step>)>) {
  var quiz = Quiz.new(), model = Model {}
  for (truth, steps) in evening {
    for step in [Step.ask(truth)].list() + steps + [Step.show] {
      expect quiz.take_step(step) == model.take_step(step)
      for player in Player.all {
        expect quiz.standings.tally(player.name) == model.tally(player)
      }
    }
  }
}
