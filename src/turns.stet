// The rules on what a line does to the game, as the claims in room.stet use them. None of this is
// built.
part of room

// Whether the game is just what this command from `sender` should have made of the one in `before`.
spec fn Room.has_played(self, before: Room, sender: ClientId, command: Command) -> Bool {
  match (before.roles.get(sender), command) {
    (some(:player(name)), :answer(guess)) if before.quiz.accepts(guess.open()) =>
      @quiz.has_taken(before.quiz, name, guess.open()) and @quiz.has_same_totals(before.quiz)
    (some(:host), :for_host(order)) => has_obeyed(@quiz, before.quiz, order)
    else => identical(@quiz, before.quiz)
  }
}

spec fn has_obeyed(now: Quiz, before: Quiz, order: HostCommand) -> Bool {
  match (order, before.round) {
    (:ask(question, truth), none) => now.round is some(round)
      and round.is_new(question, truth.open())
      and now.has_same_totals(before)
    (:close, some(round)) if round.is_open => now.has_closed(before) and now.has_same_totals(before)
    (:cancel, some(_)) => now.round is none and now.has_same_totals(before)
    (:reveal_round, some(_)) => now.round is none and now.has_revealed(before)
    (:correct(number, truth), _) if before.can_correct(number, truth.open()) =>
      now.has_corrected(before, number, truth.open())
    (:strike(number), _) if before.counts(number) => now.has_toggled(before, number)
    (:restore(number), _) if before.is_struck(number) => now.has_toggled(before, number)
    else => identical(now, before)
  }
}

// Whether this is the host's reveal, correction, strike or restoration, and is in turn.
spec fn Room.rescores(self, sender: ClientId, order: HostCommand) -> Bool {
  @roles.get(sender) is some(:host) and match order {
    :reveal_round => @quiz.round is not none
    :correct(number, truth) => @quiz.can_correct(number, truth.open())
    :strike(number) => @quiz.counts(number)
    :restore(number) => @quiz.is_struck(number)
    :ask(_, _) | :close | :cancel => false
  }
}

// Whether this asks for the list, results or a card, or is an amendment that has to be refused.
spec fn Room.is_private(self, sender: ClientId, command: Command) -> Bool {
  match command {
    :rounds | :results(_) | :card(_) => true
    :for_host(order) if order is :correct(_, _) | :strike(_) | :restore(_) =>
      not @rescores(sender, order)
    else => false
  }
}

// Whether the latest message goes to everyone who's in and nobody else, and has this news
// and then the totals.
spec fn Room.has_just_announced_with_totals(self, news: Str) -> Bool {
  @outbox.items().last() is some(message)
    and message.text == "\n{news}\n{reports.totals(@quiz.standings)}\n"
    and every client: ClientId { message.to.has(client) == @has_role(client) }
}

// Whether nothing but the outbox has changed, and its latest message is the list of questions.
spec fn Room.has_just_listed_rounds(self, before: Room) -> Bool {
  identical(self, Room { ..before, outbox: @outbox })
    and @outbox.items().last() is some(message)
    and message.text == "{reports.round_list(before.quiz)}\n"
}

// Whether just one message has been added, which goes to this connection alone.
spec fn Room.has_told_only(self, before: Room, client: ClientId) -> Bool {
  @outbox.items().last() is some(message)
    and message.to == [client]
    and identical(@outbox.items(), before.outbox.items() + [message])
}
