// Which names may be taken, and which are the same.
import tasks
import server/scenarios
import ./helpers {
  join_for_code, receive, revealed_answers, send, squeezed, table_now, with_players, with_server,
}

test "a name has to be free and visible" with scenarios {
  with_server(() => {
    _ = (send("ann", "join Zoë\n"), receive("bo"))
    expect send("ann", "join Ann\n") == "Refused: you're already in.\n"
    expect send("bo", "join ZOE\u{308}\n").starts_with("Refused: that name is taken")
    expect send("bo", "join Zoë\u{200b}\n").starts_with("Refused: a name is one word")
    expect send("bo", "join Zoë\u{2800}\n").starts_with("Refused: a name is one word")
    expect send("bo", "join Zoë\u{1d159}\n").starts_with("Refused: a name is one word")
    expect send("bo", "join {"b".repeat(31)}\n").starts_with("Refused: a name is one word")
    expect send("bo", "join {"b".repeat(30)}\n").starts_with("Hello")
  })
}

test "a Turkish name is the same name in any case" with scenarios {
  with_players([], () => {
    rejoin = join_for_code("laptop", "İpek")
    _ = (send("host", "ask Length of a metre rule? = 1 m\n"), send("laptop", "2 m\n"))
    _ = (send("host", "reveal\n"), receive("phone"), receive("other"))
    for name in ["ipek", "IPEK"] {
      expect squeezed(send("host", "card {name}\n"))
        == ["Card for İpek:", "Round Score", "1 0.301", "Total 0.301"]
    }

    expect send("phone", "join ipek\n").starts_with("Refused: that name is taken")
    expect send("phone", rejoin.replace("İpek", "ipek")).starts_with("Welcome back, İpek.")

    expect send("isik", "join Işık\n").contains("Hello, Işık.")
    for name in ["IŞIK", "ışık"] {
      expect send("other", "join {name}\n").starts_with("Refused: that name is taken")
    }

    expect send("other", "join Isik\n").starts_with("Hello, Isik.")
  })
}

test "of those who ask for a name at once, just one gets it" with scenarios {
  with_server(() => {
    replies = simulate(only: [], () => tasks.map_index(3, i => send("client-{i}", "join Ann\n")))
    expect replies.count(reply => reply.contains("Hello, Ann.")) == 1
    expect replies.count(reply => reply.contains("that name is taken")) == 2
  })
}

test "the results, the totals and the list each have their own order for a tie" with scenarios {
  with_players(["Zoe", "Łukasz", "Émile"], () => {
    _ = send("host", "ask Length of a metre rule? = 1 m\n")
    for player in ["zoe", "Łukasz", "Émile"] { _ = send(player, "2 m\n") }
    expect revealed_answers()
      == ["Zoe 2 m 0.301 2 m", "Łukasz 2 m 0.301 2 m", "Émile 2 m 0.301 2 m"]
    expect table_now() == ["1 Zoe 1 0.301", "1 Émile 1 0.301", "1 Łukasz 1 0.301"]
    expect squeezed(send("host", "rounds\n"))[2..]
      == ["1 1 m 3 Émile, Zoe, Łukasz 0.301 Length of a metre rule?"]
  })
}
