// What the scenes share. A scene runs the real main on a simulated network and clock, so a wait
// takes no time and a race can be repeated.
import server/scenarios { close, write_bytes }
import ../main

pub const host_key = "open sesame"
pub const welcome = "Welcome to Estimation Duel. Type join NAME to play, or help.\n"

// ---- Talking to the server ----

// Sends text on the named connection, which stays open, and returns what arrives within a second.
pub fn send(connection: Str, text: Str) -> Text {
  write_bytes(connection, text, 1s).bytes().utf8_lossy()
}

pub fn receive(connection: Str) -> Text { send(connection, "") }

pub fn is_closed(connection: Str) -> Bool { write_bytes(connection, "", 1s).is_closed() }

pub fn sign_in(connection: Str) -> Text { send(connection, "host {host_key}\n") }

// Joins, and returns the line that the player is told to come back with.
pub fn join_for_code(connection: Str, name: Str) -> Text {
  (_, rest) = send(connection, "join {name}\n").cut_text("come back with: ")
  "{(rest else panic("no code")).lines()[0]}\n"
}

// ---- Starting a scene ----

pub fn with_server(scenario: fn()) {
  settings = ["--listen", "127.0.0.1:8090", "HOST_KEY={host_key}"]
  scenarios.run(main.main, settings: settings, scenario)
}

// Signs in on "host", and then joins under each name, as Ann does on "ann".
pub fn with_players(names: [Str], scenario: fn()) {
  with_server(() => {
    _ = sign_in("host")
    for name in names { _ = send(name.lower_ascii(), "join {name}\n") }
    scenario()
  })
}

// Connects the host, Ann and Bo, and asks the first question.
pub fn with_whale_question(scenario: fn()) {
  with_players(["Ann", "Bo"], () => {
    _ = send("host", "ask Mass of a blue whale? = 150 t\n")
    _ = (receive("ann"), receive("bo"))
    scenario()
  })
}

// ---- Checking who hears of a line ----

const members: List<Text> = ["host", "ann", "bo", "cy"]

// The visitor connects afresh, or their two minutes would run out partway through a long test.
fn catch_up() {
  for connection in members + ["visitor"] { _ = receive(connection) }
  close("visitor")
  expect receive("visitor") == welcome
}

// Returns the reply to a line, which nobody else may hear of.
pub fn send_quietly(sender: Str, line: Str) -> Text {
  catch_up()
  reply = send(sender, "{line}\n")
  for other in members + ["visitor"] { expect receive(other) == "" }
  reply
}

// Returns what everyone who has joined is sent for a line from the host.
pub fn send_for_all(line: Str) -> Text {
  catch_up()
  news = send("host", "{line}\n")
  for player in members[1..] { expect receive(player) == news }
  expect receive("visitor") == ""
  news
}

// ---- Reading results and totals ----

// Returns each line with just one space between its words.
pub fn squeezed(text: Str) -> List<Text> { text.lines().map(line => line.words().list().join(" ")) }

// Returns the results that a reply begins with, without any totals.
pub fn results_in(reply: Str) -> List<Text> { squeezed(reply.cut_text("Totals").0.trim()) }

// Returns the rows of the totals that a reply ends with.
pub fn table_in(reply: Str) -> List<Text> {
  (_, drawn) = reply.cut_text("Totals (lowest first):\n")
  squeezed(drawn else panic("no totals"))[1..]
}

pub fn table_now() -> List<Text> { table_in(send("host", "scores\n")) }

// Has the host reveal the round, and returns the words of each row of answers.
pub fn revealed_answers() -> List<Text> {
  (_, after_heading) = send("host", "reveal\n").cut_text("Typed\n")
  (rows, _) = (after_heading else "").cut_text("A miss costs")
  squeezed(rows)
}
