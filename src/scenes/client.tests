// What the scenes do as players. A scene runs the real main on a simulated network, disk and clock.
import server/scenarios { write_bytes, write_bytes_until }
import ../main
import ../pages
import ./answers { on_desk }

pub const address = "127.0.0.1:8090"

pub fn with_server(scenario: fn()) {
  scenarios.run(main.main, settings: ["--listen", address], scenario)
}

// Sends a line on the named connection, which stays open. Returns the answer without any news, or
// nothing if there wasn't one.
pub fn send(connection: Str, line: Str) -> Text {
  received =
    write_bytes_until(connection, "{line}\n", 10s, so_far => answer_in(so_far.bytes()) != "")
  answer_in(received.bytes())
}

pub fn answer_in(received: [u8]) -> Text {
  text = received.utf8_lossy()
  text.trim_prefix(pages.greeting)
    .lines()
    .filter(line => not line.starts_with("* "))
    .join("\n")
    .trim()
}

// Returns what has arrived since the connection's last answer.
pub fn listen(connection: Str) -> Text {
  write_bytes(connection, "", 1s).bytes().utf8_lossy().trim()
}

// Each player has a connection with their own name.
pub fn join(names: [Str]) {
  for name in names {
    expect send(name, "join {name} sealing wax").starts_with("Welcome, {name}. ")
  }
}

// Opens another connection for a player who has joined.
pub fn log_in(connection: Str, name: Str) {
  expect send(connection, "login {name} sealing wax").starts_with("Welcome back, {name}. ")
}

// A post whose connection was cut may still be on its way to the disk. Changes are saved in order,
// so once a later one is confirmed, that post's fate is settled.
pub fn wait_for_saves() { join(["latecomer"]) }

// Bob writes the letter, and it fits.
pub fn expect_written(numbers: Str, text: Str) {
  expect send("bob", "write {numbers} {text}").starts_with("Your letter fits")
}

// Types a letter of several lines and its ending, and returns the answer to that.
pub fn type_letter(connection: Str, numbers: Str, text: Str, ending: Str) -> Text {
  expect send(connection, "write {numbers}").starts_with("Your letter must:")
  send(connection, "{text}\n{ending}")
}

pub fn keep(connection: Str, numbers: Str, text: Str, label: Str = "A") {
  expect type_letter(connection, numbers, text, "/keep") == on_desk(label)
}
