// Signing in, and the values of AGENTS that the broker starts with.
import json
import random
import server/scenarios { checkpoint, count_writes_containing, start_command, wait, write_bytes }
import ../main
import ./steps { has_folder, is_error, list, port_flags, send, sign_in, with_server }

with scenarios

// ## Signing in

test "only an agent can list a home" {
  with_server(() => {
    expect is_error(list("stranger", "a", 500, 100), "not_agent")
    reply = write_bytes("stranger", "AGENT guess\nAGENT 0123456789abcdef-ann\n", 1s)
    expect reply.bytes() == "ERR bad_token no agent has that token\n" and reply.is_closed()
    expect list("ann", "a", 500, 100) == ["OK 1"]
  })
}

test "a connection acts for the agent who signed in on it last" {
  with_server(() => {
    expect list("ann", "a", 500, 100) == ["OK 1"]
    expect send("ann", "AGENT 0123456789abcdef-bob") == ["OK bob"]
    expect is_error(send("ann", "SOLD a"), "not_yours")
  })
}

test "a token is neither logged nor saved" {
  with_server(() => {
    since = checkpoint()
    sign_in("bob")
    expect list("bob", "a", 500, 100) == ["OK 1"]
    expect not since.was_logged("0123456789abcdef")
    expect count_writes_containing("Elm St") > 0
    expect count_writes_containing("0123456789abcdef") == 0
  })
}

// ## The AGENTS setting

// Starts the broker with this value of AGENTS, and a data folder that doesn't exist yet.
fn with_agents(value: Str, scenario: fn(scenarios.HostProcess)) {
  scenarios.run(main.main, autostart: false, settings: ["AGENTS={value}"], () => {
    broker = start_command("{port_flags(7000, 8090)} --data listings")
    wait(1s)
    scenario(broker)
  })
}

const size_rule = "each token has to be at least 16 bytes"
const sending_rule = "each token has to fit in an AGENT request, with no spaces or other whitespace, and at most 4,090 bytes"

// The message is all that it prints, so no part of the setting is shown.
fn expect_refused_start(broker: scenarios.HostProcess, rule: Str) {
  expect broker.exit_code() == 2 and broker.stdout() == ""
  expect broker.stderr() == "error: AGENTS: {rule}\n"
  expect not has_folder("listings")
}

test "a token of 15 bytes stops the broker from starting" {
  with_agents(
    "ann:0123456789abcdef,bob:fedcba987654321",
    broker => expect_refused_start(broker, size_rule),
  )
}

test "tokens of 16 bytes sign in" {
  with_agents("ann:0123456789abcdef,bob:fedcba9876543210", _ => {
    expect send("ann", "AGENT 0123456789abcdef") == ["OK ann"]
    expect send("bob", "AGENT fedcba9876543210") == ["OK bob"]
    expect has_folder("listings")
  })
}

test "a token with a space, or of 4,091 bytes, stops the broker from starting" {
  values: List<Text> = [
    "bob:fedcba9876543210,ann:correct horse battery staple",
    `{"correct\u0020horse-battery-staple":"ann"}`,
    "ann:{"x".repeat(4_091)}",
  ]
  with_agents(values[each(0..3)], broker => expect_refused_start(broker, sending_rule))
}

test "a name may have a space, and a token 4,090 bytes" {
  (phrase, longest) = ("correct-horse-battery-staple", "x".repeat(4_090))
  cases: List<(Text, Text, Text)> = [
    ("Ann Lee:{phrase}", phrase, "Ann Lee"),
    (`{ "correct-horse-battery-staple" : "Ann Lee" }`, phrase, "Ann Lee"),
    ("ann:{longest}", longest, "ann"),
  ]
  (value, token, name) = cases[each(0..3)]
  with_agents(value, _ => { expect send("agent", "AGENT {token}") == ["OK {name}"] })
}

test "an agent may have two tokens, and each acts for them" {
  with_agents("ann:0123456789abcdef,ann:fedcba9876543210", _ => {
    expect send("first", "AGENT 0123456789abcdef") == ["OK ann"]
    expect send("second", "AGENT fedcba9876543210") == ["OK ann"]
    expect list("first", "a", 300, 100) == ["OK 1"]
    expect send("second", "SOLD a") == ["OK 2"]
  })
}

test "two agents can't share a token" {
  with_agents("ann:0123456789abcdef,bob:0123456789abcdef", broker => {
    expect broker.exit_code() == 2
  })
}

test "AGENTS may list no tokens, but a malformed value is refused" {
  (value, exit_code) =
    each(("\{}", none), ("", some(2)), ("ann", some(2)), ("\{\"x\":\"ann\"", some(2)))
  with_agents(value, broker => { expect broker.exit_code() == exit_code })
}

// ## Drawn tokens

type Form = pairs | json | escaped_json

// Writes a value of AGENTS from each agent's name and token.
fn agents_setting(form: Form, entries: [(Text, Text)]) -> Text {
  if form is :pairs {
    return entries.map(((name, token)) => "{name}:{token}").join(",")
  }

  members = entries.map(((name, token)) => {
    escapes = token.char_list().map(c => `\u` + Int(c).hex(4)).join("")
    key = if form is :json { json.quote(token) } else { "\"{escapes}\"" }
    "{key}: {json.quote(name)}"
  })

  " \{{members.join(", ")}}"
}

table Filler | text: Str {
  letter     | "x"
  colon      | ":"
  brace      | "\{"
  backslash  | "\\"
  wide       | "é"
  comma      | ","
  quote      | "\""
}

type DrawnSize = Int where 1 <= it <= 20
data DrawnAgent { name_size: DrawnSize, token_size: DrawnSize?, filler: Filler }
type DrawnAgents = List<DrawnAgent> where 1 <= it.size <= 3

// The index makes the token unique. Unless a size was drawn, it has the least that's allowed.
fn DrawnAgent.token(self, index: Int) -> Text {
  size = @token_size else 16
  filled = ("{index}" + @filler.text.repeat(size)).first_bytes(size)
  "{filled}{"x".repeat(size - filled.size)}"
}

test "the broker starts just if every token has 16 bytes, and each then signs in" (
  form: Form,
  drawn: DrawnAgents,
) {
  entries = List.filled_by(drawn.size, i => ("n".repeat(drawn[i].name_size), drawn[i].token(i)))
  needs_json = drawn.any(agent => agent.filler is :comma | :quote)
  setting = agents_setting(if form is :pairs and needs_json { :json } else { form }, entries)
  with_agents(setting, broker => {
    if entries.any(((_, token)) => token.size < 16) {
      return expect_refused_start(broker, size_rule)
    }

    for (name, token) in entries { expect send("agent", "AGENT {token}") == ["OK {name}"] }
  })
}

test "if the broker starts, each token signs in, whatever it has in it" (form: Form, seed: u32) {
  var rng = random.new(seed)
  odd_chars = " \t\n\r\u{b}\u{c}\u{7f}\u{85}\u{a0}\u{2028}\u{feff}/=}é".char_list()
  odd = if rng.below(3) == 0 { "x" } else { "{odd_chars[rng.below(odd_chars.size)]}" }
  filler_size = [16, 4_090][rng.below(2)] + rng.below(3) - odd.size
  before = [0, 8, filler_size][rng.below(3)]
  odd_token = "x".repeat(before) + odd + "x".repeat(filler_size - before)
  var entries: List<(Text, Text)> = [("ann", odd_token), ("bob", "fedcba9876543210")]
  rng.shuffle(edit entries)

  with_agents(agents_setting(form, entries), broker => {
    if broker.exit_code() is some(code) {
      expect code == 2 and not has_folder("listings")
      expect broker.stderr().starts_with("error: AGENTS: ") and not broker.stderr().contains("xx")

      // There has to be a reason.
      expect odd_token.size > 4_090 or odd.chars.any(c => c == ' ' or c.is_unsafe_to_print())
      return
    }

    for (name, token) in entries { expect send(name, "AGENT {token}") == ["OK {name}"] }
  })
}
