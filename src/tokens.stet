// Reads the agents' tokens from the AGENTS setting.
import json
import settings
import server/config
import ./request

const min_token_size = 16
const sign_in_prefix = "AGENT "
const max_token_size = request.max_line_size - sign_in_prefix.size

// The library accepts tokens that the broker can't, and keeps just their hashes, so they're checked
// here.
pub fn from_env() -> config.Tokens {
  tokens = if settings.secret("AGENTS") is some(setting) { tokens_in(setting.expose()) } else { [] }
  if tokens.any(token => is_short(token)) {
    fail config.invalid("AGENTS", "each token has to be at least {min_token_size} bytes")
  }

  if not tokens.all(token => can_be_sent(token)) {
    // A log line would put quotes around the result of `with_commas`.
    limit: LogLine = "{max_token_size / 1_000},{(max_token_size % 1_000).zero_pad(3)}"
    fail config.invalid(
      "AGENTS",
      "each token has to fit in an AGENT request, with no spaces or other whitespace, and at most {limit} bytes",
    )
  }

  config.tokens_from_env("AGENTS")
}

// The setting is name:token pairs, or a JSON object from tokens to names. The library refuses
// anything else.
fn tokens_in(setting: Str) -> List<Text> {
  if not setting.trim_start().starts_with("\{") {
    return setting.split(',').filter_map(pair => copy try pair.cut(':').1)
  }

  document = json.parse(setting) catch _ { return [] }
  members = document.root().as_object() else return []
  members.map(member => copy member.name)
}

pub fn is_short(token: Str) -> Bool { token.size < min_token_size }

fn can_be_sent(token: Str) -> Bool {
  parsed = request.parse(sign_in_prefix + token) catch _ { return false }
  token.size <= max_token_size and parsed == :sign_in(token)
}
