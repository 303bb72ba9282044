// Reads the agents' tokens from the AGENTS setting.
import json
import settings
import server/config

const min_token_size = 16

// The library only warns of a short token, and keeps just its hash, so they're measured here.
pub fn from_env() -> config.Tokens {
  if settings.secret("AGENTS") is some(setting) and has_short_token(setting.expose()) {
    fail config.invalid("AGENTS", "each token has to be at least {min_token_size} bytes")
  }

  config.tokens_from_env("AGENTS")
}

// The setting is name:token pairs, or a JSON object from tokens to names. The library refuses
// anything else.
fn has_short_token(setting: Str) -> Bool {
  if not setting.trim_start().starts_with("\{") {
    return setting.split(',').any(pair => pair.cut(':') is (_, some(token)) and is_short(token))
  }

  document = json.parse(setting) catch _ { return false }
  document.root().as_object() is some(members) and members.any(member => is_short(member.name))
}

pub fn is_short(token: Str) -> Bool { token.size < min_token_size }
