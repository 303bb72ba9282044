// The key to a saved search. Only its buyer keeps it. The broker keeps its hash, so neither the
// data nor the time that a lookup takes gives a key away.
import codec
import sha256

const key_bytes = 16

pub type KeyHash = [u8; 32]

pub fn random_key() -> Text { codec.hex(Random.bytes(key_bytes)) }

pub fn is_well_formed(key: Str) -> Bool {
  key.size == 2 * key_bytes and key.bytes.all(c => c is '0'..='9' | 'a'..='f')
}

pub fn hash(key: Str) -> KeyHash { sha256.sha256(key) }
