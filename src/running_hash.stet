// The SHA-256 of bytes that arrive in pieces, in a form that can be saved between them.
import codec
import sha256 { Sha256 }

// Whether this is the state once just these bytes have been hashed.
pub spec fn is_hash_of(state: [u8; 106], bytes: [u8]) -> Bool {
  any hash: Sha256 { hash.has_input(bytes) and hash.is_saved_in(state) }
}

pub spec fn hex_hash_of(bytes: [u8]) -> Text { codec.hex_of(sha256.sha256_of(bytes)) }

pub fn start() -> [u8; 106] {
  claim is_hash_of(result, [])

  save(Sha256.new())
}

pub fn with_more(state: [u8; 106], more: [u8]) -> [u8; 106] {
  claim every earlier: List<u8> {
    if is_hash_of(state, earlier) { is_hash_of(result, earlier + more) }
  }

  var hash = restore(state)
  hash.add(more)
  save(hash)
}

pub fn hex_digest(state: [u8; 106]) -> Text {
  claim every bytes: List<u8> {
    if is_hash_of(state, bytes) { result == hex_hash_of(bytes) }
  }

  codec.hex(restore(state).digest())
}

fn save(hash: Sha256) -> [u8; 106] {
  claim every bytes: List<u8> {
    if hash.has_input(bytes) { is_hash_of(result, bytes) }
  }

  hash.save_state()
}

fn restore(state: [u8; 106]) -> Sha256 {
  claim every bytes: List<u8> {
    if is_hash_of(state, bytes) { result.has_input(bytes) }
  }

  Sha256.restore_state(state) else panic("the state is from save_state")
}
