import ./reader
import ./safety

// The name of key B's latest peer, in a schedule that also has the complete keys M and N.
fn peer_of_b(lines: Str) -> Text {
  text = "pins: 2; key M: 11; key N: 33; {lines}".replace("; ", "\n")
  draft = reader.read_draft(text, Range { low: 0, high: 9 })
  key = draft.keys.find_where(other => other.name == "B") else panic("there's a key B")
  peer = latest_peer(draft, safety.locks_by_key(draft), key) else return "none"
  draft.keys[peer].name
}

test "rooms under the same masters are peers, whatever comes between them" {
  rooms = "lock 1: M, A; lock 2: M, B"
  expect peer_of_b("key A: ??; key B: ??; {rooms}{each("", "; lock Hall: N, A, B")}") == "A"
  expect peer_of_b("key A: ??; key C: ??; key B: ??; {rooms}; lock 3: N, C") == "A"
  expect peer_of_b("key A: ??; key C: ??; key B: ??; {rooms}; lock 3: M, C") == "C"
}

test "only the keys that have cuts at the peer's turn count" {
  rooms = "lock 1: M, A, C; lock 2: M, B"
  expect peer_of_b("key A: ??; key C: ??; key B: ??; {rooms}") == "A"
  expect peer_of_b("key A: ??; key C: 55; key B: ??; {rooms}") == "none"
}

test "a key with other written cuts, masters or locks is no peer" {
  expect peer_of_b("key A: 5?; key B: ??; lock 1: M, A; lock 2: M, B") == "none"
  locks = each("lock 1: N, A", "lock 1: M, N, A", "lock 1: M, A; lock 3: M, A", "lock 1: M")
  expect peer_of_b("key A: ??; key B: ??; {locks}; lock 2: M, B") == "none"
}
