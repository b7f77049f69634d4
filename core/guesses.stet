// Guesses which body a string will match, from its size and a few of its bytes.
//
// Comparing is several times as fast as hashing, and bytes that are equal to a sealed body have its
// hash. So a good guess saves hashing a string. Like the lookup table, this isn't a user of the
// bodies that it names, and an id here may have died or been reused.

import ./bodies { BodyId, no_body }

pub const min_size = 8

// The most bytes of a string that `key_of` reads.
pub const key_size = 40

pub type Key = u64

pub type Guesses { entries: List<BodyId> } where entries.size > 0
  claim every pub method { @size() == (old self).size() }

pub spec fn Guesses.size(self) -> Int { @entries.size }

pub fn Guesses.new(size: Size) -> Guesses {
  require size > 0
  claim result.size() == size

  Guesses { entries: List.filled(size, no_body) }
}

// Returns `no_body` if it has no guess.
pub inline fn Guesses.get(self, key: Key) -> BodyId { @entries[@position(key)] }

pub inline fn Guesses.prefetch(self, key: Key) { @entries.prefetch(@position(key)) }

pub fn Guesses.put(edit self, key: Key, body: BodyId) { @entries[@position(key)] = body }

fn Guesses.position(self, key: Key) -> Int { Int(key.mul_high(u64(@entries.size))) }

// It reads the first 8 bytes and the last 32, since a template's texts tend to start alike.
pub inline fn key_of(bytes: [u8]) -> Key {
  require bytes.size >= min_size

  mix(bytes.load_le64(0), u64(bytes.size), 0x9e37_79b9_7f4a_7c15)
    ^ mix(word_from_end(bytes, 8), word_from_end(bytes, 16), 0xc2b2_ae3d_27d4_eb4f)
    ^ mix(word_from_end(bytes, 24), word_from_end(bytes, 32), 0x85eb_ca77_c2b2_ae63)
}

// So `key_size` is enough to count for a key.
pub proof fn key_ignores_the_middle(a: [u8], b: [u8]) {
  require a.size == b.size, a.size > key_size
  require a[..8] == b[..8], a.last_items(key_size - 8) == b.last_items(key_size - 8)
  claim key_of(a) == key_of(b)
}

inline fn word_from_end(bytes: [u8], distance: Size) -> u64 {
  bytes.load_le64(max(bytes.size - distance, 0))
}

fn mix(first: u64, second: u64, salt: u64) -> u64 {
  (a, b) = (first ^ salt, second ^ salt.rotate_left(29))
  a.mul_high(b) ^ (a *% b)
}
