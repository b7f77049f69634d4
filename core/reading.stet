// Counts the bytes that are really read to find duplicates.
//
// A search or a guess only has bytes as an `Unread`, and only a Meter can look inside one. The
// count is kept by proofs alone, so it costs nothing.

import xxh

import ./guesses { Key }

pub type Unread { bytes: [u8] }

pub inline fn Unread.of(bytes: [u8]) -> Unread { Unread { bytes } }

pub inline fn Unread.size(self) -> Size { @bytes.size }

pub spec fn Unread.contents(self) -> [u8] { @bytes }

// This only asks the processor to fetch them.
pub inline fn Unread.prefetch_ends(self) {
  @bytes.prefetch(0)
  @bytes.prefetch(@bytes.size - 1)
}

spec data Total { bytes: Int }

pub type Meter { total: ProofOnly<Total> = proof_only(Total { bytes: 0 }) }

pub fn Meter.new() -> Meter { Meter {} }

// Comparing two bytes counts once, as it does in the budget.
pub spec fn Meter.bytes_read(self) -> Int { @total.bytes }

inline fn Meter.count(edit self, _size: Size) {
  @total = proof_only(Total { bytes: @total.bytes + _size })
}

pub inline fn Meter.are_equal(edit self, a: Unread, b: Unread, start: Size, end: Size) -> Bool {
  @count(end - start)
  a.bytes[start..end] == b.bytes[start..end]
}

pub inline fn Meter.hash(edit self, text: Unread) -> u64 {
  @count(text.size())
  xxh.xxh64(text.bytes)
}

pub inline fn Meter.hash_part(
  edit self,
  edit hasher: xxh.Xxh64,
  text: Unread,
  start: Size,
  end: Size,
) {
  @count(end - start)
  hasher.add(text.bytes[start..end])
}

pub inline fn Meter.key_of(edit self, text: Unread) -> Key {
  @count(min(text.size(), guesses.key_size))
  guesses.key_of(text.bytes)
}
