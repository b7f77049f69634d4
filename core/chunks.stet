// Holds the bytes of small strings as they were made, end to end in chunks.
//
// Each site fills chunks of its own. So the chunks of a site that makes duplicates are emptied
// whole, those of a site that doesn't stay full, and few bytes ever have to be moved.

import ./sites { SiteId }

// A longer text isn't worth packing, and could leave too much of a chunk unused.
pub const max_piece_size = 4096

const chunk_size = 1 << 16

type ChunkId = u16

// This is never a chunk's id.
const no_chunk: ChunkId = 0xffff

// Where a text is. Its bytes never change.
pub data Piece { chunk: ChunkId, start: u16, size: u16 }

pub spec fn Piece.size_in(self, chunk: Int) -> Int {
  if @chunk == chunk { @size } else { 0 }
}

pub spec fn Piece.overlaps(self, other: Piece) -> Bool {
  @chunk == other.chunk and @start < other.start + other.size and other.start < @start + @size
}

// Strings that have been examined fill chunks of their own, or they'd keep those of new duplicates
// from being emptied. A site only mixes the two when every chunk is in use.
pub type Stage = new | examined

// It's a Text so that a piece can be borrowed as a Str without reading it.
type Chunk {
  text: Text = "",
  live_bytes: u32 = 0,
  site: SiteId,
  generation: Size = 0,  // How many times it has been freed.
}

// Where a piece was. Its bytes stay there until its chunk is freed.
pub data Gap { piece: Piece, generation: Size }

pub type Chunks {
  chunks: List<Chunk> = [],
  unused: List<ChunkId> = [],
  open: List<ChunkId> = [],  // For each site and stage, the chunk that it's filling, or `no_chunk`.
  counts: List<u16> = [],    // How many chunks each site has.
  pub readonly live_bytes: Size = 0,
  pub readonly held_bytes: Size = 0,  // This counts the pieces that have been removed too.
}
  claim @live_bytes == @chunks.sum(chunk => Int(chunk.live_bytes))
  claim @held_bytes == @chunks.sum(chunk => chunk.text.size)

pub fn Chunks.new() -> Chunks {
  claim result.is_tidy() and every chunk: Int { result.count_in(chunk) == 0 }

  Chunks {}
}

pub inline fn Chunks.bytes(self, piece: Piece) -> [u8] {
  @chunks[piece.chunk].text.bytes[piece.start..Int(piece.start) + piece.size]
}

pub inline fn Chunks.text(self, piece: Piece) -> Str {
  @chunks[piece.chunk].text[piece.start..Int(piece.start) + piece.size]
}

pub inline fn Chunks.prefetch_ends(self, piece: Piece) {
  bytes = @chunks[piece.chunk].text.bytes
  bytes.prefetch(piece.start)
  bytes.prefetch(Int(piece.start) + piece.size - 1)
}

pub inline fn Chunks.prefetch_all(self, piece: Piece) {
  bytes = @chunks[piece.chunk].text.bytes
  for at in 0..Int(piece.size) + 63 by 64 { bytes.prefetch(piece.start + at) }
}

pub spec fn Chunks.holds(self, piece: Piece) -> Bool {
  piece.size > 0
    and piece.chunk < @chunks.size
    and piece.start + piece.size <= @chunks[piece.chunk].text.size
}

// The bytes that a chunk has counted as being in use.
pub spec fn Chunks.count_in(self, chunk: Int) -> Int { @chunks.get(chunk)?.live_bytes else 0 }

pub spec fn Chunks.held_in(self, chunk: Int) -> Int { @chunks.get(chunk)?.text.size else 0 }

pub spec fn Chunks.generation_of(self, chunk: Int) -> Int { @chunks.get(chunk)?.generation else 0 }

pub spec fn Chunks.contents(self, piece: Piece) -> [u8] {
  if not @holds(piece) { return [] }
  @chunks[piece.chunk].text.bytes[piece.start..piece.start + piece.size]
}

// A chunk that's not in use holds no bytes.
pub spec fn Chunks.is_tidy(self) -> Bool {
  every chunk in @chunks { chunk.live_bytes > 0 or chunk.text.size == 0 }
}

pub spec fn Chunks.keeps(self, before: Chunks, piece: Piece) -> Bool {
  if before.holds(piece) { @holds(piece) and @bytes(piece) == before.bytes(piece) } else { true }
}

// Each chunk has either been freed, or has the bytes that it had, even in its gaps.
pub spec fn Chunks.keeps_gaps(self, before: Chunks) -> Bool {
  (every chunk: Int { @generation_of(chunk) >= before.generation_of(chunk) })
    and every piece: Piece {
      @generation_of(piece.chunk) > before.generation_of(piece.chunk) or @keeps(before, piece)
    }
}

// Says whether removing a piece would free the chunk that another is in.
pub spec fn Chunks.would_free(self, removed: Piece, other: Piece) -> Bool {
  other.chunk == removed.chunk and @count_in(removed.chunk) <= removed.size
}

pub fn Chunks.site_of(self, piece: Piece) -> SiteId { @chunks[piece.chunk].site }

pub fn Chunks.live_bytes_in(self, id: ChunkId) -> Size { @chunks[id].live_bytes }

// Returns none if the text is empty or too long, or if the site has no room and every chunk is in
// use.
pub inline fn Chunks.add(edit self, site: SiteId, text: Str, stage: Stage = :new) -> Piece? {
  claim if result is some(piece) { @holds(piece) and @bytes(piece) == text.bytes }
  claim every other: Piece { @keeps(old self, other) }
  claim every other: Piece {
    if result is some(piece) and (old self).holds(other) { not piece.overlaps(other) }
  }

  claim every chunk: Int {
    @count_in(chunk) == (old self).count_in(chunk) + (result?.size_in(chunk) else 0)
  }

  claim if (old self).is_tidy() { @is_tidy() }
  claim every chunk: Int { @generation_of(chunk) == (old self).generation_of(chunk) }

  if not 1 <= text.size <= max_piece_size { return none }
  id = @open_with_room(site, stage, text.size)
    else @open_chunk(site, stage)
    else try @open_with_room(site, if stage is :new { :examined } else { :new }, text.size)

  edit chunk = @chunks[id]
  piece = Piece { chunk: id, start: u16(chunk.text.size), size: u16(text.size) }
  chunk.text.add(text)
  chunk.live_bytes += piece.size
  @live_bytes += piece.size
  @held_bytes += piece.size
  piece
}

fn open_index(site: SiteId, stage: Stage) -> Size { 2 * Int(site) + Int(stage) }

inline fn Chunks.open_with_room(self, site: SiteId, stage: Stage, size: Size) -> ChunkId? {
  id = @open.get(open_index(site, stage)) else no_chunk
  if id != no_chunk and @chunks[id].text.size + size <= chunk_size { id } else { none }
}

fn Chunks.open_chunk(edit self, site: SiteId, stage: Stage) -> ChunkId? {
  if @unused.is_empty() {
    if @chunks.size >= no_chunk { return none }
    @unused.push(u16(@chunks.size))
    @chunks.push(Chunk { site })
  }

  id = try @unused.pop()
  @chunks[id].site = site
  @open.grow_to(2 * (Int(site) + 1), no_chunk)
  @counts.grow_to(Int(site) + 1, 0)
  @counts[site] += 1

  // A site's first chunk starts small, since there may be many sites with a few strings each.
  if replace(edit @open[open_index(site, stage)], id) != no_chunk {
    @chunks[id].text.reserve(chunk_size)
  }

  id
}

pub inline fn Chunks.remove(edit self, piece: Piece) {
  claim every other: Piece {
    (old self).would_free(piece, other) or @keeps(old self, other)
  }

  claim every chunk: Int {
    @count_in(chunk) == (old self).count_in(chunk) - piece.size_in(chunk)
  }

  claim if (old self).is_tidy() { @is_tidy() }
  claim @keeps_gaps(old self)

  @chunks[piece.chunk].live_bytes -= piece.size
  @live_bytes -= piece.size
  if @chunks[piece.chunk].live_bytes == 0 { @free_chunk(piece.chunk) }
}

// Call this just before the piece is removed.
pub fn Chunks.gap_for(self, piece: Piece) -> Gap {
  Gap { piece, generation: @chunks[piece.chunk].generation }
}

pub fn Chunks.has_gap(self, gap: Gap) -> Bool {
  @chunks[gap.piece.chunk].generation == gap.generation
}

// Undoes the removal of a piece.
pub fn Chunks.refill(edit self, gap: Gap) {
  require @has_gap(gap)
  claim every other: Piece { @keeps(old self, other) }
  claim every chunk: Int {
    @count_in(chunk) == (old self).count_in(chunk) + gap.piece.size_in(chunk)
      and @generation_of(chunk) == (old self).generation_of(chunk)
  }

  claim if (old self).is_tidy() { @is_tidy() }

  @chunks[gap.piece.chunk].live_bytes += gap.piece.size
  @live_bytes += gap.piece.size
}

fn Chunks.free_chunk(edit self, id: ChunkId) {
  edit chunk = @chunks[id]
  @held_bytes -= replace(edit chunk.text, "").size
  chunk.generation += 1
  for stage in Stage.all {
    edit open = @open[open_index(chunk.site, stage)]
    if open == id { open = no_chunk }
  }

  @unused.push(id)
  site = chunk.site
  @counts[site] -= 1
  if @counts[site] <= Stage.all.size { @trim_open(site) }
}

// A site that may have no full chunk left gives back the room that it reserved when it was busy.
fn Chunks.trim_open(edit self, site: SiteId) {
  claim identical(self, old self)

  for stage in Stage.all {
    id = @open[open_index(site, stage)]
    if id != no_chunk and @chunks[id].text.size < chunk_size / 4 {
      @chunks[id].text.shrink_to_fit()
    }
  }
}

// Says of each chunk whether over a sixteenth of it is wasted. Those get no more pieces, so they're
// freed once their pieces have been moved.
pub fn Chunks.close_sparse(edit self) -> List<Bool> {
  claim identical(@chunks, old @chunks)

  is_sparse = @chunks.map(chunk => chunk.text.size - chunk.live_bytes > chunk.text.size / 16)
  for edit id in @open {
    if id != no_chunk and is_sparse[id] { id = no_chunk }
  }

  is_sparse
}
