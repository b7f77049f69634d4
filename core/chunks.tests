test "pieces fill a chunk to its last byte, and each chunk is freed with its last piece" {
  var chunks = Chunks.new()
  texts = List.filled_by(40, n => n.zero_pad(max_piece_size))
  pieces = texts.filter_map(text => chunks.add(7, text))
  expect pieces.map(piece => copy chunks.text(piece)) == texts and chunks.chunks.size == 3

  for piece in pieces[..17] { chunks.remove(piece) }
  expect chunks.held_bytes == 24 * max_piece_size and chunks.live_bytes == 23 * max_piece_size
  expect (try chunks.add(2, "another site")).chunk == pieces[0].chunk
}

test "when every chunk is in use, nothing more is packed, and nothing is lost" {
  var chunks = Chunks.new()
  pieces = List.filled_by(no_chunk, site => chunks.add(u32(site), "a"))
  expect not pieces.has(none) and chunks.add(no_chunk, "a") is none

  piece = try chunks.add(0, "b")
  chunks.remove(try pieces[0])
  expect chunks.close_sparse()[piece.chunk]
  expect chunks.add(0, "c") is none and chunks.text(piece) == "b"
}

test "a site's new and examined pieces only share a chunk when there's no other" {
  var chunks = Chunks.new()
  (first, second) = each((Stage.new, Stage.examined), (Stage.examined, Stage.new))
  expect (try chunks.add(0, "a", first)).chunk != (try chunks.add(0, "b", second)).chunk

  piece = try chunks.add(1, "a", first)
  for site in 2..no_chunk { _ = chunks.add(u32(site), "a") }
  expect (try chunks.add(1, "b", second)).chunk == piece.chunk
}
