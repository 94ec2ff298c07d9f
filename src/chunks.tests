fn contents(pool: Pool, chain: Chain) -> List<u8> {
  var bytes = List<u8>()
  for piece in pool.pieces(chain) { bytes.extend(piece) }
  bytes
}

test "a chain is read back a chunk at a time, however it was written" {
  var pool = Pool.new(4, 4)
  var chain = pool.reserve(10)
  for part in ["abc", "", "d", "efghij"] { pool.append(edit chain, part) }
  expect pool.pieces(chain).map(piece => piece.utf8_lossy()) == ["abcd", "efgh", "ij"]
  expect pool.free_chunks == 1
}

test "scattered free chunks make one chain" {
  var pool = Pool.new(3, 2)
  left = pool.reserve(2)
  var middle = pool.reserve(2)
  right = pool.reserve(1)
  pool.append(edit middle, "mm")
  pool.release(left)
  pool.release(right)

  var joined = pool.reserve(4)
  pool.append(edit joined, "wxyz")
  expect contents(pool, joined) == "wxyz".bytes and contents(pool, middle) == "mm".bytes
}

type Step = reserve(u8) | append(u8, List<u8>) | release(u8)

test "chains behave like separate lists" (chunk_size: u8, steps: List<Step>) {
  size_of_chunk = Int(chunk_size) % 7 + 1
  var pool = Pool.new(12, size_of_chunk), chains = List<Chain>(), model = List<List<u8>>()
  for step in steps {
    match step {
      :reserve(pick) => {
        size = Int(pick) % 20 + 1
        if pool.chunks_for(size) > pool.free_chunks { continue }
        chains.push(pool.reserve(size))
        model.push([])
      }
      :append(pick, bytes) => if not chains.is_empty() {
        at = Int(pick) % chains.size
        fitting = bytes.first_items(chains[at].missing())
        pool.append(edit chains[at], fitting)
        model[at].extend(fitting)
      }
      :release(pick) => if not chains.is_empty() {
        at = Int(pick) % chains.size
        pool.release(chains.remove(at))
        _ = model.remove(at)
      }
    }

    expect chains.map(chain => contents(pool, chain)) == model
    expect pool.free_chunks == 12 - chains.sum(chain => chain.size.ceil_div(size_of_chunk))
  }
}
