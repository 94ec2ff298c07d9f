// One block of memory, cut into equal chunks that are linked into chains. Any free chunk can serve
// any segment, so segments of different sizes never fragment the block.
//
// For proofs, each chain lists its chunks in order and the bytes that it was given. `Pool.holds`
// says that the real links and memory agree with those lists.

pub type ChunkSize = Int where 1 <= it <= 1 << 56

// `next` links each chunk to the one after it in its chain. The free chunks are a chain too. A
// chain's length is always known, so its last link is never followed.
pub type Pool {
  bytes: List<u8>,
  next: List<Size>,
  pub readonly chunk_size: ChunkSize,
  first_free: Size,
  pub readonly free_chunks: Size,
  free: ProofOnly<List<Int>>,
}
  claim @bytes.size == @next.size * @chunk_size
  claim @free.size == @free_chunks and (@free_chunks == 0 or @free[0] == @first_free)
  claim has_no_repeats(@free) and are_linked(@free, @next)

// A run of bytes in a Pool. It can't be copied, so it can't be released twice or read afterward.
pub unique type Chain {
  pub readonly size: Size,
  pub readonly written: Size,
  pub readonly chunks: Size,
  first: Size,
  last: Size,
  current: Size,  // The chunk that gets the next byte.
  order: ProofOnly<List<Int>>,
  pub readonly contents: ProofOnly<List<u8>>,
}
  claim @contents.size == @written and @written <= @size and @size > 0
  claim @order.size == @chunks
    and @chunks > 0
    and @order[0] == @first
    and @order[@chunks - 1] == @last
  claim has_no_repeats(@order)

// Reads a chain a chunk at a time, without copying it.
pub type Pieces {
  pool: read Pool,
  chunk: Size,
  bytes_left: Size,
  order: ProofOnly<List<Int>>,
  pub readonly unread: ProofOnly<List<u8>>,
}
  claim @unread.size == @bytes_left and @pool.stores(@order, @unread)
  claim @bytes_left == 0 or (@order.size > 0 and @order[0] == @chunk)

spec fn has_no_repeats(order: [Int]) -> Bool {
  every j in 0..order.size {
    every i in 0..j { order[i] != order[j] }
  }
}

spec fn have_none_in_common(some_chunks: [Int], others: [Int]) -> Bool {
  every i in 0..some_chunks.size {
    every j in 0..others.size { some_chunks[i] != others[j] }
  }
}

// Whether these chunks exist, and each leads to the one after it.
spec fn are_linked(order: [Int], next: [Size]) -> Bool {
  (every i in 0..order.size { 0 <= order[i] < next.size })
    and every i in 1..order.size { next[order[i - 1]] == order[i] }
}

// The byte at an offset in a chunk.
spec fn byte_at(bytes: [u8], chunk_size: Int, chunk: Int, offset: Int) -> u8? {
  bytes.get(chunk * chunk_size + offset)
}

// Whether reading these chunks in order gives `contents`.
spec fn spells(bytes: [u8], chunk_size: Int, order: [Int], contents: [u8]) -> Bool {
  contents.size <= order.size * chunk_size and every i in 0..order.size {
    every offset in 0..chunk_size {
      if i * chunk_size + offset < contents.size {
        byte_at(bytes, chunk_size, order[i], offset) == byte_at(contents, chunk_size, i, offset)
      }
    }
  }
}

spec fn Pool.stores(self, order: [Int], contents: [u8]) -> Bool {
  are_linked(order, @next) and spells(@bytes, @chunk_size, order, contents)
}

// Whether a chain's chunks are linked in this pool, aren't free, and have the bytes it was given.
pub spec fn Pool.holds(self, chain: Chain) -> Bool {
  opaque

  (chain.chunks - 1) * @chunk_size < chain.size <= chain.chunks * @chunk_size
    and @stores(chain.order, chain.contents)
    and have_none_in_common(chain.order, @free)
    and (chain.written == chain.size
      or chain.order.get(chain.written / @chunk_size) == chain.current)
}

// Whether no chunk is in both chains. It's said both ways, so that proofs can turn it round.
pub spec fn Chain.is_apart_from(self, other: Chain) -> Bool {
  @avoids(other) and other.avoids(self)
}

spec fn Chain.avoids(self, other: Chain) -> Bool {
  opaque

  have_none_in_common(@order, other.order)
}

pub spec fn Pool.chunk_count(self) -> Int { @next.size }

pub spec fn Pool.has_same_shape(self, before: Pool) -> Bool {
  @chunk_size == before.chunk_size and @chunk_count() == before.chunk_count()
}

pub fn Pool.new(chunks: Size, chunk_size: ChunkSize) -> Pool {
  proved require chunks * chunk_size <= 1 << 56
  claim result.chunk_size == chunk_size
    and result.chunk_count() == chunks
    and result.free_chunks == chunks

  Pool {
    bytes: List.filled(chunks * chunk_size, u8(0)),
    next: List.filled_by(chunks, chunk => Size(chunk + 1)),
    chunk_size,
    first_free: 0,
    free_chunks: chunks,
    free: proof_only(range_list(0, chunks)),
  }
}

pub fn Pool.capacity(self) -> Size {
  claim result == @bytes.size and result == @chunk_count() * @chunk_size

  @bytes.size
}

pub fn Pool.chunks_for(self, size: Size) -> Size { size.ceil_div(@chunk_size) }

// Sets aside a chain for `size` bytes, so that writing them can't run out of memory.
pub fn Pool.reserve(edit self, size: Size) -> Chain {
  require size > 0, @chunks_for(size) <= @free_chunks
  claim @holds(result) and result.size == size and result.written == 0
  claim @free_chunks == old @free_chunks - result.chunks and @has_same_shape(old self)
  claim every other: Chain {
    if (old self).holds(other) {
      @holds(other) and other.is_apart_from(result) and result.is_apart_from(other)
    }
  }

  chunks = @chunks_for(size)
  first = @first_free
  var last = first
  for count in 1..chunks {
    invariant last == @free[count - 1]

    last = @next[last]
  }

  spec order = @free[..chunks]
  @first_free = @next[last]
  @free_chunks -= chunks
  @free = proof_only(@free[chunks..])
  Chain {
    size,
    written: 0,
    chunks,
    first,
    last,
    current: first,
    order: proof_only(order),
    contents: proof_only([]),
  }
}

// Takes constant time, since the whole chain is spliced onto the free one.
pub fn Pool.release(edit self, take chain: Chain) {
  proved require @holds(chain) and @free_chunks + chain.chunks <= @chunk_count()
  claim @free_chunks == old @free_chunks + chain.chunks and @has_same_shape(old self)
  claim every other: Chain {
    if (old self).holds(other) and other.is_apart_from(chain) { @holds(other) }
  }

  @next[chain.last] = @first_free
  @first_free = chain.first
  @free_chunks += chain.chunks
  @free = proof_only(chain.order + @free)
}

pub fn Pool.append(edit self, edit chain: Chain, bytes: [u8]) {
  require bytes.size <= chain.missing()
  proved require @holds(chain)
  claim @holds(chain) and chain.contents == old chain.contents + bytes
  claim chain.size == old chain.size and chain.chunks == old chain.chunks
  claim @free_chunks == old @free_chunks and @has_same_shape(old self)
  claim every other: Chain {
    if (old self).holds(other) and other.is_apart_from(old chain) {
      @holds(other) and other.is_apart_from(chain) and chain.is_apart_from(other)
    }
  }

  var rest = bytes, offset = chain.written % @chunk_size
  spec var index = chain.written / @chunk_size
  spec var contents = chain.contents
  while not rest.is_empty() {
    invariant contents + rest == chain.contents + bytes
    invariant index == contents.size / @chunk_size
    invariant rest.is_empty() or offset == contents.size % @chunk_size
    invariant contents.size == chain.size or chain.order.get(index) == chain.current
    invariant @bytes.size == old @bytes.size and spells(@bytes, @chunk_size, chain.order, contents)

    // No other chain's bytes are touched.
    invariant every chunk in 0..@next.size {
      every o in 0..@chunk_size {
        chain.order.has(chunk)
          or byte_at(@bytes, @chunk_size, chunk, o) == byte_at(old @bytes, @chunk_size, chunk, o)
      }
    }

    decreases rest.size

    count = min(rest.size, @chunk_size - offset)
    write(edit @bytes, @chunk_size, chain.current, offset, rest[..count])
    spec contents = contents + rest[..count]
    if offset + count == @chunk_size {
      chain.current = @next[chain.current]
      spec index += 1
    }

    rest = rest[count..]
    offset = 0
  }

  chain.written += bytes.size
  chain.contents = proof_only(contents)
}

// Overwrites a part of one chunk.
fn write(edit bytes: List<u8>, chunk_size: ChunkSize, chunk: Size, offset: Size, part: [u8]) {
  proved require offset + part.size <= chunk_size and (chunk + 1) * chunk_size <= bytes.size
  claim bytes.size == old bytes.size
  claim every c: Size {
    every o in 0..chunk_size {
      byte_at(bytes, chunk_size, c, o)
        == if c == chunk and offset <= o < offset + part.size {
          some(part[o - offset])
        } else {
          byte_at(old bytes, chunk_size, c, o)
        }
    }
  }

  at = chunk * chunk_size + offset
  bytes[at..at + part.size].copy_from(part)
}

pub fn Chain.missing(self) -> Int { @size - @written }

pub fn Pool.pieces(self, chain: Chain) -> Pieces {
  from self
  proved require @holds(chain)
  claim result.unread == chain.contents

  Pieces {
    pool: self,
    chunk: chain.first,
    bytes_left: chain.written,
    order: chain.order,
    unread: chain.contents,
  }
}

pub Pieces is Iterator {
  fn next(edit self) -> [u8]? {
    claim if result is some(piece) {
      piece.size > 0 and old @unread == piece + @unread
    } else {
      old @unread.size == 0
    }

    if @bytes_left == 0 { return none }
    count = min(@bytes_left, @pool.chunk_size)
    at = @chunk * @pool.chunk_size
    @chunk = @pool.next[@chunk]
    @bytes_left -= count
    @order = proof_only(@order[1..])
    @unread = proof_only(@unread[count..])
    @pool.bytes[at..at + count]
  }
}
