// One block of memory, cut into equal chunks that are linked into chains. Any free chunk can serve
// any segment, so segments of different sizes never fragment the block.

pub type ChunkSize = Int where 1 <= it <= 1 << 56

// `next` links each chunk to the one after it in its chain. The free chunks are a chain too. A
// chain's length is always known, so its last link is never followed.
pub type Pool {
  bytes: List<u8>,
  next: List<Size>,
  chunk_size: ChunkSize,
  first_free: Size,
  pub readonly free_chunks: Size,
}

// A run of bytes in a Pool. It can't be copied, so it can't be released twice or read afterward.
pub unique type Chain {
  pub readonly size: Size,
  pub readonly written: Size,
  pub readonly chunks: Size,
  first: Size,
  last: Size,
  current: Size,  // The chunk that gets the next byte.
}

// Reads a chain a chunk at a time, without copying it.
pub type Pieces { pool: read Pool, chunk: Size, bytes_left: Size }

pub fn Pool.new(chunks: Size, chunk_size: ChunkSize) -> Pool {
  Pool {
    bytes: List.filled(chunks * chunk_size, u8(0)),
    next: List.filled_by(chunks, chunk => Size(chunk + 1)),
    chunk_size,
    first_free: 0,
    free_chunks: chunks,
  }
}

pub fn Pool.capacity(self) -> Size { @bytes.size }

pub fn Pool.chunks_for(self, size: Size) -> Size { size.ceil_div(@chunk_size) }

// Sets aside a chain for `size` bytes, so that writing them can't run out of memory.
pub fn Pool.reserve(edit self, size: Size) -> Chain {
  require size > 0, @chunks_for(size) <= @free_chunks

  chunks = @chunks_for(size)
  first = @first_free
  var last = first
  for _ in 1..chunks { last = @next[last] }

  @first_free = @next[last]
  @free_chunks -= chunks
  Chain { size, written: 0, chunks, first, last, current: first }
}

// Takes constant time, since the whole chain is spliced onto the free one.
pub fn Pool.release(edit self, take chain: Chain) {
  @next[chain.last] = @first_free
  @first_free = chain.first
  @free_chunks += chain.chunks
}

pub fn Pool.append(edit self, edit chain: Chain, bytes: [u8]) {
  require bytes.size <= chain.missing()

  var rest = bytes, offset = chain.written % @chunk_size
  while not rest.is_empty() {
    decreases rest.size

    count = min(rest.size, @chunk_size - offset)
    at = chain.current * @chunk_size + offset
    @bytes[at..at + count].copy_from(rest[..count])
    if offset + count == @chunk_size { chain.current = @next[chain.current] }
    rest = rest[count..]
    offset = 0
  }

  chain.written += bytes.size
}

pub fn Chain.missing(self) -> Int { @size - @written }

pub fn Pool.pieces(self, chain: Chain) -> Pieces {
  from self

  Pieces { pool: self, chunk: chain.first, bytes_left: chain.written }
}

pub Pieces is Iterator {
  fn next(edit self) -> [u8]? {
    if @bytes_left == 0 { return none }
    count = min(@bytes_left, @pool.chunk_size)
    at = @chunk * @pool.chunk_size
    @chunk = @pool.next[@chunk]
    @bytes_left -= count
    @pool.bytes[at..at + count]
  }
}
