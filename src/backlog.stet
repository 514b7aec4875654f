// A queue of bytes that keeps only its two ends in memory.
import file_changes
import io

// The bytes are `front[taken..]`, then the file's chunks, and then `back`. The file is a ring with
// room for `max_chunks`. It has no name, so it's gone once it's dropped, or if the server dies.
pub type Backlog {
  folder: Path,
  chunk_size: Size,
  max_chunks: Size,
  front: List<u8> = [],
  taken: Size = 0,
  file: io.File? = none,
  first_chunk: Size = 0,
  chunk_count: Size = 0,
  back: List<u8> = [],
}

pub fn Backlog.new(folder: Path, chunk_size: Size, max_chunks: Size) -> Backlog {
  Backlog { folder, chunk_size, max_chunks }
}

pub fn Backlog.add(edit self, bytes: [u8]) { @back.extend(bytes) }

// Moves what was added to the disk, apart from less than a chunk. Returns false if it's full. No
// byte is lost if this fails.
pub fn Backlog.make_room(edit self) -> Bool {
  while @back.size >= @chunk_size {
    if @chunk_count == @max_chunks { return false }
    if @file is none { @file = file_changes.create_unnamed(@folder) }
    @open_file().write_at(@offset_of(@chunk_count), @back[..@chunk_size])
    @back.remove_range(0, @chunk_size)
    @chunk_count += 1
  }

  true
}

// Makes `loaded` return at least `size` bytes, or all of them if there are fewer.
pub fn Backlog.load(edit self, size: Size) {
  while @loaded().size < size and (@chunk_count > 0 or not @back.is_empty()) {
    next = if @chunk_count > 0 { @take_chunk() } else { replace(edit @back, []) }
    @front.remove_range(0, replace(edit @taken, 0))
    @front.append(next)
  }
}

pub fn Backlog.loaded(self) -> [u8] { @front[@taken..] }

pub fn Backlog.skip(edit self, size: Size) {
  require size <= @loaded().size

  @taken += size
}

fn Backlog.take_chunk(edit self) -> List<u8> {
  chunk = @open_file().read_exact(@offset_of(0), @chunk_size) else panic("the chunk was written")
  @first_chunk += 1
  @chunk_count -= 1
  if @chunk_count == 0 {
    @file = none
    @first_chunk = 0
  }

  chunk
}

fn Backlog.offset_of(self, chunk: Size) -> Int {
  (@first_chunk + chunk) % @max_chunks * @chunk_size
}

fn Backlog.open_file(self) -> read io.File { @file else panic("chunks have a file") }
