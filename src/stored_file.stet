// Reads a stored dump's file back. The store checks what it reads, and fails with 503 if the file
// is damaged or gone.
import server/attachments { File }
import server/blobs
import ./container { Head, is_head_of }
import ./state { database }

const chunk_size = 1 << 20

pub type Reader { file: File, at: Size = 0 }

pub fn Reader.new(file: File) -> Reader { Reader { file } }

// Returns the file's next bytes, or none at its end.
pub fn Reader.next(edit self) -> List<u8>? {
  if @at == @file.blob.size { return none }

  upto = min(@at + chunk_size, @file.blob.size)
  chunk = read(@file, @at, upto)
  @at = upto
  chunk
}

pub fn read_head(file: File) -> Head {
  claim if succeeds {
    last read(source, from, _) returned bytes
      and source == file
      and from == 0
      and is_head_of(result, bytes)
  }

  header = read(file, 0, container.header_size)
  size = container.head_size(header) catch _ { panic("a dump was stored with a bad header") }
  head = read(file, 0, size)
  container.read_head(head) catch _ { panic("a dump was stored with a bad header") }
}

// server/attachments can only send a file, and leaves reading one to server/blobs.
fn read(file: File, from: Size, upto: Size) -> List<u8> {
  var bytes = List<u8>()
  blobs.read(database.upload_folder(), file.blob, from, upto, chunk => bytes.extend(chunk))
  bytes
}
