// Reads a stored dump's file back. The store checks what it reads, and fails with 503 if the file
// is damaged or gone.
import server/attachments { File }
import server/blobs
import ./container { Head }
import ./state { database }

pub fn read_head(file: File) -> Head {
  header = read(file, 0, container.header_size)
  size = container.head_size(header) catch _ { panic("a dump was stored with a bad header") }
  head = read(file, 0, size)
  container.read_head(head) catch _ { panic("a dump was stored with a bad header") }
}

fn read(file: File, from: Size, upto: Size) -> List<u8> {
  var bytes = List<u8>()
  blobs.read(database.upload_folder(), file.blob, from, upto, chunk => bytes.extend(chunk))
  bytes
}
