// Reads an upload's multipart form, which has a build and a signature, and then one dump.
import error
import multipart
import server/http { Request }
import ./incoming { Source }
import ./memory
import ./rooms
import ./state { Label }

pub type UploadForm {
  pub readonly build: Label,
  pub readonly signature: Label,
  parts: multipart.Reader,
  fields: FieldCount = FieldCount {},
}

// Reads the body as far as the dump's first byte.
pub fn UploadForm.open(request: Request, max_size: Size, body: Source) -> UploadForm {
  var parts = multipart.form(request.header("content-type"), max_files: 1, max_bytes: max_size)
  var fields = FieldCount {}
  file = parts.next_file(() => fields.receive(body))
  _ = error.check_field(
    "dump",
    if file?.field_name == "dump" { file } else { none },
    "has to be a file",
  )
  (build, signature) = (label_in(edit parts, "build"), label_in(edit parts, "signature"))
  UploadForm { build, signature, parts }
}

// Returns the dump's next bytes, or none once the whole form has been read.
pub fn UploadForm.next(edit self, body: Source) -> List<u8>? {
  chunk = @parts.next_chunk(() => @fields.receive(body))
  @fields.bytes = 0
  chunk
}

fn label_in(edit parts: multipart.Reader, name: Str) -> Label {
  text = error.check_field(name, parts.field_so_far(name), "has to come before the dump")
  error.check_field(name, Label.of(text), "must have 1 to 1,000 bytes")
}

// What the form has taken since it last gave any of the dump. That's its text fields, for which the
// upload took no room.
data FieldCount { bytes: Size = 0 }

fn FieldCount.receive(edit self, body: Source) -> List<u8>? {
  if @bytes > memory.small_fields_bytes { rooms.refuse_if_short_of(memory.large_fields_margin) }
  chunk = try body()
  @bytes += chunk.size
  chunk
}
