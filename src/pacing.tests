// A sound dump is stored whatever its parts' sizes are, and however its bytes are spread over time.
import server/scenarios { write_bytes }
import ./samples { dump, note }
import ./scenes { raw_upload, set_up, with_server }

with scenarios

// Each size is a count of the pieces that the upload is sent in, so a part may span many reads.
type Pieces = Int where 0 <= it <= 250
type PieceSize = Int where 1 <= it <= 50

data Shape { stripped: Pieces, kept: Pieces, memory: Pieces, gap: Pieces, last_field: Pieces }

test "a sound dump is stored, however many reads each of its parts takes" (
  shape: Shape,
  piece_size: PieceSize,
  is_reversed: Bool,
) {
  set_time_limit(2m)
  stripped = note("ENV", 1, "e".repeat(shape.stripped * piece_size))
  kept = note("CORE", 1, "k".repeat(shape.kept * piece_size))
  memory = "m".repeat(shape.memory * piece_size).into_bytes()
  file = dump([stripped, kept], [memory], "-".repeat(shape.gap * piece_size), is_reversed)

  with_server(() => {
    (admin, rig) = set_up()
    request = raw_upload(rig, file, "f".repeat(shape.last_field * piece_size))
    var reply = List<u8>()
    for piece in request.chunks(piece_size) {
      if reply.is_empty() { reply.extend(write_bytes("rig", piece, 200ms).bytes()) }
    }

    expect reply.starts_with("HTTP/1.1 201")
    id = admin.get("/apps/editor/dumps").text_at("dumps.0.id")
    expect admin.get("/apps/editor/dumps/{id}/file").bytes()
      == dump([kept], [memory], "", is_reversed)
  })
}
