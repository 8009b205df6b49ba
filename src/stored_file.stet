// Reads a stored dump's file back, and fails with 503 if it's damaged or gone.
//
// server/attachments keeps a file's name to itself, and gives up its bytes only by sending them to
// a client. So the server is its own client, on a second port that's open only to this machine.
// That port sends a file just for a ticket, which is random and lasts only as long as its reader.
import codec
import error
import net
import settings
import sha256
import tasks
import server/attachments { File }
import server/auth
import server/http { Request, SignedIn }
import server/verbs { Verbs }
import ./container { Head, is_head_of }
import ./incoming { Incoming }
import ./state { database }

const chunk_size = 1 << 20

// Either end waits this long for the other, which may be waiting for a slow disk.
const max_silence = 10m

pub data ReadingPort { number: net.Port }

// Finds a free port beforehand, since every core has to be given the same one.
pub fn ReadingPort.choose(main_port: net.Port) -> ReadingPort {
  loop {
    free = net.LocalPort.of_conn(net.listen("127.0.0.1", 0)) else panic("a TCP listener has a port")
    if free != main_port.number() { return ReadingPort { number: net.Port(free) } }
  }
}

// The files that are being read, by their tickets' hashes.
pub type OpenTickets { files: Map<Text, File> = Map() }

pub fn OpenTickets.new() -> OpenTickets { OpenTickets {} }

fn OpenTickets.add(edit self, hash: Str, file: File) { @files[hash] = file }

fn OpenTickets.remove(edit self, hash: Str) { _ = @files.swap_remove(hash) }

fn OpenTickets.file_for(self, hash: Str) -> File? { @files.get(hash) }

pub locked port Tickets = OpenTickets { add, remove, file_for }

unique type Ticket { hash: Text } cleanup Tickets.remove(hash)

pub fn add_routes(edit router: http.Router<Text>) {
  port = settings.Given<ReadingPort>.get().number
  router.on_port("127.0.0.1", port, sign_in, side => {
    options = http.Options { write_timeout: max_silence }
    side.with(options, group => group.stream("GET /file", send_to_reader))
  })
}

fn sign_in(request: http.SignInRequest) -> auth.SignIn<Text> {
  // allow(refused): This port's one route only reads.
  auth.by_hash(request.bearer(), digest => {
    hash = codec.hex(digest)
    if Tickets.file_for(hash) is none { :unknown } else { :found(hash, 0) }
  })
}

pub fn send_to_reader(reader: SignedIn<Text>, edit out: http.Stream, request: Request) {
  file = error.found(Tickets.file_for(reader.id))
  attachments.send(
    request,
    database.upload_folder(),
    file,
    "application/octet-stream",
    "dump",
    edit out,
  )
}

pub type Reader { ticket: Ticket, connection: net.Conn, left: Size, arrived: List<u8> }

pub fn Reader.new(file: File) -> Reader {
  token = codec.hex(Random.bytes(32))
  ticket = Ticket { hash: codec.hex(sha256.sha256(token)) }
  Tickets.add(ticket.hash, file)

  port = settings.Given<ReadingPort>.get().number
  connection = net.connect("127.0.0.1", port) catch _ { fail unreadable() }
  connection.add(
    "GET /file HTTP/1.1\r\nhost: localhost\r\nconnection: close\r\nauthorization: Bearer {token}\r\n\r\n"
  ) catch _ {
    fail unreadable()
  }

  var reply = List<u8>()
  loop {
    if reply.find_bytes("\r\n\r\n") is some(end) {
      if not reply.starts_with("HTTP/1.1 200") { fail unreadable() }
      return Reader { ticket, connection, left: file.blob.size, arrived: copy reply[end + 4..] }
    }

    receive(connection, edit reply)
  }
}

// Returns the file's next bytes, or none at its end.
pub fn Reader.next(edit self) -> List<u8>? {
  if @left == 0 { return none }

  var chunk = replace(edit @arrived, [])
  while chunk.is_empty() { receive(@connection, edit chunk) }
  if chunk.size > @left { fail unreadable() }
  @left -= chunk.size
  chunk
}

// The store checks each part of a file before it sends it, and hangs up at one that's damaged.
fn receive(connection: net.Conn, edit into: List<u8>) {
  outcome = tasks.limit_waits(max_silence, () => net.Net.read(connection, edit into, chunk_size))
  if outcome is not :ok(_) { fail unreadable() }
}

pub fn unreadable() -> error.Error { error.unavailable("a dump's file can't be read") }

pub fn read_head(file: File) -> Head {
  claim before Reader.new(source) { source == file }
  claim if succeeds {
    last Incoming.fill(_, bytes, _, _) returned _ and is_head_of(result, bytes)
  }

  var reader = Reader(file), stored = Incoming(), start = List<u8>()
  stored.fill(edit start, container.header_size, () => reader.next())
  size = container.head_size(start) catch _ { fail unreadable() }
  stored.fill(edit start, size, () => reader.next())
  container.read_head(start) catch _ { fail unreadable() }
}
