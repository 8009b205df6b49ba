// Reads a stored dump's file back, and fails with 503 if it's damaged or gone.
//
// server/attachments keeps a file's name to itself, and gives up its bytes only by sending them to
// a client. So the server is its own client, on a second port that's open only to this machine.
// That port sends a file just for a ticket, which is random and lasts only as long as its reader.
//
// A file is also gone if a repeat or a strip has replaced it, or its dump was deleted or moved,
// since its record was read. So after a failure, each route looks at the record again, and answers
// 404 if there's none. If it has another file, they differ on purpose, and each says why:
// - A strip is done, and answers with that record.
// - A move begins again, unless it may have been saved.
// - A download begins again, unless its reply has begun.
import codec
import error
import net
import settings
import sha256
import tasks
import server/attachments { File }
import server/auth
import server/http { Request, SignedIn }
import server/verbs { Verbs }
import ./container { Head, is_head_of }
import ./incoming { Incoming }
import ./memory
import ./rooms { Budget, Room }
import ./state { database }

const chunk_size = 256 << 10

// Either end waits this long for the other, which may be waiting for a slow disk.
const max_silence = 10m

pub data ReadingPort { number: net.Port }

// Finds a free port beforehand, since every core has to be given the same one.
pub fn ReadingPort.choose(main_port: net.Port) -> ReadingPort {
  loop {
    free = net.LocalPort.of_conn(net.listen("127.0.0.1", 0)) else panic("a TCP listener has a port")
    if free != main_port.number() { return ReadingPort { number: net.Port(free) } }
  }
}

// The files that are being read, by their tickets' hashes.
pub type OpenTickets { files: Map<Text, File> = Map() }

// By these four claims, a ticket finds the file that it was added with until it's removed, and
// any other finds none.
pub fn OpenTickets.new() -> OpenTickets {
  claim result.files.is_empty()

  OpenTickets {}
}

fn OpenTickets.add(edit self, hash: Str, file: File) {
  claim every key: Text {
    @files.get(key) == if key == hash { some(file) } else { (old @files).get(key) }
  }

  @files[hash] = file
}

fn OpenTickets.remove(edit self, hash: Str) {
  claim every key: Text {
    @files.get(key) == if key == hash { none } else { (old @files).get(key) }
  }

  _ = @files.swap_remove(hash)
}

fn OpenTickets.file_for(self, hash: Str) -> File? {
  claim result == @files.get(hash)

  @files.get(hash)
}

pub locked port Tickets = OpenTickets { add, remove, file_for }

unique type Ticket { hash: Text } cleanup Tickets.remove(hash)

// The second port's caller. The main port's are of another type, so neither port can be given the
// other's routes.
type Bearer { ticket_hash: Text }

spec fn is_reading_port(port: net.Port?) -> Bool {
  any settings.Given<ReadingPort>.get returned given { port == given.number }
}

pub fn add_routes(edit router: http.Router<Text>) {
  // It opens one port, to this machine alone, and that has one route, which asks for a ticket.
  claim before http.Router<Text>.on_port(_, host, port) {
    host == "127.0.0.1" and is_reading_port(port) and http.Router.on_port never called
  }

  claim before http.Router.adds(_, route, _) {
    route.text == "GET /file" and route.entry is :credential
  }

  // It adds nothing to the main port.
  claim http.Router<Text>.adds never called

  port = settings.Given<ReadingPort>.get().number
  router.on_port("127.0.0.1", port, sign_in, side => {
    options = http.Options { write_timeout: max_silence }
    side.with(options, group => group.stream("GET /file", send_to_reader))
  })
}

fn sign_in(request: http.SignInRequest) -> auth.SignIn<Bearer> {
  claim last auth.by_hash_with_id<Bearer> returned found and identical(found, result)

  // allow(refused): This port's one route only reads.
  auth.by_hash_with_id(request.bearer(), find_bearer, bearer => bearer.ticket_hash)
}

fn find_bearer(take digest: [u8; 32]) -> auth.LookupResult<Bearer> {
  // A caller is known by the hash of the ticket that they showed, and only while it's open.
  claim if result is :found(bearer, _) {
    bearer.ticket_hash == codec.hex(digest)
      and Tickets.file_for(bearer.ticket_hash) returned some(_)
  }

  ticket_hash = codec.hex(digest)
  if Tickets.file_for(ticket_hash) is none { :unknown } else { :found(Bearer { ticket_hash }, 0) }
}

fn send_to_reader(reader: SignedIn<Bearer>, edit out: http.Stream, request: Request) {
  claim before attachments.send(_, _, file, _, _, _) {
    last Tickets.file_for(reader.id.ticket_hash) returned issued_for and issued_for == file
  }

  claim never uses files except [attachments.send]

  file = error.found(Tickets.file_for(reader.id.ticket_hash))
  attachments.send(
    request,
    database.upload_folder(),
    file,
    "application/octet-stream",
    "dump",
    edit out,
  )
}

pub type Reader { room: Room, ticket: Ticket, connection: net.Conn, left: Size, arrived: List<u8> }

pub fn Reader.new(file: File, budget: Budget) -> Reader {
  // It issues one ticket, which is for this file and is made of 32 random bytes.
  claim before Tickets.add(hash, issued_for) {
    issued_for == file
      and Tickets.add never called
      and any Random.bytes(size) returned secret {
        size == 32 and hash == codec.hex(sha256.sha256(codec.hex(secret)))
      }
  }

  // It connects only to the second port.
  claim before net.connect(host, port) { host == "127.0.0.1" and is_reading_port(port) }
  claim never uses net.Net.connect except [net.connect]

  room = budget.wait_for(:buffers, memory.reader_bytes)
  token = codec.hex(Random.bytes(32))
  ticket = Ticket { hash: codec.hex(sha256.sha256(token)) }
  Tickets.add(ticket.hash, file)

  port = settings.Given<ReadingPort>.get().number
  connection = net.connect("127.0.0.1", port) catch _ { fail unreadable() }
  connection.add(
    "GET /file HTTP/1.1\r\nhost: localhost\r\nconnection: close\r\nauthorization: Bearer {token}\r\n\r\n"
  ) catch _ {
    fail unreadable()
  }

  var reply = List<u8>()
  loop {
    if reply.find_bytes("\r\n\r\n") is some(end) {
      if not reply.starts_with("HTTP/1.1 200") { fail unreadable() }
      return Reader {
        room,
        ticket,
        connection,
        left: file.blob.size,
        arrived: copy reply[end + 4..],
      }
    }

    receive(connection, edit reply)
  }
}

// Returns the file's next bytes, or none at its end.
pub fn Reader.next(edit self) -> List<u8>? {
  if @left == 0 { return none }

  var chunk = replace(edit @arrived, [])
  while chunk.is_empty() { receive(@connection, edit chunk) }
  if chunk.size > @left { fail unreadable() }
  @left -= chunk.size
  chunk
}

// The store checks each part of a file before it sends it, and hangs up at one that's damaged.
fn receive(connection: net.Conn, edit into: List<u8>) {
  outcome = tasks.limit_waits(max_silence, () => net.Net.read(connection, edit into, chunk_size))
  if outcome is not :ok(_) { fail unreadable() }
}

pub fn unreadable() -> error.Error { error.unavailable("a dump's file can't be read") }

// Fails if any part of the file is damaged.
pub fn check_whole(file: File, budget: Budget) {
  claim before Reader.new(source) { source == file }
  claim if succeeds { last Reader.next returned none }
  claim never uses http.ServerTransport  // So what it reads isn't sent to the client.

  var reader = Reader(file, budget)
  while reader.next() is not none {}
}

pub fn read_head(file: File, budget: Budget) -> Head {
  claim before Reader.new(source) { source == file }
  claim if succeeds {
    last Incoming.fill(_, bytes, _, _) returned _ and is_head_of(result, bytes)
  }

  var reader = Reader(file, budget), stored = Incoming(), start = List<u8>()
  stored.fill(edit start, container.header_size, () => reader.next())
  size = container.head_size(start) catch _ { fail unreadable() }
  _room = budget.wait_for(:tables, memory.table_bytes(size, []))
  stored.fill(edit start, size, () => reader.next())
  container.read_head(start) catch _ { fail unreadable() }
}
