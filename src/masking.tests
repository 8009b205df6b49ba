import ./samples { masked }

fn mask_file(file: [u8], segments: [Range], wanted: [Text], chunk_size: Int) -> List<u8> {
  var masker = Masker(segments, wanted.map(prefix => copy prefix.bytes)), stored = List<u8>()
  for chunk in file.chunks(chunk_size) {
    var bytes = copy chunk
    masker.push(edit bytes)
    stored.append(bytes)
  }

  expect masker.bytes_masked == samples.count_changes(file, stored)
  stored
}

fn mask_segment(segment: Str, wanted: [Text]) -> Text {
  whole = Range { offset: 0, size: u64(segment.size) }
  mask_file(segment, [whole], wanted, each(1, 4, 1_000)).utf8_lossy()
}

test "a prefix covers what follows it, up to a NUL or the segment's end" {
  expect mask_segment("TOKEN=a TOKEN=b\0token=c\0TOKEN=\0TOKEN=d*e", ["TOKEN="])
    == "TOKEN=*********\0token=c\0TOKEN=\0TOKEN=***"
}

test "the prefix that ends first covers the rest of another, in either order" {
  wanted: List<Text> = ["MY_KEY_ID=", "KEY"]
  expect mask_segment("MY_KEY_ID=1\0MY_ID=2", each(wanted, wanted.reversed()))
    == "MY_KEY*****\0MY_ID=2"
}

test "neither a prefix nor its cover goes on into the next segment, or into a note" {
  file = "PW=aPW=bPW=cPW=d"
  segments = [(14, 2), (0, 4), (9, 0), (8, 4), (12, 2)].map(((offset, size)) => Range {
    offset: u64(offset),
    size: u64(size),
  })

  expect mask_file(file, segments, ["PW="], each(1..=16)) == "PW=*PW=bPW=*PW=d".bytes
}

// A filler is long enough that secrets fall anywhere in the finder's blocks.
type Part = a | b | star | nul | filler(u16)

fn text_of(parts: [Part]) -> Text {
  parts
    .map(part => match part {
      :a => Text("a")
      :b => "b"
      :star => "*"
      :nul => "\0"
      :filler(size) => ".".repeat(Int(size) % 20_000)
    })
    .join("")
}

test "each segment is masked as the slow way does it, however the file is split" (
  drawn: [([Part; 12], Bool); 3],
  chunk_size: u16,
) {
  wanted: List<Text> = ["aab", "ab.", "baaba", "b..a"]
  var file = List<u8>(), expected = List<u8>(), segments = List<Range>()
  for (parts, is_segment) in drawn {
    text = text_of(parts)
    if is_segment {
      segments.insert(0, Range { offset: u64(file.size), size: u64(text.size) })
    }

    file.extend(text)
    expected.append(masked(text, if is_segment { wanted } else { [] }))
  }

  expect mask_file(file, segments, wanted, each(Int(chunk_size) + 1, 1 << 20)) == expected
}

test "a secret is masked wherever it lies against the end of a block" {
  secret = "x".repeat(each(3, 40_000))
  for before in prefixes.block_size - 12..=prefixes.block_size {
    (filler, tail) = (".".repeat(before), "\0{".".repeat(40_000)}")
    expect mask_file(
      "{filler}TOKEN={secret}{tail}",
      [Range { offset: 0, size: 1 << 20 }],
      ["TOKEN="],
      1 << 20,
    ) == "{filler}TOKEN={"*".repeat(secret.size)}{tail}".bytes
  }
}
