test "ranges are packed in the file's order, wherever the chunks end" {
  input = "..abc.d..efg."
  var packer = Packer([
    Range { offset: 9, size: 3 },
    Range { offset: 2, size: 3 },
    Range { offset: 3, size: 0 },
    Range { offset: 6, size: 1 },
  ])
  var output = List<u8>()
  for chunk in input.bytes.chunks(each(1..=13)) {
    output.append(packer.push(chunk))
    expect packer.push([]) == []
  }

  expect output == "abcdefg".bytes
  expect packer.targets.map(target => (target.offset, target.size))
    == [(4, 3), (0, 3), (0, 0), (3, 1)]
}

test "with no ranges, nothing is copied" {
  var packer = Packer([])
  expect packer.push("abc") == [] and packer.input_size == 3
}
