import codec

test "matches a file that was put together with zlib" {
  expect codec.hex(encode(2, [0, 1], [0xff8000, 0x0000ff]))
    == [
      "89504e470d0a1a0a",
      "0000000d4948445200000002000000010803000000c3fc8fb8",
      "00000006504c5445ff80000000ffdd474d1c",
      "0000000b4944415478016360600400000400028b2f3c13",
      "0000000049454e44ae426082",
    ].join("")
}
