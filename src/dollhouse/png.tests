import codec

// The expected bytes were made with Python's zlib.
test "a picture of two pixels is written as another library writes it" {
  expect codec.hex(encode([[255, 0, 0], [1, 2, 3]]))
    == "89504e470d0a1a0a0000000d494844520000000100000002080200000016e3217000000013494441"
      + "547801010800f7ff00ff000000010203070b010606ce2e320000000049454e44ae426082"
}
