import codec

// Python's wave module wrote these bytes.
test "two frames make the file that another writer makes, with a loud sample held at the limit" {
  expect codec.hex(header(2, 44100) + frames([0.0, -0.25], [1.0, -3.0]))
    == "524946462c00000057415645666d7420100000000100020044ac000010b10200040010006461746108000000"
      + "0000ff7f00e00180"
}
