fn read_all(bytes: [u8]) -> List<List<u16>> {
  var input = cursor.new(bytes), index = Index()
  views = read(edit input, edit index)
  expect input.is_at_end()
  views
}

fn written(views: [List<u16>]) -> List<u8> {
  var out = List<u8>()
  write(views, edit out)
  out
}

test "the format, worked by hand" {
  // The differences are 1, 0 and -1, which become 2, 0 and 1.
  expect written([[], [300, 301, 301, 300]]) == [2, 0, 4, 44, 1, 0b1101_1001, 0xff, 0xff, 0xff, 15]
}

test "any views come back exactly" (views: List<List<u16>>) {
  expect read_all(written(views)) == views
}

test "the largest jumps come back exactly" {
  views = [[u16(0), 65_535, 32_767, 0, 32_768, 65_534].repeat(50)]
  expect read_all(written(views)) == views
}

test "a false count or size is refused before it takes memory" {
  huge: List<u8> = [0xff, 0xff, 0xff, 0xff, 0xff, 0x7f]
  expect read_all(huge) fails _
  expect read_all([u8(1)].list() + huge + [0, 0, 0xff]) fails _
}
