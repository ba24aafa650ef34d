fn parse(text: Str) -> List<Contig> {
  var reader = Reader.new()
  for line in text.lines() { reader.add_line(line) }
  reader.finish()
}

test "joins a contig's lines, and names it by its header's first word" {
  expect parse("\n>one a plasmid\nAC\nG T \n\n>empty\n> two\nTT\n") == [
    Contig { name: "one", bases: [0, 1, 2, 3] },
    Contig { name: "empty", bases: [] },
    Contig { name: "two", bases: [3, 3] },
  ]
}

test "lower case and RNA are read as the same bases" {
  expect parse(">a\nacgtUu")[0].bases == [0, 1, 2, 3, 3, 3]
}

test "an ambiguous letter keeps its place" {
  expect parse(">a\nANnRYSWKMBDHVXC")[0].bases == [0, 4, 4, 4, 4, 4, 4, 4, 4, 4, 4, 4, 4, 4, 1]
}

test "refuses what isn't an assembly" {
  expect parse("ACGT") fails :no_header
  expect parse("> \nACGT") fails :no_name
  expect parse(">a x\nAC\n>a y\nGT") fails :repeated_name("a")
  expect parse(">protein\nMKLV") fails :not_a_base('L')
  expect parse(">aligned\nAC-T") fails :not_a_base('-')
  expect parse(each("", ">a\n>b\n")) fails :no_bases
}

test "a byte that can't be printed is shown by its number" {
  expect Problem.not_a_base('L').message() == "L isn't a base"
  expect Problem.not_a_base(0x1b).message() == "the byte 0x1b isn't a base"
}
