// Reads contigs from a FASTA file, a line at a time.
import ./contigs { Base, Contig, unknown }

pub type Problem = no_header | no_name | repeated_name(Text) | not_a_base(u8) | no_bases

pub fn Problem.message(self) -> Text {
  match self {
    :no_header => "expected a FASTA header, which begins with >"
    :no_name => "the header has no name"
    :repeated_name(name) => "there's already a contig named {name}"
    :not_a_base(byte) if byte is '!'..='~' => "{Char(byte)} isn't a base"
    :not_a_base(byte) => "the byte 0x{Int(byte).hex(2)} isn't a base"
    :no_bases => "the file has no bases"
  }
}

pub type Reader { contigs: List<Contig>, names: Set<Text> }

pub fn Reader.new() -> Reader { Reader { contigs: [], names: Set() } }

pub fn Reader.add_line(edit self, line: [u8]) {
  if line.trim().is_empty() { return }
  if line.strip_prefix(">") is some(header) { return @start_contig(header) }
  edit contig = @contigs.last() else fail Problem.no_header
  for letter in line {
    if base_by_letter[letter] is some(base) {
      contig.bases.push(base)
    } else if not letter.is_space() {
      fail Problem.not_a_base(letter)
    }
  }
}

fn Reader.start_contig(edit self, header: [u8]) {
  first_word = header.words().first() else fail Problem.no_name
  name = first_word.utf8_lossy()
  if @names.has(name) { fail Problem.repeated_name(name) }
  @names.add(name)
  @contigs.push(Contig { name, bases: [] })
}

pub fn Reader.finish(take self) -> List<Contig> {
  if @contigs.all(contig => contig.bases.is_empty()) { fail Problem.no_bases }
  take @contigs
}

const base_by_letter: List<Base?> = List.filled_by(256, byte => base_of(u8(byte).lower_ascii()))

fn base_of(letter: u8) -> Base? {
  match letter {
    'a' => 0
    'c' => 1
    'g' => 2
    't' | 'u' => 3
    else => if "nxryswkmbdhv".has(letter) { unknown } else { none }
  }
}
