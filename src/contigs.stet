// The sequences that are compared, and the strands that they can be read on.

// A, C, G and T are 0 to 3, as in a packed k-mer.
pub type Base = u8 where it <= unknown

// Stands for N and the other ambiguous letters. It matches nothing, not even itself.
pub const unknown: u8 = 4

pub data Contig { name: Text, bases: List<Base> }

pub table Strand | sign: Str {
  forward        | "+"
  reverse        | "-"
}

// A base's place in the assembly. Both numbers count from 0.
pub data Place { contig: Size, offset: Size }

pub Place is Ordered

pub spec fn Place.is_before(self, other: Place) -> Bool {
  @contig < other.contig or (@contig == other.contig and @offset < other.offset)
}

// Some bases in a row, on one contig.
pub data Stretch { start: Place, length: Size }

// The place just past its last base.
pub fn Stretch.end(self) -> Place { Place { ..@start, offset: @start.offset + @length } }

// How many bases are in both.
pub fn Stretch.shared_bases(self, other: Stretch) -> Size {
  if @start.contig != other.start.contig { return 0 }
  max(min(@end().offset, other.end().offset) - max(@start.offset, other.start.offset), 0)
}

pub spec fn Stretch.covers(self, start: Place, length: Int) -> Bool {
  start.contig == @start.contig
    and @start.offset <= start.offset
    and start.offset + length <= @start.offset + @length
}

pub spec fn Stretch.is_inside(self, contigs: [Contig]) -> Bool {
  @start.contig < contigs.size and @start.offset + @length <= contigs[@start.contig].bases.size
}
