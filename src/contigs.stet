// The sequences that are compared, and the strands that they can be read on.

// A, C, G and T are 0 to 3, as in a packed k-mer.
pub type Base = u8 where it <= unknown

// Stands for N and the other ambiguous letters. It matches nothing, not even itself.
pub const unknown: u8 = 4

pub data Contig { name: Text, bases: List<Base> }

pub table Strand | sign: Str {
  forward        | "+"
  reverse        | "-"
}

// A base's place in the assembly. Both numbers count from 0.
pub data Place { contig: Size, offset: Size }

pub Place is Ordered

pub spec fn Place.is_before(self, other: Place) -> Bool {
  @contig < other.contig or (@contig == other.contig and @offset < other.offset)
}
