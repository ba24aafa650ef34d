// Reads the ninth column of a line of GFF3 or GTF.

pub type Attributes { entries: List<Str> }

// A semicolon inside GTF's quotes doesn't end an attribute. In GFF3, a quote means nothing.
pub fn Attributes.new(column: Str) -> Attributes {
  var entries = List<Str>(), start = 0, is_quoted = false
  is_gtf = not column.cut('"').0.has('=')
  for at, byte in column.bytes {
    if byte == '"' and is_gtf { is_quoted = not is_quoted }
    if byte == ';' and not is_quoted {
      entries.push(column[start..at].trim())
      start = at + 1
    }
  }

  entries.push(column[start..].trim())
  entries.retain(entry => not entry.is_empty())
  Attributes { entries }
}

pub fn Attributes.get(self, key: Str) -> Text? { (try @find(key)).decoded() }

// A line may have several parents, with commas between them.
pub fn Attributes.first_parent(self) -> Text? {
  parents = try @find("Parent")
  Value { ..parents, written: parents.written.cut(',').0 }.decoded()
}

data Value { written: Str, is_escaped: Bool }

fn Value.decoded(self) -> Text? {
  if @written.is_empty() { none } else if @is_escaped { unescaped(@written) } else { @written }
}

// GFF3 writes an attribute as key=value, and GTF as key "value". An empty value counts as none.
fn Attributes.find(self, key: Str) -> Value? {
  for entry in @entries {
    rest = entry.strip_prefix(key) else continue
    value = match rest.get(0) else continue {
      '=' => Value { written: rest[1..], is_escaped: true }
      ' ' | '"' => Value { written: rest.trim_start().trim_chars("\""), is_escaped: false }
      else => continue
    }

    if not value.written.is_empty() { return value }
  }

  none
}

// AUGUSTUS writes a gene's ID as one bare word.
pub fn Attributes.id(self) -> Text? {
  if @entries is [word] and word != "." and word.find_in(not_in_a_word) is none { return word }
  @get("ID")
}

const not_in_a_word = ascii_set(" =\"")

pub fn Attributes.name(self) -> Text? {
  for key in ["Name", "gene", "gene_name", "locus_tag", "gene_id"] {
    if @get(key) is some(name) { return name }
  }

  @id()
}

// Many files have a % that isn't an escape, which is left as it is.
pub fn unescaped(text: Str) -> Text { text.percent_decode() else text }
