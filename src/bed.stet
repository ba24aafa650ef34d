// Reads a line of BED.
import ./features { Feature, Problem, checked_range, parse_strand }

// None for a feature with no length, such as the site of an insertion.
pub fn feature(fields: [Str]) -> Feature? {
  [_, from, to, ..] = fields else fail Problem.not_a_feature
  (start, end) = checked_range(
    from.to_int() else fail Problem.not_a_feature,
    to.to_int() else fail Problem.not_a_feature,
  )
  if start == end { return none }
  name = if fields.get(3) is some(given) and given != "." { given } else { "" }
  strand = if fields.get(5) is some(sign) and sign != "" { parse_strand(sign) } else { none }
  Feature { kind: :gene, name, start, end, strand }
}
