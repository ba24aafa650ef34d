import ./model
import ./samples { assembly }

type Length = Int where 1 <= it <= 80

test "two stretches have one fingerprint just if they match, on either strand" (
  steps: [model.Step; 6],
  seed: u8,
  length: Length,
) {
  sequences = model.grown(steps, seed)
  contigs = assembly(sequences)
  prints = Fingerprints(contigs, length)
  var by_word = Map<Text, u64>(), by_print = Map<u64, Text>()
  for contig, forward in sequences {
    for strand in Strand.all {
      letters = if strand == :forward { forward } else { model.reverse_complement(forward) }
      for from in 0..letters.size {
        print = prints.of(contig, strand, from) else {
          expect from + length > letters.size
          continue
        }

        word = letters[from..from + length]
        if word.has('N') { continue }
        expect by_word.get_or_insert(word, print) == print
        expect by_print.get_or_insert(print, word) == word
      }
    }
  }
}

test "stretches that have an N differ, even if they read alike" {
  contigs = assembly(["ACNGT".repeat(2)])
  prints = Fingerprints(contigs, 5)
  strand = each(Strand.all)
  expect prints.of(0, strand, 0) != prints.of(0, strand, 5)
}
