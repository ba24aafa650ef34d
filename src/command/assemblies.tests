// The longer assemblies that the command's tests run on. Positions here count from 1.

// 600 bases of AAGAG with a few changes, between the two halves of an inversion.
pub const short_satellite = """
  >chr
  AACAACTTTAGCAAATTTTACGGTTAGGGACATTGCTGTTGCGCACTAAGCGCCTACAGCCGCGTAAATGACACAGTTGTACTTCTGTCA
  CACTCAAATCCATCAAAAGAACATAGTCTCACACATTCACAAATAATGTCTGTGCAATTTTCAGAGAAGAGAAGAGAAGAGAAGAGAAGA
  GAAGAGAAGAGAAGAGAAGAGAAGAGAAGAGAAGAGAAGAGAAGAGAAGAGAAGAGAAGAGAAGAGAAGAGAAGAGAAGAGAAGAGAAGA
  GAAGAGAAGAGAAGAGAAGAGAAGCGAAGAGAAGAGAAGAGAAGAGAAGAGAAGAGAAGAGAAGAGAAGAGAAGAGAAGAGAAGAGAAGA
  GAAGAGAAGAGAAGAGAAGAGAAGAGAAGAGAAGAGAAGAGAAGAGAAGAGAAGAGAAGAGAAGAGAAGAGAAGAGAAGAGAAGAGAAGA
  GACGAGAAGAGAAGAGAAGAGAAGAGAAGAGAAGAGAAGAGAAGAGAAGAGAAGAGAAGAGAAGAGAAGAGAAGAGAAGAGAAGAGAAGA
  GAAGAGAAGAGAAGAGAAGAGAAGAGAAGAGAAGAGAAGAGAAGAGAAGAGAAGAGAAGAGAACAGAAGAGAAGAGAAGAGAAGAGAAGA
  GAAGAGAAGAGAAGAGAAGAGAAGAGAAGAGAAGAGAAGAGAAGAGAAGAGAAGAGAAGAGAAGAGAAGAGAAGAGAAGAGAAGAGAAGA
  GAAGAGAAGAGAAGAGAAGAGAAGAGAAGACAAAATTGCACAGACATTATTTGTGAATGTGTGAGACTATGTTCTTTTGATGGATTTGAG
  TGTGACAGAAGTACAACTGTGTCATTTACGCGGCTGTAGGCGCTTAGTGCGCAACAGCAATGTCCCTAACCGTAAAATTTGCTAAAGTTG
  TTG
  """

// A contig of 640 bases, without the 18 where it has a copy of the bases just before.
pub const before_the_copy = """
  CGTCGGAGGTACATGATTGGAAGAAAACCTGGCGCCTTTGCACATCTCTTAATCTCAGTCACTTAAAATAGCAGAGACACTTCTACTGAT
  ACTCCAAGAGCCTCGTAATTAAGTATTGCAATAGCTGCAGAAGTGCTAA
  """
pub const after_the_copy = """
  TAGCGCTAGGTGGTTCGTTCTTGGCGGAGTTGCGGCTATAGCAGCGTCACGAATGCTCGACTTTCGCACTTGTCACCACGCCTTCAATAG
  GCTAACATAAAGCGGTTGACAACGACCGGGTCTTATGACGTCGTTTCGAGTGGATTTGTCTTCACGTCATATACTAAGGTGTCTAAGCGG
  GTGCCTTATTGGAGGGATGCTGCGAGCTTCCACTTCCAGTATAAAGCCGAGAGCAGCCCGAAGGGTGTAGTTCCTATTAAGCATCTACGA
  AGTTAGTGGAAAAGGGAAATTTAATCTCCGCGAGTACGCAAGATTGTGCGGTTCTGTTCTTGTTCGACCACGGATGCGGGCTGGTTAGGC
  CAACACTGGTGTGTAGTATACACGATCGGCCGGCGCAAAATCTGATTATCCTAGTGCTTGAGCAAGACGCCGCTGTTGAATTGCCGGGGT
  AATTTAACCGAGAAGGGCCACGTAATGTACCTC
  """

// Bases 6 to 66 have a copy with one changed and six added, and 77 to 106 have an exact one.
pub const diverged = """
  >c
  TTGAACAATGGGCGGTGTCAAGAGGATATTAAGGAGATGTACGGAATTCAGCGCCAACGCGGTGCAAAAAGAAGAGAATTTAGATGGGCT
  TACGGCCTCAGCTCTCGCAGATGGGCCCAATGGGCGGTGTCAAGAGGATATTCAGGAGATGTACGGACTTGAGCTTCAGCGCCAACGCGG
  TGCACTTTAGTGGGAGTAGGCGTTCATGTTCGCTGTAATTTAGATGGGCTTACGGCCTCAGCTCTCTAGG
  """

// Bases 2 to 35 are inverted at 41 to 74 with one changed, and 89 to 104 are repeated at once.
pub const hairpin_and_tandem = """
  >c
  AGTTGATCTACTGACGACAAGCCCCCTAACCCTTTCATTCAAAGGGTTAGGGGGCTTGGCGTCAGTAGATCAACAGGAACCATACACCTA
  CACCACTGTGGGGTTACACCACTGTGGGGTGTTCGT
  """

// Bases 2 to 68 of chr are inverted in pl, with two left out and one that's N.
pub const diverged_inversion = """
  >chr
  TAACACTTATGGATATCCATAGTGAGGATCATGCAGGGCAAAAAACCGGAACTTTCGACATTGTCTACTCTAAATCTCTATTTGTTTCTT
  CATCGTCCGGCGTATTGAG
  >pl
  CCTCATTCCCGTAGACAATGTCGAAAGTTCCGGTTTTGCCCTGCATGATCCTCANTATGGATATCCATAAGTGTTCGTAGATCTCG
  """

// Three stretches of a have copies, two in b and one in c.
pub const three_contigs = """
  >a
  AAACCACAGTTGTGGCATTTGATTTTATGCCCAGGATTTGCCACTTTGGGCATCCCAGATATCA
  >b
  CAACCACAGTTGTGGCATTTGCGGCAAATCCTGGGCATAAAA
  >c
  CTTTGGGCATCCCAGATATCCTTTATACACA
  """

// Each contig repeats parts of itself, and the two also share a stretch.
pub const chr_and_plasmid = """
  >chr
  AAGCGGTTGACAACGACCGGCGTCGGAGGTACATGATTGGAAGAAAACCTGGCGCCTTTGCACATCTCTTAATCTCAGTCGTCTTATGAC
  GTCGTCGTCGGAGGTACATGATTGGAAGAAAACCTGGCGCCTTTGCACATCTCTTAATCTCAGTCTTCGAGTGGATTAGAAGTGCTAACC
  AACGACTTGGGAAATGTAGCGCTAGGTGGTTCTGTCTTCACGTCATATACTAAGGTGTCTAAGCGGGTGCACTTAAAATAGCAGAGACAC
  TTCTACTGATACTCCAAGAGCTTATTGGAGGGATGCTGCGCCTCGTAATTAAGTATTGCAATAGCTGCAGCTTCCACTTCCAAGAAGTGC
  TAACCAACGACTTGGGAAATGTAGCGCTAGGTGGTTCGTATAAAGCCGAGAGCACTTAAAATAGCAGAGACACTTCTACTGATACTCCAA
  GAGAGCCCGAAGGGTGCAGCTATTGCAATACTTAATTACGAGGGTAGTTCCTATTAAGGTTCTTGGCGGAGTTGCGGCTATAGCAGCGTC
  ACGAATGCTCGACTTTCGCATCTACGAAGTTAGTGGAAAAGGGAAATTTAATCTCCGCGAGTACGCAAGATTGTGCGG
  >plasmid
  TTCTGTTCTTGTTCGGTTCTTGGCGGAGTTGCGGCTATAGCAGCGTCACGAATGCTCGACTTTCGACCACGGATGCACTTGTCACCACGC
  CTTCAATAGGCTAACATACGGGCTGGTTAGGCCAACACTGTATGTTAGCCTATTGAAGGCGTGGTGACAAGTGGTGTGTAGTATACACGA
  """

// Bases 1,051 to 1,140 are inverted at 1,201 to 1,290 with two changed. An exact repeat comes
// first.
pub const far_inversion = """
  >chr
  TGTAGTAAGTAGAGGAATGTCCTGCGGGTCTGTTTTTGGGTCCAGTCAACTGTACCTCGTCGGTCCATAAGCGCTAAGACGGCACGCAGG
  TTTCTCCCTTACCCCCAGTGTGATTCAGGGCTACAGTAACGTAAAAAGGAACATCGTCCTTCGTCAATTCGGCTGAACCTGGAACCTGGT
  CGATATTTACGACCTGTCTCTATAGGATCCACCGCGACCTTGTACCTCGTCGGTCCATAAGCGCTAAGACGGCACGCAGGTTTCTCCCTT
  ACCCCCAGTGTGATTCAGGGTGACGAGCATTAGCCGCCCGCAGCTGGCTAAAGGACTGAAAACATCGGTTCCCACGTTGGACCGACGTTG
  ATTGCGAGTGGTATGAAAGGCTCCATATGGGCTTTGATCTAGTAGAAATTGCGGCGTAACACGAGCGCGAGATGCCGGTTCTTTCCGTGG
  CTCAGTGGTCGAACGCAGGACCAATTGTCTAGGTATAGTAACCATTCCGAATCCTTCACTTATCCATTAGATAAGCTTGAGTCAACGAAA
  GTCGTGACTGCGATCGGAGCCTACTACGATTACTCTCAGGCGTGGTGGTATAGACTTTACAGCAGGGTAAACCCCTATGGTAACACGGCG
  ATACAGTTACCATACTTACGAATACCCAATTGACGACTCCTGACGACGTGTCCTCTACAGAAACCCTGTACAGCCAACCTGCCATCTGTA
  CCATCTGACAAAGACCGAGCGGAACGCCTACCAAAGGTTCGTAGGTTAGACCACCCCACCAGAACCAGGGGACCACACGCCCACTGCGAC
  GTCGTTGGCCCTTCTAAGCCTAAAGAAGCACGGGGTTCCTCGGGTTAGCGCCGGAACAGAAAAGACTCATTACGTCGCGCCTTTGCGGTT
  ACGAAAGTTAGCGCTTAGAACGTACAGCCCTTCCGTTCGGTAAATCCACAGAGCACCCAATCAACTATCCTCAGGGCTTTCTGAAAAACT
  CGAATAGTTGCTTTTATCGCTAGACCGTCGCCTCACGAGGGAAACCAGCCGTATCTATCTTCGGCCGGCGCAAAATCTGATTATCCTAGT
  GCTTGAGCAAGACGCCGCTGTTGAATTGCCGGGGTAATTTAACCGAGAAGGGCCACGTAAACGACGTCACTAGCGAGTTGGGATGCGCCA
  GGGAGCGGTACTGCGTCTATCATGTTTGTATTACGTGGCCCTTCTCGGTTAAATTACCACGGCAATTCAACAGCGGCGTCTTGCTCAAGC
  TCTAGGATAATCAGATTTTGCGCCGGCCGATGCTCGTACGAGTCATTTGTTACAACTTAACTGTATAGTGAGCACCGCGGAAGCAATGCA
  TGGCCCAGCTCCGTCGAGCTCTGCTCGGCACCCTCGGACATCCCTTGGAT
  >tig2
  ACCGGCTTAGCCCCGGTTTCTGGTACCGATACACGAAGGG
  """

// The second contig's name looks like a region of the first.
pub const name_with_a_colon = """
  >c
  CCCCCCTGTACATTTACGGATCGAGAAGCCATAGGCAACTGTACATTTACGGATCGAGAAGCCCCAGCACTAGTCGCCGGCCGTAACCTC
  >c:1-90
  TCCGATTCTACAACGCTATATGCGTTCACTTGATATACAACGCTATATGCGTTCAGGTGATTGAGCGTTAATGGAGAACTGTACACATCC
  GTTGGTCCGCTCTCCCACGGCGGACCAACGGATGTGTACAGTTCTCCATAATGGAACTGT
  """

// c has 200 bases and p has 100. Bases 21 to 50 of c are inverted at 41 to 70 of p.
pub const two_contigs = """
  >c
  GTCGGTCCATAAGCGCTAAGACGGCACGCAGGTTTCTCCCTTACCCCCAG
  TGTGATTCAGGGTGTAGTAAGTAGAGGAATGTCCTGCGGGTCTGTTTTTG
  GGTCCAGTCAACCTACAGTAACGTAAAAAGGAACATCGTCCTTCGTCAAT
  TCGGCTGAACCTGGAACCTGGTCGATATTTACGACCTGTCTCTATAGGAT
  >p
  CCACCGCGACCTTGACGAGCATTAGCCGCCCGCAGCTGGCCTGGGGGTAA
  GGGAGAAACCTGCGTGCCGTTAAAGGACTGAAAACATCGGTTCCCACGTT
  """

// Bases 101 to 200 of these 500 are repeated at 301 to 400.
pub const one_repeat = """
  >c
  ATTCGAGCATCCTCGATCATATTGAAACGTCAGAAGGACGTCTAGTTCAAGAGATAAACGCACTGTATTGGGTAGGCGGAGCCGAGCTAT
  GGTAGGGCAACCATAGTAGGACGCGAAAGTGTCGACGGCACACTATTACCACTAGAGTAAAGAACTCCGAGAGTAGGACTTAGTAGACGG
  TACTGCCTGATCCACCAGATAAGAACCGATCTATGTTTACATAAAATTCGCGCGACGACTAATACTGAACCTTTTTTTTACAGCCTCACC
  GGCACCAGAGGAGCCGTTGAGCAGCTCTGCCCATAGTAGGACGCGAAAGTGTCGACGGCACACTATTACCACTAGAGTAAAGAACTCCGA
  GAGTAGGACTTAGTAGACGGTACTGCCTGATCCACCAGATCAGCGAATAAAATTGCTGAGCCCCAGTGAGACTGTTCACGACGCGGTAAT
  GAAAGTAAGCTTTGCATCCGTGTTACTTTAGTGGTAATGATCACACTCTA
  """

// Bases 101 to 202 of these 500 are repeated at 301 to 402.
pub const longer_repeat = """
  >c
  CGCGGGGACGTCTGAGACCGCCTACGTAAGACGGACGGCGACAAAATGCTCTAAGGTCGGGCTTCCCGTTTAGGTCGTTAAACCCGAATG
  GCTGATCGCGAACCGCTGTAAATTGCCCTTGGTAATAGAACACCGTGTTGCTGCTAAACGGTGGCTAGCCTTAACAAATGCCCAATTCCC
  ACCAAATAGGGGACAGGATTTCAGGGGGCGTAAGAAGGTCACCGGGGGTAGACCCCGCTATTACTATGGTTATGGTTCGAACTAATTCGA
  TTTCACGAACCCTTTGGGCATCCGCTTTCAAACCGCTGTAAATTGCCCTTGGTAATAGAACACCGTGTTGCTGCTAAACGGTGGCTAGCC
  TTAACAAATGCCCAATTCCCACCAAATAGGGGACAGGATTTCCGTAATACTCTATTTTAAAGAGTATGATGGGTGCAGCGTCCACCGACA
  GTAAGCTGTCGGTTATACGCTGTGTCCTTAGGAGCCAACTGTACGCTACA
  """

// b has bases 21 to 171 of a inverted, as RNA in lower case, with an ambiguous r among them.
pub const inverted_as_rna = """
  >a
  CGAGACGGTTCAGGGATATTGGTAATCCTATCATGATTGGTATGCGCGGGACCGTTGAGCTATATCGCCCTCCTACGGATCACACACGGC
  CGGTATGTGAATCGAGCCATTGGAATCCTCTATCACTAGTACCCTCCATAGTGTAGGACCACATAGGATTGGTGATAGGTGCGAGTTGGT
  CCTACGTTAT
  >empty
  >b
  AGGTACCCACaccuaucaccaauccuaugugguccuacacuauggaggguacuagugauagaggauuccaauggcucgauucacauaccg
  rccgugugugauccguaggagggcgauauagcucaacggucccgcgcauaccaaucaugauaggauuaccCCTACAATTT
  """

// Bases 101 to 201 are inverted at 300 to 400.
pub const one_inversion = """
  >c
  GGCCTGAGTTTAGATAGTATTCCATAGGCTTGCCCGTACGGGTTCCGTAACGGCCGTAGATCTGTCTCAGCGTGGGCTGGTGCATTCGGG
  GGTCGTGTTAATCTGCGCGTGTTATTGCGATGAGCGCAACAAGTAGCGTCGCACTGACACCACTCGTCCCAAAGTTACTGCGCATTCCTG
  TAGCGTAGTCACGGGCCAGACTTAAATATGCACTACTACGCGTAGCAGGTGACTAGCGGCATCTAGTGGTAGTTGGTACACAAGAAGCAA
  TGAACTTCCTCCCCTGTCTGTCATAGCTGGTCTGGCCCGTGACTACGCTACAGGAATGCGCAGTAACTTTGGGACGAGTGGTGTCAGTGC
  GACGCTACTTGTTGCGCTCATCGCAATAACACGCGCAGATACGTTTTGTAGATGCTATGTTGAGTAAACTTACGTAACACATATCACTTG
  GGGTGTCGCGATGTGCATGAGCAAGAGAATACACTGTGAATTATGTCTCG
  """

// Bases 51 to 152 of c are the last 60 of p and then its first 42.
pub const repeat_across_an_origin = """
  >p
  TCATAGCGGTTTATAGATTTTATGGATGCACATCGGATAATCGGTAATATCTGAAATCAACTTGTTACTGGTGTATGGAGTGCATTATTA
  AGGCCTGTCTGTGTCTGCCGCACCATTCGTCCTCTCCTACACCGAGGCAGATGAGTAAGGCTCAACTCTGTGCCTGTCGTGAACTAACAG
  TGACTCCTTTTTACTTTCAAGTAAACAGTCTGCGAAATCGTATACTACGTTCAATTACAGGGGACAACACTAATTTGGCAGGGCTTGGCG
  TACTACTCATGGTCCTACCGCAGTAAATAC
  >c
  ACGTTTCGCTCCCCTCACATGTTATGGTCTATTACGTTACCAAAGGTGAAGGGACAACACTAATTTGGCAGGGCTTGGCGTACTACTCAT
  GGTCCTACCGCAGTAAATACTCATAGCGGTTTATAGATTTTATGGATGCACATCGGATAATCTTTGCGTCGGCCATCTACATTTGCCGAG
  CCGTCCGGCCGGTCCACTTG
  """
