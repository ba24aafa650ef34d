>chromosome made-up sequence
TTCATTCTCCGGCTACCATAATTTCTAGTAAGTGTCCACTAACACAAGGGTGTAAACTTGACGCTTCGTCATTATCAAAGAAATCGCAACACGCCGCCTG
CGCCTATTTAGTCAGAGATCAGCGCTGCACCGGCACCGTCCATATTCTGCGTCCCTGCAATTTTGTGTTATCATAGCTGTTGAGATTCAGTTGAGATTTT
GTGCCCAATAGTGGCCAGGTCTTCTGTTCCGCATGCGAAGACAACGTGCCACTACGTGGTTCGTGATAAGCGGCTGGCCACTTAACGCACGGCGGGAGAA
CAACCATTCGCTACATGCCTCTGCCCCCGCCTCCTCCTTTCGGCGTGGCGATGTCGACTCGACTATAGTTCGGTGGCGGGTATCGTCGGCAGTGCTCAGC
GTGTCTACGGTCCCGACGACTTAAAATGCCGATTAGGCTACCCTGGTAAGATCCCTTGACGATTACAGAGATGGAACTGTAAAGACGGCCCGCCACCACG
CATCGCTTGGGGCCGCGGTTAACATGCATTGGGCCGTTTTAATGGCTGTATAACGAGTCTGGACTGACGCGGAAGAATCTGAGCTGTAATAAAACTCCTA
GGTAGCTCGACTACTGAAACTGTGGCGCACCGAATCCAGTAGCTGAAGATAACTGGTGATAAAATCAATGTAACAAAGAAGCAGGCCAGACATGCGTACG
CGTACCTTGTACTTATGTCGTTGTTTGTACGATAGCCGACTTCCGATAGCAAACCTGAGACGTTCCCCGCGATTAGAACAGGGTAAACTGGTCAGAAAAA
GAGTCAGGTGGTGTCTGCACCGGGAAGGTTCCGTCTCCCCTACAGAACGTCCCTAATCAATGAGACGATCATAAGCTTAAGCCTAGATTGCGTTAGAGTT
AGCAGTCCGGCAAATCGCCATGAGGGTGTTCGCCCGCCTTGTCGCCATTCCAAGTACTATCCACCCGAGTCAAATGACGCACCTCTTGATAGAACATGTT
TGCTGAGCGGGGTTAAAATCCCGCTCTTAGATACTGGCGACCGAAAGGATTCATTATTTAAAATTCACAGGTCCCCCGGCGAACCAACTTACCCAGTCAA
ATAGTAACTGCGTCGGAGGTACATGATTGGAAGAAAACCTGGCGCCTTTGCACATCTCTTAATCTCAGTCACTTAAAATAGCAGAGACACTTCTACTGAT
ACTCCAAGAGCCTCGTAATTAAGTATTGCAATAGCTGCAGAAGTGCTAACCAACGACTTGGGAAATGTAGCGCTAGGTGGTTCGTTCTTGGCGGAGTTGC
GGCTATAGCAGCGTCACGAATGCTCGACTTTCGCACTTGTCACCACGCCTTCAATAGGCTAACATAAAGCGGTTGACAACGACCGGGTCTTATGACGTCG
TTTCGAGTGGATTTGTCTTCACGTCATATACTAAGGTGTCTAAGCGGGTGCCTTATTGGAGGGATGCTGCGAGCTTCCACTTCCAGTATAAAGCCGAGAG
CAGCCCGAAGGGTGTAGTTCCTATTAAGCATCTACGAAGTTAGTGGAAAAGGGAAATTTAATCTCCGCGAGTACGCAAGATTGTGCGGTTCTGTTCTTGT
TCGACCACGGATGCGGGCTGGTTAGGCCAACACTGGTGTGTAGTATACACGATCGGCCGGCGCAAAATCTGATTATCCTAGTGCTTGAGCAAGACGCCGC
TGTTGAATTGCCGGGGTAATTTAACCGAGACCCCTCTTGTTATATACCTGATTGACCCTGTAAGCAAACGCGCAGCCCCACCAACATCCGAATGCCTGTT
TGGCGGGTTATGGTACCTAGATCGCTAAGTTCAGGATGACCATTACCGACCCCGTTTTAACGGCTCAAAGTAAATTCATTGCGTGCGGCGATAATTTTTT
GAGTTAAGCTTCGGGCGATGTCACGGAACAAACGTGATGGGCCAGAGTGGTTTTCAGGTGCATGTGTTTCTCACCTCCGAAGGGCCACGTAATGTACCTC
GTCGGTCCATAAGCGCTAAGACGGCACGCAGGTTTCTCCCTTACCCCCAGTGTGATTCAGGGTGTAGTAAGTAGAGGAATGTCCTGCGGGTCTGTTTTTG
GGTCCAGTCAACCTACAGTAACGTAAAAAGGAACATCGTCCTTCGTCAATTCGGCTGAACCTGGAACCTGGTCGATATTTACGACCTGTCTCTATAGGAT
CCACCGCGACCTTGACGAGCATTAGCCGCCCGCAGCTGGCTAAAGGACTGAAAACATCGGTTCCCACGTTGGACCGACGTTGATTGCGAGTGGTATGAAA
GGCTCCATATGGGCTTTGATCTAGTAGAAATTGCGGCGTAACACGAGCGCGAGATGCCGGTTCTTTCCGTGGCTCAGTGGTCGAACGCAGGACCAATTGT
CTAGGTATAGTAACCATTCCGAATCCTTCACTTATCCATTAGATAAGCTTGAGTCAACGAAAGTCGTGACTGCGATCGGAGCCTACTACGATTACTCTCA
GGCGTGGTGGTATAGACTTTACAGCAGGGTAAACCCCTATGGTAACACGGCGATACAGTTACCATACTTACGAATACCCAATTGACGACTCCTGACGACG
TGTCCTCTACAGAAACCCTGTACAGCCAACCTGCCATCTGTACCATCTGACAAAGACCGAGCGGAACGCCTACCAAAGGTTCGTAGGTTAGACCACCCCA
CCAGAACCAGGGGACCACACGCCCACTGCGACGTCGTTGGCCCTTCTAAGCCTAAAGAAGCACGGGGTTCCTCGGGTTAGCGCCGGAACAGAAAAGACTC
ATTACGTCGCGCCTTTGCGGTTACGAAAGTTAGCGCTTAGAACGTACAGCCCTTCCGTTCGGTAAATCCACAGAGCACCCAATCAACTATCCTCAGGGCT
TTCTGAAAAACTCGAATAGTTGCTTTTATCGCTAGACCGTCGCCTCACGAGGGAAACCAGCCGTATCTATCTACGACGTCACTAGCGAGTTGGGATGCGC
CAGGGAGCGGTACTGCGTCTATCATGTTTGTATGCTCGTACGAGTCATTTGTTACAACTTAACTGTATAGTGAGCACCGCGGAAGCAATGCATGGCCCAG
CTCCGTCGAGCTCTGCTCGGCACCCTCGGACATCCCTTGGATACCGGCTTAGCCCCGGTTTCTGGTACCGATACACGAAGGGCTGTACATTTACGGATCG
AGAAGCTACAACGCTATATGCGTTCAATGGAGAACTGTACACATCCGTTGGTCCGCCCCCCCATAGGCAACCCAGCACTAGTCGCCGGCCGTAACCTCTC
CGATTCCTTGATAGGTGATTGAGCGTTATCCCAGCTCTAGAACTCCGCGACCTTGGTGAAGTTTAGGGATGCTCAGCACGCGTTTTCTAGAATAGGATAT
TCCAGAGTGAGGCTGCGCCTCTCAATTTGAAAGGTCAAAACCCTCTGAAGTAGAGTGAATTTGACTACATCACACGGAGACTCTACTAGGGTGAACCGAG
CAATTTCTAGTAAAATGCAGAAGGTTACACATGTCTTTTACATCTCCTTTTTCGAGTGAGACACTGTCCATGCACAAACATGTGACTGGGAACTTGCAGC
TAAAATTAAGAGTGCGCTCTGTCTGCGCAATCCCACGAATGGAACTGTACGTATCACCGTCGCTAGAGACACGGCGTCGCTCGACGGCATCGCGGTTCCA
TACTAGGGCATTTATCCCACGAATGGAACTGTACGTATCACCCTCGCTAGAGACACGGCGTCGCTCGACGGCATCGCGGTTCCATACTAGGGCATTTATC
CCACGAATGGAACTGTACGTATCACCGTCGCTAGAGACACGGCGTCGCTCGACGGCATCGCGGTTCCATACTAGGGCATTTATCCCACGTATGGAACTGT
ACGTATCACCGTCGCTAGAGACACGGCGTCGCTCGACGGCATCGCGGTTCCATACTAGGGCCTTTATCCCACGAATGGAACTGTACGTATCACCGTCGCT
AGAGACACGGCGTCGCTCGACGGCATCGCGGTTCCATACTAGGGCATTTATCCCACGAATGGAACTGTACGTATCACCGTCGCTAGAGACACGGCGTCGC
TCGACGGCATCGCGGTTCCATACTAGGGCATTTATCCCACGAATGGAACTGTACGTAACACCGTCGCTAGAGACACGGCGTCGCTCGACGGCATCGCGGT
TCCATACTAGGGCATTTATCCCACGAATGGAACTGTACGTATCACCGTCGCTAGAGACACGGCGTCGCTCGACGGCATCGTGGTTCCATACTAGGGCATT
TATCCCACGAATGGAACTGTACGTATCACCGTCGCTAGAGACACGGCGTCGCTCGACGGCATCGCGGTTCCATACTAGGGCATTTAGGAAACCTATAATA
GGCCAGCGTACCTGACAGAAGGAGCGATCACGATACACTAAGGAAGAAGTTTACGGGGAAAAGATTATGACCCAAACCATTCTCTTCGCACAGCCTGTGG
GGTGGGGTCAGCGGAAGCGCAGTAGGGGGTTCTGTTAAATTACTGGTTATCGTCCTTTAGGTGCAACGCAAGTAGTCGTATTGCCTNNNNNNNNNNNNNN
NNNNNNNNNNNNNNNNNNNNNNNNNNNNNNNNNNNNNNNNNNNNNNNNNNNNNNNNNNNNNNNNNNNNNNNNNNNNNNNNNNNNNNNNNNNNNNNNNNNN
NNNNNNAAGTAACTGGAAGGAACCCAAGTGTAGCTGGTTACAGAGCATACGATGAGAGACCGGTCCAGCAACTCTCGCCGACCCCAGAACATGTAACGTT
TAACCACATACATACAATGGCTTGAAGCTTTATGAATTGGATCTGCGTTCTACCACATTCACTCACTCTCGGTTAAATTACCCCGGCAATTCAACAGCGG
CGTCTTGCTCAAGCACTAGGATAATCAGATTTTGCGCCGGCCGATCGTGTATACTACACACCAGTGTTGGCCTAACCAGCCCGCATCCGTGGTCGAACAA
GAACAGAACCGCACAATCTTGCGTACTCGCGGAGATTAAATTTCCCTTTTCCACTAACTTCGTAGATGCTTAATAGGAACTACACCCTTCGGGCTGCTCT
CGGCTTTATACTGGAAGTGGAAGCTCGCAGCATCCCTCCAATAAGGCACCCGCTTAGACACCTTAGTATATGACGTGAAGACAAATCCACTCGAAACGAC
GTCATAAGACCCGGTCGTTGTCAACCGCTTTATGTTAGCCTATTGAAGGCGTGGTGACAAGTGCGAAAGTCGAGCATTCGTGACGCTGCTATAGCCGCAA
CTCCGCCAAGAACGAACCACCTAGCGCTACATTTCCCAAGTCGTTGGTTAGCACTTCTGCAGCTATTGCAATACTTAATTACGAGGCTCTTGGAGTATCA
GTAGAAGTGTCTCTGCTATTTTAAGTGACTGAGATTAAGAGATGTGCAAAGGCGCCAGGTTTTCTTCCAATCATGTACCTCCGACGGACGGCTCTATGAT
TATTCTGGCCTTTAGGAATTGCCTAGGCTGTACCCTTTTTGGACCATCAAGCTGCAAGGCGCTAATCCCCTAGGCGCGACGGCAGTCAGAAAGTTGTTCC
TTGGCACAGGGTAAACTCTACTCGGGACTCCTGGCGCCCAGAAGTTGGAGAGAAACCAAATTTAATAAGTTTCGTTTTTGCGTGACTGCTTAGTATCTAC
CAGTGTACCTGTTGGTGGTTAAGTATTAAGGATATTAGGTCCATCTATAGTCGCATCTAAATAACCTTAGCTGACCCGGCGTGAACTCTTGCGGTGGGGA
GCGTACCTCCTTTGACACCCTGAAGGCCCGGACCGCTTGGGAGACGCTGTACCGGGTCCGGCTAAGTTTGGCACTGTTGGCTTATGCGCGGGTTCCGGAG
CGACCCGTGGTCCGATTTATAAGCAGGGGGTGGTCGAACGATCCCTACGCCATCGATAGAGCTCTAATCACCGCCCCAGGGGCATACCCATCGGACAGGT
TACGCTCTACGTCTTCGGATTTATACCGCGCTGCAACCGTTCCGAGAGGCTCAAAGGCTAAGGTCTGGGAGTACCCTGAGTAAGTGGCGTGGCTTGCCTG
AGCGCTCTCTGGCTGGCCCCCACAGATCCGCGCTAATGCGCGCGGTCGGTCTTCCTGGTGGGCCAGTGTTACTATTAAGGAGATGACATTGATCGTGAAG
ACTCAGCTCTTAGCATCGATTGAGCCAATGGGCGCGCTCCAAAACCTATATCAGCAAGGTCTCGCCTCCTCTGCGGCTATGGCGAGTCGGGTCAGTACTA
TCCGGCACTTGGGTAATAGCTGAACGCGACTCAATTCCCTTTTGATAGCAGCTAGCACCTTTAACCATAGACCCTGCTCAGTGGGCTGTGTCTCTCGGGT
TAGGCATTGGACCACCCAATGACCCAGTGTTGGGCACTGATAGACAGGTGAAAAACATCCTAGACTGCGGCGGTTT
>plasmid made-up sequence
TGTAATCAGACTATCTCGGGAGAATACAGACTCGACAGAAAGGCCCGGAAGCGAAATGACGATAGGATGATAGTGAATTCTTATACAACATAGCTGCTGC
ATGCTCGACGCTTGGCTTCGGAAAGGTCACACCGAACGAGGTTGAGCCAGGCATGGATGGACAATAACTACGAGACCTCCCCACGCAATCCTTGATTACT
CATAAGTGAAAGTAGGATCCTGGAGATTGGTTGCATAAGTCAAACCCTTTAGACGCTATTGAATTAGTTAAAGCGAGCCGTATAAGATTAGGTCCTCTCC
TTAGTCGGGCCAGCTATATTCAAATTAAGCGTTATCCAAACGCCAATCCATATACCCGGGACCCCAAAAGTGAGCCTCCAATCGCCCGCGACACGTTTCC
TACATGTATGGCTCTTCGCTTCCCGGGGGACGGTATTGTAAAGTCTTAATCTTCATTCGATGTGCAGTGGAAACCTCAGTACCAAGAATCGGGTTAGAAC
AAATTGGGGACACTACGGCCCTATGTCGAAGCGTGGGCTCACCACATGCGGCTCTTGAGTTACAGTGGGGGTACGAGTAGGTTGGCCGCTGCGGTTGAAA
AGACTCTCCCAGAACGTAATGTTGATTATGACCTCATCAGAGCATGATGTTACATTGGTGCCTAATAAGACAGACAGAGATAAGGATGTTGCTGCTGCAA
GCCCACCCCGTATTGGGGGTTCATCTACCGTGGCATATGATAGATCTAGAAGTGTTGAGAGCCAGCCACGTGACCGTTTTTTACGGGGTAGTAATTAATG
GGTTAATTTCCCATCGGCGCATAACCTCAGCGCTAACCGGTGATAACTCCGCTACTACCCACAACCCGCGGGTGGGATGAGGAGTTATCACCGGTTAGCG
CTGAGGTTATGCGCCGATGGGAAATTAACCCATTAATTACTACCCCGTAAAAAACGGTCACGTGGCTGGCTCTCAACACTTCTAGATCTATCATATGCCA
CGGTAGATGAACCCCCAATACGGGGTGGGCTTGCAGCAGCAACATCCTTAGGTCCTTTCCGTCGGGACCTAAATGCAGGGGGATTACTTTTATTATTTTA
ATACTTCCGTGCAAGGAGGGGCAGGTTGATCTTAAAGCGCGAAGAAGTTTGATAACGCTCAATCACCTATCAAGGAATCGGAGAGGTTACGGCCGGCGAC
TAGTGCTGGGTTGCCTATGGGGGGGCGGACCAACGGATGTGTACAGTTCTCCATTGAACGCATATAGCGTTGTAGCTTCTCGATCCGTAAATGTACAGCC
CTTCGTGTATCGGTACCAGAAACCGGGGCTAAGCCGGTATCCAAGGGATGTCCGAGGGTGCCGAGGAGAGCTCGACGGTGCTGGGCCATGCATTGCTTCC
GCGGTGCTCACTATACAGTTAAGTTGTAACAAATGACTCGTACGAGCATACAAACATGATAGACGCAGTACCGCTCCCTGGCGCATCCCAACTCGCTAGT
GACGTGGTAGATAGATACGGCTGGTTTCCCTCGTGAGGCGACGGTCTAGCGATAAAAGCAACTATTCGAGTTTTTCAGAAAGCCCTGAGGATAGTTGATT
GGGTGCGCTGTGGATTTACCGAACGGAAGGGCTGTACGTTCTAAGCGCTAACTTTCGTAACCGCAAAGGCGCGACGTAATGAGTCTTTTCTGTTCCGGCG
CTAACCCGAGGAACCCCGTGCTTCTTTAGGCTTAGAAGGGCCAACGACGTCGCAGTGGGCGTGTGGTCCCCTGGTTCTGGTGGGGTGGTCTAACCTACGA
ACCTTTGGTAGGCGTTCCGCTCGGTCTTTGTCAGATGGTACAGATGGCAGGTTGGCTGTACAGGGTTTCTGTAGAGGACACGTCGTCAGGAGTCGTCAAT
TGGGTATTCGTAAGTATGGTAACTGTATCGCCGTGTTACCATAGGGGTTTACCCTGCTGTAAAGTCTATACCACCACGCCTGAGAGTAATCGTAGTAGGC
TCCGATCGCAGTCACGACTTTCGTTGACTCAAGCTTATCTAATGGATAAGTGAAGGATTCGGAATGGTTACTATACCTAGACAATTGGTCCTGCGTTCGA
CCACTGAGCCACGGAAAGAACCGGCATCTCGCGCTCGTGTTACGCCGCAATTTCTACTAGATCAAAGCCCATATGGAGCCTTTCATACCACTCGCAATCA
ACGTCGGTCCAACGTGGGAACCGATGTTTTCAGTCCTTTAGCCAGCTGCGGGCGGCTAATGCTCGTCAAGGTCGCGGTGGATCCTATAGAGACAGGTCGT
AAATATCGACCAGGTTCCAGGTTCAGCCGAATTGACGAAGGACGATGTTCCTTTTTACGTTACTGTAGGTTGACTGGACCCAAAAACAGACCCGCAGGAC
ATTCCTCTACTTACTACACCCTGAATCACACTGGGGGTAAGGGAGAAACCTGCGTGCCGTCTTAGCGCTTATGGACCGACGAGGTACATTACGTGGCCCT
ATTTCCCGCGCTGCCATACCGAGACCATATGTGGCGCAGTTTGAGATTCCTCAGCATAAGACCTGCTTTATTGGGATTAGAAGAAGGTACATTACGGCGA
AAGATCAGGGCTGTTCCAGCCCAGGCAGGGTTTGTGGACCCGTCGGAGGTACATGATTGGAAGAAAACCTGGCGCCTTTGCACATCTCTTAATCTCAGTC
ACTTAAAATAGCAGAGACACTTCTACTGATACTCCAAGAGCCTCGTAATTAAGTATTGCAATAGCTGCAGAAGTGCTAACCAACGACTTGGGAAATGTAG
CGCTAGGTGGTTCGTTCTTGGCGTAGTTGCGGCTATAGCAGCGTCACGAATGCTCGACTTTCGCACTTGTCACCACGCCTTCAATAGGCTAACATAAAGC
GGTTGACAACGACCGGGTCTTATGACGTCGTTTCGAGTGGATTTGTCTTCACGTCATATACTAAGGTGTCTAAGCGGGTGCCTTATTGGAGGGATGCTGC
GAGCTTCCACTTCCAGTATAAAGCCGAGAGCAGCCCGAAGGGTGTAGTTCCTATTAAGCATCTACGAAGTTAGTGGAAAAGGGAAATTTAATCTCCGCGA
GTACGCAAGATTGTGCGGTTCTGTTCTTGTTCGACCACGGATGCGGGCTGGTTAGGCCAACACTGGTGTGTAGTATACACGATCGGCCGGCGCAAAATCT
GATTATCCTAGTGCTTGAGCAAGACGCCGCTGTTGAATTGCCGGGGTAATTTAACCGAGAGCTTTAAGTGTAGGGTGTGCTCAGACGATCGATCGTCCAT
TCCCCCTGCGACGTGTATTATGAACCGTACTTACCTGTCGGGACCTCTAGAATTCAAAATCTCGGTTCTTGGGGAGAGTT
