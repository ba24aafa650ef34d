import ./contigs { Contig }
import ./regions { Region }
import ./samples { assembly, at }
import ./viewer

test "the caption gives the shortest run that can be shown" {
  expect Legend(Criteria { k: 21, minimum: 0 }, 48_502, [], 1000).caption
    == "48,502 bases, k = 21, runs of at least 21 bases"
  expect Legend(Criteria { k: 21, minimum: 50 }, 1, [], 1000).caption
    == "1 base, k = 21, runs of at least 50 bases"
}

// Each key's words, with the color that's just before them.
fn keys_shown(canvas: Canvas, side: Size, print: viewer.Print) -> List<(Char, Text)> {
  top = viewer.corner + side + 14 + 2 * print.scale
  viewer.labels_across(canvas, top, print).map(label => {
    start = label.middle - (label.text.size * 6 - 1) * print.scale / 2
    (Char(viewer.mark_at(canvas, start - 7 * print.scale, top + 3 * print.scale)), label.text)
  })
}

test "each key has the color that it stands for" {
  (side, print) = each((16, viewer.small), (910, viewer.large))
  gene = Gene { name: "", start: at(0, 0), length: 1, strand: :forward }
  expect keys_shown(viewer.picture_of(assembly(["N"]), [gene], side), side, print) == [
    ('B', "forward"),
    ('O', "reverse complement"),
    ('P', "both"),
    ('S', "self"),
    ('G', "gene on +"),
    ('Y', "gene on -"),
  ]
}

test "a gene with no strand has a key, in a different gray from the main diagonal's" {
  genes = [
    Gene { name: "", start: at(0, 0), length: 1, strand: :reverse },
    Gene { name: "", start: at(0, 0), length: 1, strand: none },
  ]

  expect keys_shown(viewer.picture_of(assembly(["N"]), genes, 16), 16, viewer.small)[3..]
    == [('S', "self"), ('G', "gene on +"), ('Y', "gene on -"), ('U', "gene, no strand")]
}

test "a picture with no genes has no keys for them, and its caption is under the keys" {
  canvas = viewer.picture_of(assembly(["NNN", "NN"]), [], 16)
  expect keys_shown(canvas, 16, viewer.small).map(key => key.0) == ['B', 'O', 'P', 'S']
  expect viewer.labels_across(canvas, viewer.corner + 45, viewer.small).map(label => label.text)
    == ["5 bases, k = 8, runs of at least 8 bases"]
}

test "a region's keys are just for the genes that it shows" {
  contigs = assembly(["N".repeat(30)])
  genes = [
    Gene { name: "", start: at(0, 0), length: 10, strand: :reverse },
    Gene { name: "", start: at(0, 20), length: 10, strand: none },
  ]

  (start, end, expected) = each((10, 20, "BOPS"), (9, 20, "BOPSGY"), (10, 21, "BOPSGYU"))
  canvas = viewer.picture_of(contigs, genes, 16, Region { contig: 0, start, end })
  expect keys_shown(canvas, 16, viewer.small).map(key => key.0) == expected.char_list()
}

test "a region's caption gives its range and its length, and all of its contig's name" {
  name = each(Text("chr"), "scaffold_".repeat(20))
  contigs = [Contig { name, bases: List.filled(3000, 4) }]
  canvas = viewer.picture_of(contigs, [], 16, Region { contig: 0, start: 999, end: 2500 })
  expect viewer.labels_across(canvas, viewer.corner + 45, viewer.small).map(label => label.text)
    == ["{name}:1,000-2,500, 1,501 bases, k = 8, runs of at least 8 bases"]
}

test "a legend stays within its own size" (
  criteria: Criteria,
  bases: Size,
  genes: List<Gene>,
  room: u16,
) {
  legend = Legend(criteria, bases, genes, room)
  var canvas = Canvas(legend.width(), legend.height(), palette.paper)
  legend.draw(edit canvas, 0, 0)
  expect legend.width() <= room or legend.style.scale == 1
}
