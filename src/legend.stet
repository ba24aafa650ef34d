// The key to the colors, and a caption that says how the plot was made.
import shading { Rgb }
import ./canvas { Canvas, Rect }
import ./font { Style }
import ./genes { Gene }
import ./palette
import ./search { Criteria }

data Key { color: Rgb, meaning: Text }

pub type Legend { keys: List<Key>, caption: Text, style: Style }

// These are at a scale of 1.
const row_height = 13
const swatch_side = 7
const swatch_room = 11
const key_gap = 14

// The text is large if that fits in `room`. `range` is the region, if the plot is of one.
pub fn Legend.new(
  criteria: Criteria,
  bases: Size,
  genes: [Gene],
  room: Size,
  range: Text? = none,
) -> Legend {
  var keys: List<Key> = [
    Key { color: palette.forward_match, meaning: "forward" },
    Key { color: palette.reverse_match, meaning: "reverse complement" },
    Key { color: palette.match_hue(0.5), meaning: "both" },
    Key { color: palette.self_match, meaning: "self" },
  ]

  if not genes.is_empty() {
    keys.push(Key { color: palette.forward_gene, meaning: "gene on +" })
    keys.push(Key { color: palette.reverse_gene, meaning: "gene on -" })
  }

  if genes.any(gene => gene.strand is none) {
    keys.push(Key { color: palette.unstranded_gene, meaning: "gene, no strand" })
  }

  shortest = criteria.shortest().with_noun("base", "bases")
  var caption = "{bases.with_noun("base", "bases")}, k = {criteria.k}, runs of at least {shortest}"
  if range is some(text) { caption = "{text}, {caption}" }
  var legend = Legend { keys, caption, style: Style { color: palette.ink, scale: 2 } }
  if legend.width() > room { legend.style.scale = 1 }
  legend
}

pub fn Legend.width(self) -> Size {
  max(@keys.sum(key => @key_width(key)), @style.width_of(@caption))
}

pub fn Legend.height(self) -> Size { 2 * row_height * @style.scale }

fn Legend.key_width(self, key: Key) -> Size {
  (swatch_room + key_gap) * @style.scale + @style.width_of(key.meaning)
}

pub fn Legend.draw(self, edit canvas: Canvas, left: Int, top: Int) {
  scale = @style.scale
  var x = left
  for key in @keys {
    side = swatch_side * scale
    canvas.fill(Rect { left: x, top: top + 2 * scale, width: side, height: side }, key.color)
    @write(edit canvas, key.meaning, x + swatch_room * scale, top)
    x += @key_width(key)
  }

  @write(edit canvas, @caption, left, top + row_height * scale)
}

fn Legend.write(self, edit canvas: Canvas, text: Str, left: Int, top: Int) {
  area = Rect { left, top, width: @style.width_of(text), height: row_height * @style.scale }
  font.write(edit canvas, text, @style, area, :right)
}
