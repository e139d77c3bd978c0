// The key below the tree, which explains each mark and says how many there are.
import markup
import ./history { History }
import ./layout { Point }
import ./lettering
import ./marks { Mark, ink }

pub const height = 40

const font_size = 13
const mark_width = 20
const entry_gap = 16

pub data Legend { shapes: List<Html>, width: Int }

pub fn draw(history: History, top: Int) -> Legend {
  speciations = history.events.count(event => event.kind is :speciation(_))
  genes = history.events.count(event => event.kind is :sample(_))
  entries: List<(Mark, Text)> = [
    (:origin, "first copy"),
    (:duplication, history.duplication_count().with_noun("duplication", "duplications")),
    (:loss, history.loss_count().with_noun("loss", "losses")),
    (:speciation, speciations.with_noun("speciation", "speciations")),
    (:gene, genes.with_noun("sampled gene", "sampled genes")),
  ]

  var shapes = List<Html>(), left = 0
  middle = top + height - font_size / 2
  for (mark, caption) in entries {
    shapes.push(marks.draw(mark, Point { x: left + 5, y: middle }, ink))
    shapes.push("""
      <text x="{left + mark_width}" y="{middle + font_size / 3}" font-size="{font_size}">{caption}</text>

      """)
    left += mark_width + lettering.width(caption, font_size) + entry_gap
  }

  Legend { shapes, width: left - entry_gap }
}
