// The key below the tree, which explains each mark and says how many there are.
import markup
import ./history { History }
import ./layout { Point }
import ./lettering
import ./marks { Mark, ink }

const first_row_height = 40
const guess_row_height = 24
const font_size = 13
const mark_width = 20
const entry_gap = 16

pub data Legend { shapes: List<Html>, width: Int, height: Int }

pub fn draw(history: History, is_guess: [Bool], top: Int) -> Legend {
  speciations = history.events.count(event => event.kind is :speciation(_))
  genes = history.events.count(event => event.kind is :sample(_))
  entries: List<(Mark, Text)> = [
    (:origin, "first copy"),
    (:duplication, history.duplication_count().with_noun("duplication", "duplications")),
    (:loss, history.loss_count().with_noun("loss", "losses")),
    (:speciation, speciations.with_noun("speciation", "speciations")),
    (:gene, genes.with_noun("sampled gene", "sampled genes")),
  ]

  var shapes = List<Html>(), left = 0
  middle = top + first_row_height - font_size / 2
  for (mark, caption) in entries {
    shapes.push(marks.draw(mark, Point { x: left + 5, y: middle }, ink))
    shapes.push(draw_caption(caption, left + mark_width, middle))
    left += mark_width + lettering.width(caption, font_size) + entry_gap
  }

  key = Legend { shapes, width: left - entry_gap, height: first_row_height }
  if not is_guess.has(true) { return key }
  with_guesses(key, describe_guesses(history, is_guess), middle + guess_row_height)
}

// Adds a row with the marks of a guessed duplication and a guessed speciation.
fn with_guesses(take key: Legend, caption: Str, middle: Int) -> Legend {
  var shapes = take key.shapes
  shapes.push(marks.draw_guess(:duplication, Point { x: 5, y: middle }, ink))
  shapes.push(marks.draw_guess(:speciation, Point { x: 5 + mark_width, y: middle }, ink))
  shapes.push(draw_caption(caption, 2 * mark_width, middle))
  width = max(key.width, 2 * mark_width + lettering.width(caption, font_size))
  Legend { shapes, width, height: key.height + guess_row_height }
}

fn describe_guesses(history: History, is_guess: [Bool]) -> Text {
  var duplications = 0, speciations = 0
  for at, event in history.events {
    if not is_guess[at] { continue }
    if event.kind is :duplication(_) { duplications += 1 } else { speciations += 1 }
  }

  total = (duplications + speciations).with_noun("guessed ancestor", "guessed ancestors")
  kinds = duplications.with_noun("duplication", "duplications")
    + ", "
    + speciations.with_noun("speciation", "speciations")
  "{total} ({kinds}): not in the gene file, but chosen to fit the species"
}

fn draw_caption(caption: Str, left: Int, middle: Int) -> Html {
  """
    <text x="{left}" y="{middle + font_size / 3}" font-size="{font_size}">{caption}</text>

    """
}
