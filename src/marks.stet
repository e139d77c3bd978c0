// How events and gene lines look. Each event has its own shape, so none depends on color.
import markup
import ./layout { Point }

pub const ink = "#2f3742"

pub type Mark = origin | speciation | duplication | loss | gene

// A guessed ancestor's mark keeps its outline, and is yellow inside with a question mark.
const guess_fill = "#ffe45c"
const question_mark = "M-1.9-1.5C-1.9-4 1.9-4 1.9-1.6C1.9-.4 0-.4 0 1M0 3.1V3.2"

pub fn draw(mark: Mark, at: Point, color: Str) -> Html {
  shape: Html = match mark {
    :origin => `<path d="M-3-6L7 0L-3 6Z"/>`
    :speciation => `<circle r="3.5" fill="white" stroke-width="1.6"/>`
    :duplication => `<rect x="-5" y="-5" width="10" height="10"/>`
    :loss => `<path d="M-4-4L4 4M-4 4L4-4" stroke-width="2.2" stroke-linecap="round"/>`
    :gene => `<circle r="4"/>`
  }

  placed(shape, mark, at, color)
}

pub fn draw_guess(mark: Mark, at: Point, color: Str) -> Html {
  require mark is :duplication | :speciation

  outline: Html = if mark is :duplication {
    """
      <rect x="-5.5" y="-5.5" width="11" height="11" fill="{guess_fill}"/>
      """
  } else {
    """
      <circle r="5.5" fill="{guess_fill}"/>
      """
  }

  shape: Html = """
    {outline}<path d="{question_mark}" fill="none" stroke="{ink}" stroke-width="1.2" stroke-linecap="round"/>
    """
  placed(shape, mark, at, color)
}

fn placed(shape: Html, mark: Mark, at: Point, color: Str) -> Html {
  Point { x, y } = at
  """
    <g class="{mark.name}" transform="translate({x} {y})" fill="{color}" stroke="{color}">{shape}</g>

    """
}

pub fn line(path: Str, color: Str) -> Html {
  """
    <path d="{path}" stroke="{color}" stroke-width="2"/>

    """
}

pub fn lost_line(path: Str, color: Str) -> Html {
  """
    <path d="{path}" stroke="{color}" stroke-width="1.2" stroke-dasharray="2 4" opacity="0.7"/>

    """
}
