// Colors the gene lines, so that the eye can follow a copy through the forks.
import ./history { History }
import ./marks { ink }

// These are dark enough to read as text.
const palette: List<Text> = [
  "#0072b2", "#d55e00", "#008060", "#b0458c", "#a07800", "#6547c2", "#c2253c", "#1a8fa3", "#7a4a21",
  "#5c8a1a",
]

// Returns the color of the line that each event ends. Both copies from a duplication get new
// colors, unless it's in a living species, where they have no fork left to pass.
pub fn of_lines(history: History) -> List<Text> {
  var colors = List<Text>.filled(history.events.size, ink), used = 0

  // The oldest copies choose first, since they're the ones that share the most branches.
  var pending = Deque<Size>()
  pending.push_back(history.first_event())
  while pending.pop_front() is some(at) {
    event = history.events[at]
    copies = event.copies() else continue
    is_new = event.kind is :duplication(_) and not history.family.species.is_tip(event.species)
    for next in [copies.upper, copies.lower] {
      colors[next] = if is_new { next_color(edit used, unlike: colors[at]) } else { colors[at] }
      pending.push_back(next)
    }
  }

  colors
}

fn next_color(edit used: Int, unlike: Str) -> Text {
  if palette[used % palette.size] == unlike { used += 1 }
  used += 1
  palette[(used - 1) % palette.size]
}
