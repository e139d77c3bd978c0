// Draws a history as SVG.
//
// Styles are attributes and not a style sheet, since drawing programs keep those more reliably.
import markup
import ./colors
import ./guesses
import ./history { History }
import ./layout { Layout, is_layout_of }
import ./ledger { Account }
import ./legend
import ./lettering { ancestor_size, gene_size, species_size }
import ./marks { ink }
import ./names
import ./routes
import ./scope { Scope }
import ./tree { Tree }

const margin = 28
const label_gap = 10

pub fn draw(history: History, scope: Scope) -> Text {
  proved require scope.fits(history)

  placed = layout.arrange(history, scope)
  line_colors = colors.of_lines(history)
  genes = history.family.genes.nodes.filter(node => node.fork is none).map(node => node.name)
  species_left = placed.width + widest(genes, gene_size) + 3 * label_gap
  species_names = living_species(history.family.species, scope)
  is_guess = guesses.of_events(history)
  key = legend.draw(history, is_guess, top: placed.height)
  width = max(species_left + widest(species_names, species_size), key.width) + 2 * margin
  height = placed.height + key.height + 2 * margin

  svg: Html = """
    <svg xmlns="http://www.w3.org/2000/svg" width="{width}" height="{height}" viewBox="0 0 {width} {height}" font-family="Helvetica, Arial, sans-serif" fill="{ink}">
    <rect width="{width}" height="{height}" fill="white"/>
    <g transform="translate({margin} {margin})">
    <g id="branches" stroke-width="2" stroke-linejoin="round">
    {draw_branches(history, placed)}</g>
    <g id="lines" fill="none" stroke-linejoin="round" stroke-linecap="round">
    {draw_lines(history, placed, line_colors)}</g>
    <g id="events">
    {draw_events(history, placed, line_colors, is_guess)}</g>
    <g id="gene-names" font-size="{gene_size}">
    {draw_gene_names(history, placed, line_colors)}</g>
    <g id="species-names">
    {draw_species_names(history, placed, species_left)}</g>
    <g id="legend">
    {key.shapes}</g>
    </g>
    </svg>

    """
  svg.xml()
}

// The names of the tips that are shown.
fn living_species(tree: Tree, scope: Scope) -> List<Text> {
  var living = List<Text>()
  for species, node in tree.nodes {
    if tree.is_tip(species) and scope.shows(species) { living.push(node.name) }
  }

  living
}

fn widest(texts: [Text], font_size: Size) -> Int {
  texts.map(text => lettering.width(text, font_size)).max() else panic("a tree has a tip")
}

fn sum_of(account: Account) -> Text {
  duplications = account.duplications.with_noun("duplication", "duplications")
  losses = account.losses.with_noun("loss", "losses")
  "{account.entering} in + {duplications} − {losses} = {account.leaving} out"
}

// A branch that no line enters is paler, and goes underneath.
fn draw_branches(history: History, placed: Layout) -> List<Html> {
  proved require is_layout_of(history, placed)

  branch_names = names.of_branches(history.family.species)
  var empty = List<Html>(), occupied = List<Html>()
  for species, account in ledger.accounts(history) {
    if not placed.scope.shows(species) { continue }
    outline = routes.outline(history, placed, species)
    color = if account.entering == 0 { "#eeece6" } else { "#e6e2d7" }
    shape: Html = """
      <path d="{outline.path()}" fill="{color}" stroke="{color}"><title>{branch_names[species]}: {sum_of(account)}</title></path>

      """
    if account.entering == 0 { empty.push(shape) } else { occupied.push(shape) }
  }

  empty + occupied
}

// Lost lines go underneath, so that they never hide a line that survives.
fn draw_lines(history: History, placed: Layout, line_colors: [Text]) -> List<Html> {
  proved require is_layout_of(history, placed)

  first_path = routes.first(history, placed).path()
  var lost = List<Html>(), surviving: List<Html> = [marks.line(first_path, ink)]
  for at, event in history.events {
    copies = event.copies() else continue
    for next in [copies.upper, copies.lower] {
      path = routes.between(history, placed, at, next).path()
      if history.events[next].kind is :loss {
        lost.push(marks.lost_line(path, line_colors[next]))
      } else {
        surviving.push(marks.line(path, line_colors[next]))
      }
    }
  }

  lost + surviving
}

fn draw_events(
  history: History,
  placed: Layout,
  line_colors: [Text],
  is_guess: [Bool],
) -> List<Html> {
  proved require is_layout_of(history, placed)

  var drawn: List<Html> = [marks.draw(:origin, routes.start_of_family(history, placed), ink)]
  for at, event in history.events {
    mark: marks.Mark = match event.kind {
      :sample(_) => :gene
      :loss => :loss
      :duplication(_) => :duplication
      :speciation(_) => :speciation
    }

    if is_guess[at] {
      drawn.push(marks.draw_guess(mark, placed.points[at], line_colors[at]))
    } else {
      drawn.push(marks.draw(mark, placed.points[at], line_colors[at]))
    }
  }

  drawn
}

fn draw_gene_names(history: History, placed: Layout, line_colors: [Text]) -> List<Html> {
  var drawn = List<Html>()
  for at, event in history.events {
    :sample(gene) = event.kind else continue
    baseline = placed.points[at].y + gene_size / 3
    drawn.push("""
      <text x="{placed.width + label_gap}" y="{baseline}" fill="{line_colors[at]}">{history.family.genes.nodes[gene].name}</text>

      """)
  }

  drawn
}

// An ancestor's name goes above its branch. A living species' goes beyond its genes, after a bar.
fn draw_species_names(history: History, placed: Layout, left: Int) -> List<Html> {
  proved require is_layout_of(history, placed)

  var drawn = List<Html>()
  for species in 0..history.family.species.size() {
    if not placed.scope.shows(species) { continue }
    branch = placed.branch(species)
    name = names.label(history.family.species, species) else continue
    if history.family.species.is_tip(species) {
      baseline = (branch.top + branch.bottom) / 2 + species_size / 3
      drawn.push("""
        <path d="M{left - label_gap} {branch.top}V{branch.bottom}" stroke="#c9c4b5" stroke-width="2"/>
        <text x="{left}" y="{baseline}" font-size="{species_size}" font-weight="bold" font-style="italic">{name}</text>

        """)
    } else {
      drawn.push("""
        <text x="{(branch.left + branch.right) / 2}" y="{branch.top - 7}" font-size="{ancestor_size}" text-anchor="middle" fill="#6f6a5b">{name}</text>

        """)
    }
  }

  drawn
}
