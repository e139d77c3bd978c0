import ./branches { Rules }
import ./history { infer }
import ./samples { Sample, family_from, family_of }

fn draw_whole(history: History) -> Text { draw(history, Scope.whole(history)) }

fn draw_trimmed(history: History) -> Text { draw(history, Scope.trimmed(history)) }

test "each branch has its counts as a tooltip" {
  svg = draw_whole(infer(family_of("((A,B),C)Root;", "((a,c),b);")))
  expect svg.contains("<title>Root: 1 in + 1 duplication − 0 losses = 2 out</title>")
  expect svg.contains("<title>A: 2 in + 0 duplications − 1 loss = 1 out</title>")
}

test "a shared name is told apart in its tooltip, and drawn as it is" {
  svg = draw_whole(infer(family_of("((A,B)A,C)Root;", "(a,c);")))
  expect svg.contains("<title>A (ancestor of A and B): ") and svg.contains("<title>A: ")
  expect layer(svg, "species-names").count(">A<") == 2
}

test "a name can't add markup" {
  svg = draw_whole(infer(family_from("'<b>&';", "'</svg>';", "</svg> <b>&")))
  expect svg.contains(">&lt;b&gt;&amp;</text>") and svg.contains(">&lt;/svg&gt;</text>")
  expect svg.count("</svg>") == 1 and not svg.contains("<b>")
}

// The text of the group with this id, up to the next group that has one.
fn layer(svg: Str, id: Str) -> Str {
  rest = svg.cut_text("<g id=\"{id}\"").1 else panic("there's no such layer")
  rest.cut_text("<g id=").0
}

test "every event has one line and one mark, and every gene its name" (sample: Sample) {
  history = infer(sample.family())
  svg = draw_whole(history)
  expect layer(svg, "lines").count("<path") == history.events.size
  events = layer(svg, "events")
  expect events.count(`class="origin"`) == 1
  expect events.count(`class="duplication"`) == history.duplication_count()
  expect events.count(`class="loss"`) == history.loss_count()
  expect events.count(`class="gene"`) == sample.gene_count
  expect events.count("class=") == 1 + history.events.size
  for node in history.family.genes.nodes {
    if node.fork is none { expect layer(svg, "gene-names").count(">{node.name}<") == 1 }
  }
}

test "the legend counts each kind of event" {
  svg = draw_whole(infer(family_of("((A,B),C);", "((a,c),b);")))
  for caption in ["1 duplication", "3 losses", "4 speciations", "3 sampled genes"] {
    expect layer(svg, "legend").contains(">{caption}<")
  }
}

test "guessed ancestors are marked, and the legend counts them if there are any" {
  species = "((A,B),C);"
  svg = draw_whole(infer(family_of(species, "(a1,a2,b,c);")))
  expect layer(svg, "events").count(`height="11"`) == 1
    and layer(svg, "events").count(`r="5.5"`) == 1
  expect layer(svg, "legend").contains(">2 guessed ancestors (1 duplication, 1 speciation): not in")

  plain = draw_whole(infer(family_of(species, "((a,b),c);")))
  expect not plain.contains("guessed")
  expect draw_whole(infer(family_of(species, "((a,b),c);", Rules { ignores_root: true }))) == plain
}

test "a trimmed picture is that of a tree that's cut down by hand" {
  species = "(((Long_name_that_is_left_out,(A,(B,C)Y)X)W,D)V,(E,F))Root;"
  (genes, by_hand) = each(("((a,c),b);", "(A,(B,C)Y)X;"), ("(c,b);", "(B,C)Y;"), ("(d1,d2);", "D;"))
  expect draw_trimmed(infer(family_of(species, genes)))
    == draw_whole(infer(family_of(by_hand, genes)))
}

test "a trimmed picture marks a loss in its own branch, which keeps its name" {
  svg = draw_trimmed(infer(family_of("((A,(B,C)X)Y,D)Root;", "(a,d);")))
  expect svg.contains("<title>X: 1 in + 0 duplications − 1 loss = 0 out</title>")
  expect layer(svg, "events").count(`class="loss"`) == 1
  expect layer(svg, "species-names").contains(">X<")
  expect not svg.contains(">B") and not svg.contains(">C")
}
