import ./samples { Sample, family_of }

fn written(history: History, at: Size) -> Text {
  event = history.events[at]
  branch = history.family.species.nodes[event.species].name
  match event.kind {
    :sample(gene) => history.family.genes.nodes[gene].name
    :loss => "lost in {branch}"
    :duplication(copies) => "[{written(history, copies.upper)} + {written(history, copies.lower)}]"
    :speciation(copies) => "({written(history, copies.upper)}, {written(history, copies.lower)})"
  }
}

fn story(genes: Str) -> Text {
  history = infer(family_of("(((A,B)AB,C)ABC,D)ABCD;", genes))
  written(history, history.first_event())
}

test "a speciation's lines follow the order of the species" {
  expect story("(c,(b,a));") == "((a, b), c)"
}

test "a line that skips a fork loses a copy there" {
  expect story("(a,d);") == "(((a, lost in B), lost in C), d)"
  expect story("(c,d);") == "((lost in AB, c), d)"
}

test "disagreeing trees take one duplication and three losses" {
  expect story("((a,c),b);") == "[((a, lost in B), c) + ((lost in A, b), lost in C)]"
}

test "nothing is lost outside the branch where the family begins" {
  expect story("b;") == "b"
  expect story("(a1,a2);") == "[a1 + a2]"
}

// Returns the gene tree below an event, without its lost lines, and with each pair in sorted order.
fn survivors(history: History, at: Size, edit visits: List<Int>) -> Text? {
  visits[at] += 1
  match history.events[at].kind {
    :sample(gene) => history.family.genes.nodes[gene].name
    :loss => none
    :duplication(copies) | :speciation(copies) => {
      upper = survivors(history, copies.upper, edit visits)
      lower = survivors(history, copies.lower, edit visits)
      if upper is some(a) and lower is some(b) { sorted_pair(a, b) } else { upper else lower }
    }
  }
}

fn sorted_pair(a: Text, b: Text) -> Text { "({[a, b].sorted().join(",")})" }

fn sorted_tree(genes: Tree, at: Size) -> Text {
  fork = genes.nodes[at].fork else return genes.nodes[at].name
  sorted_pair(sorted_tree(genes, fork.upper), sorted_tree(genes, fork.lower))
}

test "the events form one tree, whose surviving lines are the gene tree" (sample: Sample) {
  family = sample.family()
  history = infer(family)
  var visits = List.filled(history.events.size, 0)
  expect survivors(history, history.first_event(), edit visits)
    == sorted_tree(family.genes, family.genes.root())
  expect visits.all(count => count == 1)
}

const impossible = 1_000_000

// A model that knows nothing of common ancestors. It tries all that a line can do in each branch,
// and returns the lowest price of a history, wherever that begins.
fn lowest_price(family: Family, duplication_price: Int, loss_price: Int) -> Int {
  var prices = List<List<Int>>()  // For a line that leads to a gene node, by the branch it enters.
  for gene, node in family.genes.nodes {
    var row = List<Int>()
    for species, branch in family.species.nodes {
      var choices: List<Int> = [if family.homes[gene] == species { 0 } else { impossible }]
      if branch.fork is some(sides) {
        choices.push(row[sides.upper] + loss_price)
        choices.push(row[sides.lower] + loss_price)
      }

      if node.fork is some(children) {
        (a, b) = (prices[children.upper], prices[children.lower])
        choices.push(a[species] + b[species] + duplication_price)
        if branch.fork is some(sides) {
          choices.push(a[sides.upper] + b[sides.lower])
          choices.push(b[sides.upper] + a[sides.lower])
        }
      }

      row.push(choices.min() else panic("there's always a choice"))
    }

    prices.push(row)
  }

  prices[family.genes.root()].min() else panic("there's always a species")
}

test "the duplications and the losses are as few as a full search finds" (sample: Sample) {
  family = sample.family()
  history = infer(family)
  expect history.duplication_count() == lowest_price(family, duplication_price: 1, loss_price: 0)
  expect history.loss_count() == lowest_price(family, duplication_price: 0, loss_price: 1)
}
