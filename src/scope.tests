import ./history { infer }
import ./samples { Sample, family_of }

fn kept(genes: Str) -> Text {
  history = infer(family_of("((((A,B)AB,(C,D)CD)ABCD,E)ABCDE,(F,G)FG)Root;", genes))
  var names = List<Text>()
  for species, is_shown in Scope.trimmed(history).is_shown {
    if is_shown { names.push(history.family.species.nodes[species].name) }
  }

  names.join(" ")
}

test "all that's outside the family's first branch is left out" {
  expect kept("((a1,b1),(a2,b2));") == "A B AB"
  expect kept("(e1,e2);") == "E"
  expect kept("g;") == "G"
}

test "a branch that lost the gene stays, without those below it" {
  expect kept("(a,e);") == "A B AB CD ABCD E ABCDE"
  expect kept("(f,g);") == "F G FG"
  expect kept("(e,g);") == "ABCD E ABCDE F G FG Root"
}

test "a branch stays if it's in the family and has a gene below it or a loss" (sample: Sample) {
  history = infer(sample.family())
  tree = history.family.species
  homes = history.family.homes.filter_map(home => home)
  top = Scope.trimmed(history).top
  covers_family = List.filled_by(tree.size(), at => homes.all(home => tree.covers(at, home)))
  expect covers_family.find(true) == top
  for species, is_shown in Scope.trimmed(history).is_shown {
    has_gene = homes.any(home => tree.covers(species, home))
    has_loss = history.events.any(event => event.species == species and event.kind is :loss)
    expect is_shown == ((has_gene and tree.covers(top, species)) or has_loss)
  }
}
