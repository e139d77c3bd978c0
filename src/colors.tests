import ./history { infer }
import ./samples { Sample, family_of }

test "an ancestor's copies keep their colors down to the tips" {
  history = infer(family_of("(A,B);", "(((a1,a2),b1),(a3,b2));"))
  var of_genes = List<Text>()
  for at, color in of_lines(history) {
    if history.events[at].kind is :sample(_) { of_genes.push(color) }
  }

  expect of_genes == [palette[0], palette[0], palette[0], palette[1], palette[1]]
}

test "the three lines at an ancestor's duplication all differ" (sample: Sample) {
  history = infer(sample.family())
  colors = of_lines(history)
  for at, event in history.events {
    if event.kind is :duplication(copies) and not history.family.species.is_tip(event.species) {
      expect Set.of([colors[at], colors[copies.upper], colors[copies.lower]]).size == 3
    }
  }
}
