import ./history { infer }
import ./samples { Sample, family_of }

test "each branch has its own account" {
  expect accounts(infer(family_of("(((A,B),C),D);", "((a,c),b);"))) == [
    Account { entering: 2, losses: 1, leaving: 1 },  // A
    Account { entering: 2, losses: 1, leaving: 1 },  // B
    Account { entering: 2, leaving: 2 },
    Account { entering: 2, losses: 1, leaving: 1 },  // C
    Account { entering: 1, duplications: 1, leaving: 2 },
    Account {},  // D
    Account {},
  ]
}

test "as many lines leave a living species as it has genes" (sample: Sample) {
  family = sample.family()
  for species, account in accounts(infer(family)) {
    if family.species.is_tip(species) {
      expect account.leaving == family.homes.count(home => home == species)
    }
  }
}
