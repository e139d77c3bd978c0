import ./history { infer }
import ./ledger
import ./samples { Sample, family_of }

test "a duplication is between its copies, one column before them" {
  lanes = assign(infer(family_of("A;", "((a1,a2),a3);")))
  expect lanes.rooms == [Room { lanes: 3, columns: 2 }]
  expect lanes.slots == [
    Slot { offset: 9, column: 2 },
    Slot { offset: 27, column: 2 },
    Slot { offset: 18, column: 1 },
    Slot { offset: 45, column: 1 },
    Slot { offset: 31, column: 0 },
  ]
}

test "a branch has one lane for each line that's lost or leaves" (sample: Sample) {
  history = infer(sample.family())
  lanes = assign(history)
  for species, account in ledger.accounts(history) {
    var offsets = List<Int>()
    for at, event in history.events {
      if event.species == species and event.kind is not :duplication(_) {
        offsets.push(lanes.slots[at].offset)
      }
    }

    count = account.losses + account.leaving
    expect lanes.rooms[species].lanes == count
    expect offsets.sorted() == List.filled_by(count, lane => 9 + 18 * lane)
  }
}
