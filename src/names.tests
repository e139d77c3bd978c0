import ./newick

test "an ancestor without a name, or with a support value, is named by its descendants" {
  species = newick.parse("(((Mus_musculus,9606)0.9/87,Hen)Amniota,Frog);", :species)
  expect List.filled_by(species.size(), node => describe(species, node)) == [
    "Mus musculus",
    "9606",
    "ancestor of Mus musculus and 9606",
    "Hen",
    "Amniota",
    "Frog",
    "ancestor of Mus musculus and Frog",
  ]
}
