import ./newick

test "an ancestor without a name, or with a support value, is named by its descendants" {
  species = newick.parse("(((Mus_musculus,9606)0.9/87,Hen)Amniota,Frog);", :species)
  expect List.filled_by(species.size(), node => describe(species, node)) == [
    "Mus musculus",
    "9606",
    "ancestor of Mus musculus and 9606",
    "Hen",
    "Amniota",
    "Frog",
    "ancestor of Mus musculus and Frog",
  ]
}

test "a support value is one number or several, each with an optional exponent and percent sign" {
  expect is_support_value(each("95%", "1e-05", "1.0E-4/88%", ".5e+2%", "5.%/1e3/7", "1.2.3//"))
  expect not is_support_value(each("E1", "2e", "N1", "%", "1%e2", "1e+-2", "1.2.3%", "95%/", "-1"))
}
