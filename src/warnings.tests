import ./branches { Rules }
import ./newick

fn about(genes: Str, min_support: F64? = 70.0, ignores_root: Bool = false) -> Warning? {
  about_supports(Branches(newick.parse_genes(genes), Rules { ignores_root, min_support }))
}

test "the scale is wrong if the minimum is above 1, and no support is" {
  expect about("((a,b)1,(c,d));", min_support: 1.01) == :wrong_scale
  expect about("((a,b)1,(c,d));", min_support: 1.0) is none
  expect about("((a,b)1.01,(c,d)0.5);") is none
}

test "a number that isn't a branch's support doesn't hide the wrong scale" {
  genes = each("((a,b)0.9,c)100;", "((a,b)0.9,(95)95);", "((a,b)95/0.9,c);", "(((a,b)95)0.9,c);")
  expect about(genes) == :wrong_scale
  expect about(each("((a,b)95,(c,d)0.9);", "(((a,b)0.9,c)95,d);"), ignores_root: true)
    == :wrong_scale
}

test "a tree has no supports if none of its branches has one, whatever the minimum" {
  genes = each("((a,b),c);", "((a,b)x/40,(c)40)40;", "(a,b,(c,d)[40]);")
  expect about(genes, min_support: each(0.0, 70.0)) == :no_supports
  expect about("(((a,b),c)90,d);", ignores_root: true) == :no_supports
  expect about("((a,b)0,(c,d));", min_support: 0.0) is none
}

test "no supports are needed without a minimum" {
  expect about(each("((a,b),c);", "((a,b)0.9,c);"), min_support: none) is none
}

test "a tree whose branches are all tips' needs no supports" {
  expect about(each("a;", "(a,b);", "((a)1,b)1;", "(a,b,c);", "((a,b,c,d))1;")) is none
  expect about(each("((a,b),c);", "(a,(b,c)1);", "((a,b,c),d);"), ignores_root: true) is none
}
