import ./samples { in_one_species }

fn written(tree: Tree, at: Size, label_of: fn(Size) -> Text) -> Text {
  fork = tree.nodes[at].fork else return tree.nodes[at].name
  "({written(tree, fork.upper, label_of)},{written(tree, fork.lower, label_of)}){label_of(at)}"
}

// Returns the tree in its plainest form, or where and why it was refused. In a gene tree a filler
// is a +, and the labels that aren't supports are listed at the end.
fn reread(text: Str, subject: Subject = :genes) -> Text {
  {
    if subject is :species {
      tree = parse_species(text)
      return written(tree, tree.root(), at => tree.nodes[at].name)
    }

    file = parse_genes(text)
    shape = written(file.tree, file.tree.root(), at => {
      if file.is_filler[at] { "+" } else { file.supports[at]?.written else "" }
    })

    shape + file.other_labels.map(label => " {label}").join("")
  } catch e {
    "{e.line}:{e.column} {e.message}"
  }
}

test "names are kept, and lengths, comments and spaces are dropped" {
  expect reread("((a,b)ab,c)root;", :species) == "((a,b)ab,c)root"
  expect reread("((a,b)ab,c)root;") == "((a,b),c) ab root"
  expect reread("[&R] ( (a:1e-3 , b:-2[&&NHX:S=x])95:0.5,\r\n c ):0;\n") == "((a,b)95,c)"
  expect reread("('Homo sapiens','it''s (odd), no?')") == "(Homo sapiens,it's (odd), no?)"
  expect reread("(Hbα,β_2|x);") == "(Hbα,β_2|x)"
}

test "only a whole comment before the tree marks it as unrooted" {
  marked = each("[&U](a,b)", "[&u]a", " [&W 1]\n[&U] [&R] 'a'", "[[][&U]((a,b))")
  expect parse_genes(marked).is_marked_unrooted
  unmarked = each("[&R](a,b)", "([&U]a,b)", "a[&U]", "a;[&U]", "'[&U]'", "[x [&U]a", "[&U ]a")
  expect not parse(unmarked, each(Subject.all)).is_marked_unrooted
}

test "a tree may be one tip, and an only child takes its parent's place" {
  expect reread("a;") == "a"
  expect reread("(((a)x,b)y)z;", :species) == "(a,b)y"
  expect reread("(((a)x,b)y)z;") == "(a,b) x y z"
}

test "an only child with no name takes the nearest one" {
  expect reread("((A,B))Mammals;", :species) == "(A,B)Mammals"
  expect reread("((((((A,B)95)_)1e-5%)Near_by:2)Far);", :species) == "(A,B)Near by"
  expect reread("((A,B)Own)Parent;", :species) == "(A,B)Own"
  expect reread("((95)Genus,((B,C)));", :species) == "(95,(B,C))"
  expect reread("(((A,B),C))Outer;", :species) == "((A,B),C)Outer"
}

test "an underscore is a space in a species' name, and not in a gene's" {
  expect reread("((a_b,'c_d')_e__f_,' _g_ ')_;", :species) == "((a b,c d)e  f,g)"
  expect reread("(a_b,'a b');", :species) == "1:6 two tips are named 'a b'"
  expect reread("(a,a_);", :species) == "1:4 two tips are named 'a'"
  expect reread("(a,__);", :species) == "1:4 expected a name"
  expect reread("((a_b,'a b'),(_,a_b_));", :genes) == "((a_b,a b),(_,a_b_))"
}

test "a mistake is reported with its place" {
  expect reread(" ") == "1:2 expected a tree"
  expect reread("(a,);") == "1:4 expected a name"
  expect reread("(a,\n(b,a));") == "2:4 two tips are named 'a'"
  expect reread("((a,b),c") == "1:9 expected a comma or a closing parenthesis"
  expect reread("(Homo sapiens,b)") == "1:7 expected a comma or a closing parenthesis"
  expect reread("(a:x,b)") == "1:4 expected a branch length"
  expect reread("('a,b);") == "1:2 this quote is never closed"
  expect reread("(a,'b\tc');") == "1:4 this name has a control character in it"
  expect reread("(a,b));") == "1:6 expected nothing after the tree"
  expect reread("(a,b);(c,d);") == "1:7 expected nothing after the tree"
  expect parse_genes("(a,b)[never closed") fails scan.ParseError { .. }
}

test "a name can't have any control character in it" {
  control = each("\u{1}", "\u{1b}", "\u{7f}", "\u{85}", "\u{9f}")
  expect reread("(a,b{control}c);") == "1:4 this name has a control character in it"
  expect reread("(a,b)'c{control}';") == "1:6 this name has a control character in it"
}

test "a species with three children is refused" {
  expect reread("(a,b,c);", :species)
    == "1:5 the root has more than two children, so root the tree or resolve it into pairs"
  expect reread("((a,b,c),d);", :species)
    == "1:6 an ancestor has more than two children, so resolve it into pairs"
}

test "a larger gene fork is read as pairs that fillers join" {
  expect reread("(((a,b,(c,d)80,e)90)70,f);") == "((((a,b)+,(c,d)80)+,e)70,f)"
}

test "a deep tree doesn't overflow the stack" {
  var text = "(".repeat(50_000) + "first"
  for number in 0..50_000 { text.add(",t{number})") }
  expect parse_genes(text).tree.nodes[0].depth == 50_000
}

test "damaged text is refused, or read as a whole tree" (position: u8, new_byte: u8?) {
  var bytes = copy "[c]((a:1,'b''c')x:2.5,(d,(e)));".bytes
  at = Int(position) % bytes.size
  if new_byte is some(byte) { bytes[at] = byte } else { bytes.truncate(at) }
  text = bytes.utf8_lossy()
  tree = match each(Subject.all) {
    :species => parse_species(text) catch _ { return }
    :genes => parse_genes(text).tree catch _ { return }
  }

  expect tree.size() == 2 * tree.nodes.count(node => node.fork is none) - 1
}

fn rewritten(text: Str) -> Text {
  file = parse_genes(text)
  write(in_one_species(file.tree, file.supports.map(found => Evidence.in_file(found?.written))))
}

test "a gene tree is written with its supports, and no lengths or other labels" {
  expect rewritten("(((a:1,b)'80/95%':2,(c,d)cd)1e-3,e)100;") == "(((a,b)80/95%,(c,d))1e-3,e);\n"
  expect rewritten("(95)10") == "95;\n"
}

test "parentheses around a single gene make one branch, with the lowest support" {
  expect rewritten("(((((a,b)90)1/60)60.0)x,(((c,d)y)70));") == "((a,b)1/60,(c,d)70);\n"
  expect rewritten("((95)10,(b)20);") == "(95,b);\n"
}

test "a name is quoted only if it has to be" {
  expect rewritten("(('a_b','β|?'),('c d','it''s'));") == "((a_b,β|?),('c d','it''s'));\n"
  mark = each("(", ")", "[", "]", ":", ";", ",")
  expect rewritten("('a{mark}',b);") == "('a{mark}',b);\n"
}

test "any name that's written reads back the same" (name: Text) {
  text = "(a,'{name.replace("'", "''")}');"
  tree = parse_genes(text).tree catch _ { return }
  expect parse_genes(rewritten(text)).tree == tree
}
