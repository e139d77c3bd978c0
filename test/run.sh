#!/bin/sh
# Runs the built program, $PROGRAM, on real files, links and pipes. It starts in an empty folder.
set -eu
examples=$(dirname "$0")/../examples

echo '((Human,Mouse)Mammals,Hen)Amniotes;' > species
echo '((h1,c1),m1);' > genes
printf 'h1 Human\nm1 Mouse\nc1 Hen\n' > map

"$PROGRAM" species genes map > printed
"$PROGRAM" species genes map -o saved
cmp printed saved
grep -q Amniotes saved

cat genes | "$PROGRAM" species /dev/stdin map > piped
cmp printed piped

# A link to an input counts as that input.
ln -s genes link
code=0
"$PROGRAM" species genes map -o link 2> error || code=$?
test "$code" = 2
grep -q 'is one of the inputs' error
test "$(cat genes)" = '((h1,c1),m1);'

# The picture in README.md is what the program draws today.
"$PROGRAM" "$examples/species.nwk" "$examples/genes.nwk" "$examples/map.tsv" > example.svg
cmp example.svg "$examples/picture.svg"

# The first run in README.md prints the table that's shown there.
block() { sed -n "/^\`\`\`$1\$/,/^\`\`\`\$/p" "$examples/../README.md" | sed '1d;$d'; }
mkdir tmp
ln -s "$PROGRAM" tmp/genetrees
block sh | sh -e > table
block tsv | cmp - table
grep -q Amniotes table
grep -q Amniotes tmp/picture.svg
