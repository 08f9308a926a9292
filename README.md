# Map of Shared Meanings

Danish *træ* means both tree and wood, while German *Holz* joins wood with firewood. This command is
for a linguist who has listed the meanings of such words in many languages. It infers a sparse
network of meanings in which every word covers one connected patch, by adding links greedily and
then removing those that prove unnecessary. It prints the links, and draws each language's words on
the same map.

## Making a map

Build the program, and run it on one of the example lists:

    stet build
    tmp/main examples/trees.csv --out tmp/maps

It prints the links of the map:

    8 languages, 37 words, 7 meanings, 6 links

    support  meaning       meaning
          5  large forest  small forest
          5  tree          wood
          4  firewood      wood
          3  small forest  wood
          2  stick         tree
          1  fire          firewood      only Warlpiri

A link's *support* is the number of languages with a word that covers both of its ends.

The run also makes the folder tmp/maps, and saves one SVG picture, or *panel*, for each language,
such as danish.svg. The panel network.svg shows the map by itself. Open them in a browser. Without
`--out`, the program only prints the table. To compare the languages at a glance, save all the
panels side by side on one sheet:

    tmp/main examples/trees.csv --sheet tmp/all.svg

The lists in examples/ are simplified illustrations, and not data to cite.

## Reading a panel

- Each meaning is a box, and is in the same place in every panel. Meanings that the language has no
  word for are faint.
- Each word has a colored outline with its name on it. That name is cut at 24 characters, with `…`,
  but the legend below the map lists every word in full.
- Thicker links have more support, and network.svg gives the numbers.
- A link that only one language supports is dashed and has a red diamond. The diamond is filled in
  that language's panel, and hollow in the other languages'. In a browser, point at the link to see
  which language it is.
- A name whose first letter is written right to left runs that way as a whole. So the Hebrew suffix
  *-im* has its hyphen on the right, and the prefix *ha-* on the left. The picture's text has
  invisible control characters for that, and the printed table has none.

## Writing your own list

The list is a CSV or TSV file in UTF-8, or `-` for standard input. It needs these three columns, in
any order, and may have others:

    language,word,meanings
    Danish,træ,tree; wood
    German,Holz,wood; firewood

Semicolons separate a word's meanings, or each meaning can have its own row. A word that's listed
twice in a language is one word, so homonyms need different spellings. You might write `bank 1`
and `bank 2`.

Where no word is known, write `?` or a dash. A row whose word is made only of `?`, `-`, `–` and `—`
is skipped, even if its language or meanings are blank, and one warning counts such rows. `Ø`, `0`,
`-to` and `?a` are words, and a blank word is a mistake.

Languages that differ only in case are merged, and so are meanings, such as `March` and `march`, or
`Maße` and `Masse`. Each such meaning gets a warning that names all of its spellings, so that you
can rename one. There's no warning for languages, or for a difference in spacing, invisible
characters or how an accent was typed.

Lists may be joined, as in `cat a.csv b.csv | tmp/main -`. A later row that names all three columns
is a header. It's ignored if each is where the first row has it, and is a mistake otherwise. A row
such as `English,word,meaning` is still a word.

A `"` is a quote in both CSV and TSV, so write the word `"x` as `"""x"`. Two stray quotes would make
one cell of the rows between them, so a list is refused if a language, a word or a single meaning
has text on more than one line. A line may still break beside a semicolon between meanings, at
either end of a cell, or in another column.

## Naming a link that you know of

Several maps often fit the words equally well, and then a tie-break decides. In examples/trees.csv,
every word for *stick* that has another meaning covers both *tree* and *wood*, so either link would
do. If you know from the words' history that the link is to *wood*, say so:

    tmp/main examples/trees.csv --link "stick; wood"

The links that you name go on the map first. The others are added around them, and removed if they
prove unnecessary, so here *stick*–*wood* takes the place of *stick*–*tree*:

    8 languages, 37 words, 7 meanings, 6 links

    support  meaning       meaning
          5  large forest  small forest
          5  tree          wood
          4  firewood      wood
          3  small forest  wood
          2  stick         wood
          1  fire          firewood      only Warlpiri

- If every link that you name is on the full map that you get without `--link`, nothing changes: you
  get the same table, pictures and warnings.
- Give `--link` once for each link. The order of the options and of the two meanings doesn't matter,
  and nor do repeats.
- Meanings are matched as in the list, whatever their case, spacing, invisible characters or the way
  that an accent was typed. If the value isn't two different meanings of the list, the exit code is
  2, and nothing is saved.
- A named link is listed and drawn like any other, with its true support. `--min-need` starts from
  this map, and may set it aside.
- The map still has no spare link. If no word needs one of yours once the others are settled, it's
  removed too, and a warning names it. That happens to `"fire; tree"`, which no word covers, and to
  `"firewood; tree"`, since Hungarian *fa* has a way around by *wood*.

## Setting weak links aside

Every chance homonym forces a link, and support may not expose it. So each link has two counts:

- A link's *support* counts the languages with a word that covers both of its ends, even if that
  word could get from one to the other by other links.
- Its *need* counts only the languages with a word that would have more *patches* without it. A
  word's patches are the groups of its meanings that links connect through only meanings that it
  covers. A word with several is *split*.

`--min-need N` takes a whole number of 1 or more. While any link's need is below N, it sets aside
the one with the least need, or on a tie the last in the full map's table, and counts all needs
afresh. With 1 it sets nothing aside, and just shows the needs:

    tmp/main examples/indefinites.csv --min-need 1

Two of the rows that this prints are:

    support  need  meaning            meaning
          7     2  conditional        indirect negation
          7     1  indirect negation  question           needed only by Italian

Seven languages have a word for both *indirect negation* and *question*. But nearly all of those
words also cover *conditional*, which is linked to both. Only Italian *nessuno* has no way around.
So `--min-need 3` sets that link aside. The other words then all need the link from *conditional* to
*indirect negation*, so its need rises from 2 to 7, and it stays:

    8 languages, 33 words, 9 meanings, 8 links
    1 link set aside, 1 word split

    support  need  meaning          meaning
          8     8  conditional      question
          8     8  irrealis         question
          8     8  irrealis         specific unknown
          7     7  comparative      indirect negation
          7     7  conditional      indirect negation
          6     6  comparative      free choice
          5     5  direct negation  indirect negation
          5     5  specific known   specific unknown

    Set aside:
    support  meaning            meaning
          7  indirect negation  question

    Split words:
    language  word     patches
    Italian   nessuno  direct negation; indirect negation | question

With `--min-need`, a panel's heading gives N and the number of links set aside, and only the kept
links are drawn. A split word has a dotted outline around each of its patches, all in one color.

## Files, warnings and exit codes

`--out` replaces the panels that it writes, and never removes a file. `--sheet` only replaces a file
that's empty or begins with `<svg`, as its own sheets do. For any other, even an SVG that an editor
has begun with `<?xml`, the exit code is 2 and nothing is saved.

The exit code is 1 for a mistake in the list, 2 for a wrong option or a file that can't be read, and
3 if something can't be written. Warnings go to standard error, and only if the run succeeds.

## Limits

### In the list

- Ditto marks and other stray quotes can swallow rows with no warning. That happens if they're in
  another column, such as a note or its heading. It also happens if every line break between them is
  at the cell's end or beside a semicolon between meanings. For example, `A,x,"a;` followed by
  `B,y,b"` loses B, and gives A the meaning `B,y,b`.
- Two stray quotes on one line go unnoticed too, so the word `"x"` is read as `x`.
- Only question marks and dashes say that there's no word, so `n/a` is a word.
- Names that look alike can differ, with no warning. `K'iche'` isn't `K’iche’` with curly
  apostrophes. A name that has an accent, such as `Māori`, differs from the same name with an
  invisible joiner in it. The Turkish capitals *İ* and *I* aren't paired with *i* and *ı*.
- A semicolon always separates meanings, even in brackets, so `bank (river; lake)` is two meanings.

### In the map

- The network isn't always the smallest possible, since a greedy search can miss that one.
- Accented letters sort after z, so *árbol* is listed after *palo*. That order also settles ties
  between links.
- A link that you name can be removed even if some other map has it and no spare link, since other
  maps aren't searched. Once you name a link that the usual map lacks, that can happen to any that
  you name.

### In the pictures

- The map reads best with up to a few dozen meanings.
- A dense map may have no room to keep each diamond or number on its own link alone. It's drawn
  anyway, and a warning says how many links' marks lie on another link. The table is still right.
- Many words on one meaning squeeze together all the outlines of that panel, so that two may look
  like one.
- In a crowded panel, a word's name may be hidden by another name or a meaning, with no warning.
- Your viewer picks the font, so a label's width is a guess, and wide letters may run past it. They
  keep a rim of its color, so that they can still be read, unless they reach under a meaning or
  another name, or off the page.

### In the files

- A `--sheet` that's a symbolic link to a panel that isn't there yet replaces that panel.
- The file for `--sheet` is checked before the map is inferred, so one that another program puts
  there during the run is replaced.
- If you drop or rename a language, its old panel stays in the folder, with the meanings in their
  old places.

### In speed

- Links for 200,000 words take about a second to infer, but a tangled map of 1,000 meanings takes a
  second or more for each panel.
- Very wide words are slow too. One with 800 meanings takes 2 seconds, and one with 1,600 takes 20.
- `--link` can make a run take twice as long, since the usual map is inferred first.
- With 45,000 words and 200 meanings, `--min-need` adds about 0.2 seconds if a word has a few
  meanings, and about a second if it has eight. With 2 to 20 random meanings in every word, where
  the full map takes 10 seconds, it adds up to 5.

## What's proved

These statements are proved for any list, once its rows have been read, and for any run that
finishes.

The words are those of the list:

- Each word has all the meanings of its rows and no others. No word is lost or made up, and names
  that differ only in case are one language or one meaning.
- The order of the rows doesn't change the words that the map is made from.
- Every meaning that has several spellings is found, with all of them.

The table and the pictures are made from a full map that fits the words:

- There's a path of links between any two meanings of a word, through only meanings that it covers.
- No link is spare: without any one of them, that would be false for some word.
- A link's support counts exactly the languages with a word that covers both of its ends, each once.

With `--link`, these hold too:

- Exactly the links that you name are looked up, whatever their order, direction, case or repeats.
  The lookup fails only if a meaning isn't in the list, and then no table or picture is made.
- Each link on the map that you didn't name would still be needed if all of yours were put on it.
  That doesn't mean that yours stay.
- If all of yours are on the map that's inferred without them, that very map is inferred with them.

With `--min-need N`, so do these:

- Each link of the full map is either kept or set aside, and there are no others.
- Each link that was set aside had a need below N when it went, and the least of those left. On a
  tie it was the last in the table.
- Each kept link's need is counted correctly, and is at least N.
- A word counts as split exactly when the kept links don't connect it.
- A higher N keeps no link that a lower one sets aside.

The pictures all show one map:

- A run makes one layout. Every panel has each meaning, and each link that isn't set aside, in the
  same place. Only the meanings' colors differ.
- When panels are saved, no language is left out. A sheet has the network's panel and every
  language's.
- A sheet is only saved after its path has passed the check for what it would replace. That the
  check lets only the right files through is only tested.

Apart from that last one, no proved rule relies on a check at run time.

The proofs start after the list is split into cells, later headers and the rows with no word are
skipped, and spacing, accents and invisible characters are tidied. They leave it to the library's
`unicode.name_key` to say which names differ only in case. They end before anything is printed or
written, so they don't say that the pictures you ask for are saved at all, or that each ends up in a
file of its own. For a picture, they only say that it contains the same SVG text for each meaning
and link. They say nothing of shapes or distances, or of whether something else moves, repeats or
covers it.

## What's only tested

**Reading the list** is only tested. That includes tidying names, skipping the rows with no word,
refusing a name on several lines, and reading joined lists as one or refusing a header whose columns
have moved. So is splitting a `--link` value into two names, or refusing it.

**The choice of links** is compared with a slow model, which checks the greedy order, and which
named link goes if several make each other spare. Tests also check that naming links of the usual
map leaves the table, pictures and warnings as they were.

**What's printed** is only tested. Tests check that the tables show the support, the needs, the
links set aside and the split words that were found, with the right meanings in each patch. They
check that each warning is printed when it's due and only if the run succeeds, with the same text
whatever the order of the rows.

**What a picture looks like** is tested by reading the saved SVG files back, for one large list and
for hundreds of tangled or crowded ones. The tests check these things:

- Each link has the right support, dashes and width, and goes around the boxes. Nothing covers a
  meaning.
- Each diamond and number is on its own link, and nothing hides it. The warning counts those that
  lie on another link too.
- A panel outlines and lists its own language's words. An outline holds just the meanings of its
  word or patch, and has the right border.
- With `--min-need`, a picture draws no link that was set aside, gives N, and has the right key.
- Each name runs in the direction of its first letter, by a model of how a viewer orders text. The
  model leaves out brackets.
- Every letter is dark or has a dark rim. No test measures a real font.

**Saving** is tested in real folders. Tests check that `--out` and `--sheet` save their pictures,
and that each panel has its language's name and a place of its own on the sheet. Each run checks
that no picture would replace the list or another picture, and that `--sheet` would replace only an
empty file or an SVG. That those checks are right is only tested, and their gaps are under Limits
above.

To check all this, run `stet prove`, and then `stet test --scripts`. The tests of the whole command
are in src/command/, and the scripts that try the built program are in test/.
