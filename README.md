# Map of Shared Meanings

Danish *træ* means both tree and wood, while German *Holz* joins wood with firewood. Given the
meanings of words in many languages, this command infers a sparse network of meanings in which every
word covers one connected patch. It adds links greedily, removes those that prove unnecessary, and
then draws each language's words on the same map.

## Running it

Build it with `stet build`, and then:

    tmp/main examples/trees.csv                        # prints the links
    tmp/main examples/trees.csv --out tmp/maps         # also saves network.svg, danish.svg and so on
    tmp/main examples/indefinites.csv --sheet tmp/all.svg   # also saves all the panels in one SVG
    tmp/main examples/trees.csv --link "stick; wood"   # starts from a link that you know of
    tmp/main examples/indefinites.csv --min-need 3     # sets weak links aside, as explained below

The first prints:

    8 languages, 37 words, 7 meanings, 6 links

    support  meaning       meaning
          5  large forest  small forest
          5  tree          wood
          4  firewood      wood
          3  small forest  wood
          2  stick         tree
          1  fire          firewood      only Warlpiri

The input is a CSV or TSV file in UTF-8, or `-` for standard input. It needs these three columns, in
any order, and may have others. Semicolons separate a word's meanings, or each can have its own row.
The lists in examples/ are simplified illustrations, not data to cite.

    language,word,meanings
    Danish,træ,tree; wood
    German,Holz,wood; firewood

Lists may be joined, as in `cat a.csv b.csv | tmp/main -`. A later row that names all three columns is
a header. It's ignored if each is where the first row has it, and is a mistake otherwise. A row such
as `English,word,meaning` is still a word.

Where no word is known, write `?` or a dash. A row whose word is made only of `?`, `-`, `–` and `—`
is skipped, even if its language or meanings are blank, and one warning counts such rows. `Ø`, `0`,
`-to` and `?a` are words, and a blank word is a mistake.

A `"` is a quote in both CSV and TSV, so write the word `"x` as `"""x"`. Two stray quotes would make
one cell of the rows between them, so a list is refused if a language, a word or a single meaning has
text on more than one line. A line may still break beside a semicolon between meanings, at either
end of a cell, or in another column. So stray quotes go unnoticed if:

- they're in another column, such as a note or its heading, where they can still swallow rows
- every line break between them is beside such a semicolon or at the cell's end, as when `A,x,"a;` is
  followed by `B,y,b"`, which gives A the meaning `B,y,b`
- both are on one line, as in the word `"x"`, which is read as `x`

Meanings that differ only in case are merged, as `March` and `march` are, or `Maße` and `Masse`. Each
such meaning gets a warning that names all of its spellings, so that you can rename one. There's none
for languages, or for a difference in spacing, invisible characters or how an accent was typed.

`--out` never removes a file. If you drop or rename a language, its old panel stays in the folder,
with the meanings in their old places.

`--sheet` only replaces a file that's empty or begins with `<svg`, as its own sheets do. For any
other, even an SVG that an editor has begun with `<?xml`, the exit code is 2 and nothing is saved.

The exit code is 1 for a mistake in the list, 2 for a wrong option or a file that can't be read, and
3 if something can't be written. Warnings go to standard error, and only if the run succeeds.

## Naming a link that you know of

Several maps often fit the words equally well, and then a tie-break decides. Above, every word for
*stick* that has another meaning covers both *tree* and *wood*, so either link would do. If you know
from the words' history that the link is to *wood*, say so:

    tmp/main examples/trees.csv --link "stick; wood"

The links that you name go on the map first. The others are added around them, and removed if they
prove unnecessary, so here *stick*–*wood* takes the place of *stick*–*tree*:

    8 languages, 37 words, 7 meanings, 6 links

    support  meaning       meaning
          5  large forest  small forest
          5  tree          wood
          4  firewood      wood
          3  small forest  wood
          2  stick         wood
          1  fire          firewood      only Warlpiri

- If every link that you name is on the full map that you get without `--link`, nothing changes: you
  get the same table, pictures and warnings. Finding that out can make a run take twice as long.
- Give `--link` once for each link. The order of the options and of the two meanings doesn't matter,
  and nor do repeats.
- Meanings are matched as in the list, whatever their case, spacing, invisible characters or the way
  that an accent was typed. If the value isn't two different meanings of the list, the exit code is
  2, and nothing is saved.
- A named link is listed and drawn like any other, with its true support. `--min-need` starts from
  this map, and may set it aside.
- The map still has no spare link. If no word needs one of yours once the others are settled, it's
  removed too, and a warning names it. That happens to `"fire; tree"`, which no word covers, and to
  `"firewood; tree"`, since Hungarian *fa* has a way around by *wood*.
- That can happen even if some other map has your link and no spare one, since other maps aren't
  searched. And once you name a link that the usual map lacks, it can happen to any that you name.

## Setting weak links aside

Every chance homonym forces a link, and support may not expose it. There are two counts:

- A link's *support* counts the languages with a word that covers both of its ends, even if that word
  could get from one to the other by other links.
- Its *need* counts only the languages with a word that would have more *patches* without it. A
  word's patches are the groups of its meanings that links connect through only meanings that it
  covers. A word with several is *split*.

`--min-need N` takes a whole number of 1 or more. While any link's need is below N, it sets aside the
one with the least need, or on a tie the last in the full map's table, and counts all needs afresh.
With 1 it sets nothing aside, and just shows the needs. For examples/indefinites.csv, two rows are:

    support  need  meaning            meaning
          7     2  conditional        indirect negation
          7     1  indirect negation  question           needed only by Italian

Seven languages have a word for both *indirect negation* and *question*. But nearly all of those
words also cover *conditional*, which is linked to both. Only Italian *nessuno* has no way around.
So `--min-need 3` sets that link aside. The other words then all need the link from *conditional* to
*indirect negation*, so its need rises from 2 to 7, and it stays:

    8 languages, 33 words, 9 meanings, 8 links
    1 link set aside, 1 word split

    support  need  meaning          meaning
          8     8  conditional      question
          8     8  irrealis         question
          8     8  irrealis         specific unknown
          7     7  comparative      indirect negation
          7     7  conditional      indirect negation
          6     6  comparative      free choice
          5     5  direct negation  indirect negation
          5     5  specific known   specific unknown

    Set aside:
    support  meaning            meaning
          7  indirect negation  question

    Split words:
    language  word     patches
    Italian   nessuno  direct negation; indirect negation | question

With 45,000 words and 200 meanings, the option adds about 0.2 seconds if a word has a few meanings,
and about a second if it has eight. With 2 to 20 random meanings in every word, where the full map
takes 10 seconds, it adds up to 5.

## Reading a panel

- Each word has a colored outline with its name on it, and is listed below the map. Meanings that
  the language has no word for are faint.
- A name on an outline is cut at 24 characters, with `…`. Your viewer picks the font, so a label's
  width is a guess, and wide letters may run past it. They keep a rim of its color, so that they can
  still be read, unless they reach under a meaning or another name, or off the page. The list below
  the map has every name in full.
- A name whose first letter is written right to left runs that way as a whole. So the Hebrew suffix
  *-im* has its hyphen on the right, and the prefix *ha-* on the left. The picture's text has
  invisible direction marks for that, and the printed table has none.
- A link's *support* is the number of languages with a word that covers both of its ends. Thicker
  links have more, and network.svg gives the numbers.
- A link that only one language supports is dashed and has a red diamond. The diamond is filled in
  that language's panel, and hollow in the other languages'. In a browser, point at the link to see
  which language it is.
- A dense map may have no room to keep each diamond or number on its own link alone. It's drawn
  anyway, and a warning says how many links' marks lie on another link. The table is still right.
- With `--min-need`, the heading gives N and the number of links set aside, and only the kept links
  are drawn. A split word has a dotted outline around each of its patches, all in one color.

The map reads best with up to a few dozen meanings. Links for 200,000 words take about a second to
infer, but a tangled map of 1,000 meanings takes a second or more for each panel. Very
wide words are slow too: one with 800 meanings takes 2 seconds, and one with 1,600 takes 20.

## What's proved and what's tested

These are proved for any list, once its rows have been read.

The list:

- Each word has all the meanings of its rows and no others. No word is lost or made up, and names
  that differ only in case are one language or one meaning.
- The order of the rows doesn't change the words that the map is made from.
- Every meaning that has several spellings is found, with all of them.

The full map, from which the table and the pictures are made:

- There's a path of links between any two meanings of a word, through only meanings that it covers.
- No link is spare: without any one of them, that would be false for some word.
- A link's support counts exactly the languages with a word that covers both of its ends, each once.

With `--link`:

- Exactly the links that you name are looked up, whatever their order, direction, case or repeats.
  The lookup fails only if a meaning isn't in the list, and then no table or picture is made.
- Each link on the map that you didn't name would still be needed if all of yours were put on it.
  That doesn't mean that yours stay.
- If all of yours are on the map that's inferred without them, that very map is inferred with them.

With `--min-need N`:

- Each link of the full map is either kept or set aside, and there are no others.
- Each link that was set aside had a need below N when it went, and the least of those left. On a tie
  it was the last in the table.
- Each kept link's need is counted correctly, and is at least N.
- A word counts as split exactly when the kept links don't connect it.
- A higher N keeps no link that a lower one sets aside.

The pictures:

- A run makes one layout. Every panel has each meaning, and each link that isn't set aside, in the
  same place. Only the meanings' colors differ.
- When panels are saved, no language is left out. A sheet has the network's panel and every
  language's.
- A sheet is only saved after its path has passed the check for what it would replace. That the check
  lets only the right files through is only tested.

Where the proofs stop:

- They cover runs that finish. They don't say that the network is the smallest possible, and a
  greedy search doesn't always find that one.
- They start after the CSV is split into cells, later headers and the rows with no word are skipped,
  and spacing, accents and invisible characters are tidied. Which names differ only in case is left
  to the library's `unicode.name_key`, which doesn't pair the Turkish *İ* with *i*, or *I* with *ı*.
- They end before anything is printed or written. They don't say that the pictures you ask for are
  saved at all, or that each ends up in a file of its own.
- For a picture, they only say that it contains the same SVG text for each meaning and link. They
  say nothing of shapes or distances, or of whether something else moves, repeats or covers it.

Only tested:

- Reading the cells, skipping the rows with no word, and refusing a name on several lines.
- That joined lists are read as one, or refused at a header whose columns have moved.
- Splitting a `--link` value into two tidied names, and the exit code and message if it's refused.
- That each warning is printed when it's due, with the right text, whatever the order of the rows,
  and only if the run succeeds.
- That naming links of the usual map leaves the table, pictures and warnings as they were.
- That the links are chosen in the greedy order, and which named link goes if several make each other
  spare. Both are compared with a slow model.
- That the tables and the pictures show the right support, dashes, widths and marks.
- That the tables show the needs, the links set aside and the split words that were found, and which
  meanings are in each patch.
- That a picture draws no link that was set aside, gives N, and has the right key.
- That nothing covers a meaning, and that links go around the boxes.
- That each diamond and number is on its own link, that nothing hides it, and that the warning counts
  those that lie on another link too.
- That a panel outlines and lists its own language's words, and that an outline holds just the
  meanings of its word or patch, with the right border.
- That each name runs in the direction of its first letter, by a model of how a viewer orders text.
  The model leaves out brackets.
- That every letter is dark or has a dark rim. No test measures a real font.
- That `--out` and `--sheet` save their pictures, and that each panel has its language's name and a
  place of its own on the sheet.
- That no picture replaces the list or another picture. Each run checks that before it saves any, but
  misses a `--sheet` that's a symbolic link to a panel that isn't there yet (bug 2 in REVIEWS.md).
- That `--sheet` replaces only an empty file or an SVG. It looks before the map is inferred, so it
  misses a file that another program puts there during the run.

test/rules.py checks the table and the pictures by reading the saved SVG files, for one large list
and for 300 tangled or crowded ones, and the warning about marks for some very dense ones too.
test/sifted.py does so for `--min-need` on 60 more, against a slow model, and test/named.py for
`--link` on another 60. test/directions.py checks the order of the letters for 200 lists. Apart from
the sheet's, no proved rule relies on a check at run time.
