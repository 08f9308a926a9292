# Map of Shared Meanings

Danish *træ* means both tree and wood, while German *Holz* joins wood with firewood. Given the
meanings of words in many languages, this command infers a sparse network of meanings in which every
word covers one connected patch. It adds links greedily, removes those that prove unnecessary, and
then draws each language's words on the same map.

## Running it

Build it with `stet build`, and then:

    tmp/main examples/trees.csv                        # prints the links
    tmp/main examples/trees.csv --out tmp/maps         # also saves network.svg, danish.svg and so on
    tmp/main examples/indefinites.csv --sheet tmp/all.svg   # also saves all the panels in one SVG

The first prints:

    8 languages, 37 words, 7 meanings, 6 links

    support  meaning       meaning
          5  large forest  small forest
          5  tree          wood
          4  firewood      wood
          3  small forest  wood
          2  stick         tree
          1  fire          firewood      only Warlpiri

The input is a CSV or TSV file in UTF-8, or `-` for standard input. It needs these three columns, in
any order, and may have others. Semicolons separate a word's meanings, or each can have its own row.
The lists in examples/ are simplified illustrations, not data to cite.

    language,word,meanings
    Danish,træ,tree; wood
    German,Holz,wood; firewood

Where no word is known, write `?` or a dash. A row whose word is made only of `?`, `-`, `–` and `—`
is skipped, even if its language or meanings are blank, and one warning counts such rows. `Ø`, `0`,
`-to` and `?a` are words, and a blank word is a mistake.

A `"` is a quote in both CSV and TSV, so write the word `"x` as `"""x"`. Two stray quotes would make
one cell of the rows between them, so a list is refused if a language, a word or a single meaning has
text on more than one line. A line may still break beside a semicolon between meanings, at either
end of a cell, or in another column. So stray quotes go unnoticed if:

- they're in another column, such as a note or its heading, where they can still swallow rows
- every line break between them is beside such a semicolon or at the cell's end, as when `A,x,"a;` is
  followed by `B,y,b"`, which gives A the meaning `B,y,b`
- both are on one line, as in the word `"x"`, which is read as `x`

Meanings that differ only in case are merged, as `March` and `march` are, or `Maße` and `Masse`. Each
such meaning gets a warning that names all of its spellings, so that you can rename one. There's none
for languages, or for a difference in spacing, invisible characters or how an accent was typed.

`--out` never removes a file. If you drop or rename a language, its old panel stays in the folder,
with the meanings in their old places.

The exit code is 1 for a mistake in the list, 2 for a wrong option or a file that can't be read, and
3 if something can't be written. Warnings go to standard error, and only if the run succeeds.

## Reading a panel

- Each word has a colored outline with its name on it, and is listed below the map. Meanings that
  the language has no word for are faint.
- A link's *support* is the number of languages with a word that covers both of its ends. Thicker
  links have more, and network.svg gives the numbers.
- A link that only one language supports is dashed and has a red diamond. The diamond is filled in
  that language's panel, and hollow in the other languages'. In a browser, point at the link to see
  which language it is.
- A dense map may have no room to keep each diamond or number on its own link alone. It's drawn
  anyway, and a warning says how many links' marks lie on another link. The table is still right.

The map reads best with up to a few dozen meanings. Links for 200,000 words take about a second to
infer, but a tangled map of 1,000 meanings takes a second or more for each panel. Very
wide words are slow too: one with 800 meanings takes 2 seconds, and one with 1,600 takes 20.

## What's proved and what's tested

Proved for any list, from its rows as they were read:

- The words are those of the rows. Each has all the meanings of its rows and no others, and each
  language and each meaning has one number, whatever its case.
- The same rows in any order give the same numbered list, which is all that the rest works from.
- A meaning is noted for a warning exactly when it has several spellings, and with all of them.
- The table and the pictures are made from that list, and from a network in which:
  - There's a path of links between any two meanings of a word, through only meanings that it covers.
  - Without any one of the links, that would be false for some word.
  - A link's supporters are exactly the languages with a word that covers both of its ends, as a
    set, so each counts once.
- A run makes one layout. Every panel has each meaning's box and name, and each link, as the very
  same SVG text, apart from the meanings' colors. So meanings keep their positions.
- With `--out`, a run that succeeds has saved a panel for every language.
- The sheet has the whole drawing of the network's panel, and of every language's.
- A run only warns after it has saved its pictures and printed its table.

Where the proofs stop:

- They cover runs that finish. They don't say that the network is the smallest possible, and a
  greedy search doesn't always find that one.
- They start after the CSV is split into cells, the rows with no word are skipped, and spacing,
  accents and invisible characters are tidied. Which names differ only in case is left to the
  library's `unicode.name_key`.
- They say that a panel contains that SVG text, just before it's written to a file. They don't say
  that the text draws the right shape, or that nothing else in the panel moves, repeats or covers it.
- Nothing is proved about distances on the page.

Only tested:

- Reading the cells, skipping the rows with no word, and refusing a name on several lines.
- That each warning is printed when it's due, with the right text, whatever the order of the rows.
- That the links are chosen in the greedy order, which is compared with a slow model.
- That the table and the pictures show the right support, dashes, widths and marks.
- That nothing covers a meaning, and that links go around the boxes.
- That each diamond and number is on its own link, that nothing hides it, and that the warning counts
  those that lie on another link too.
- That a panel outlines and lists its own language's words, and that an outline holds just its word's
  meanings.
- That each panel is saved under its language's name, and has a place of its own on the sheet.
- That no picture replaces the list or another picture. Each run checks that before it saves any.

test/rules.py checks the table and the pictures by reading the saved SVG files, for one large list
and for 300 tangled or crowded ones, and the warning about marks for some very dense ones too. No
proved rule relies on a check at run time.
