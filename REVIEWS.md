# Reviews

## 2027-01-09, at 0cc8b60

I tried `--link` with every supported link of both examples and of about 55,000 small lists, and
searched millions more with a model. I also tried odd text and quotes, files cut short or joined,
outputs reached through symbolic links, pipes, and 13 large or lopsided lists (the slowest took 18
seconds to draw). The scripts that read back the saved SVG found nothing with new seeds. I didn't
see any picture rendered, since Chromium wouldn't start, so fonts and colors weren't checked.

### Bugs, worst first

**1. Naming a link can take it off the map.** Save this as list.csv:

    language,word,meanings
    A,w1,b; d; f
    B,w2,b; c; e
    B,w3,b; e; f
    C,w4,c; d; e; f
    D,w5,c; f
    B,w6,a; b; c; d

`tmp/main list.csv` gives a map that has e–f, with support 2. Now add `--link "e; f"`.

- Right answer: a map with e–f. NOTES.md's rule 13 keeps a named link "unless that would break rule
  2", and the first run shows a map that has it and no spare link.
- What it did: e–f is gone from the table and every picture, as is d–f, and b–f, which I didn't
  name, has appeared. It warns that `"e; f" was removed from the map, since no word needs it`.

It also loses a plain tie, which is what the ticket is about. With the words `a;c;e`, `a;d;e` in
language A, `a;b`, `a;b;c;d` in B and `b;c;d;e` in C, the usual map has b–c. Putting b–e in its place
connects every word and leaves no link spare. But `--link "b; e"` removes b–e with the same warning,
and gives a third map of the same size. Both kinds are rare: in the model, about 1 small random list
in 60,000 has the first, and 1 in 4,000 the second. Neither example list has the first.

**2. The sheet silently replaces a panel, through a symbolic link whose target isn't there yet.** In
a folder with no maps/:

    ln -s maps/network.svg latest.svg
    tmp/main examples/trees.csv --out maps --sheet latest.svg

- Right answer: exit 2 and no file saved, by rule 8. That's what a second run does, once the panel
  exists.
- What it did: exit 0 with no warning, and maps/network.svg holds the whole sheet. A link to
  maps/danish.svg loses the Danish panel in the same way.

**3. A repeated header becomes a language, a word and a meaning.** Join two lists, as in
`cat examples/trees.csv examples/trees.csv | tmp/main - --out maps`.

- Right answer: 8 languages, 37 words and 7 meanings, as for the list alone, since repeated rows are
  one word. A refusal or a warning would do too.
- What it did: "9 languages, 38 words, 8 meanings", with no warning. It saves language.svg, and every
  panel has a box called "meanings". The table's links are right.

### For the owner to decide

README.md or NOTES.md allows each of these, but each could hurt a user.

- **Should a named link always stay?** This is NOTES.md's open question. The ticket says that it's
  "listed and drawn like any other", but 15 of the 32 links that some word in
  examples/indefinites.csv covers are removed when named alone, with a warning. A yes would settle
  bug 1 too.
- **Should quotes in another column be able to swallow rows without a warning?** Ditto marks do it.
  Under `language,word,meanings,source`, the rows `B,y,a;b,"` and `C,z,c;d,"` lose language C and its
  link, and the exit code is 0. `A,x,"a;` followed by `B,y,b"` silently loses B too.
- **Should an invisible joiner or selector split a name that has an accent?** `Māori` with and
  without a final U+200C is two languages that look alike, so a link that only it supports gets
  support 2 and no diamond. `café` splits likewise, and `--link` then doesn't find it, though the
  ticket says that invisible characters don't matter. In an ASCII name they don't.
- **Should Turkish capitals match?** `İngilizce` and `ingilizce` count as two languages, and `IŞIK`
  and `ışık` as two meanings, with no warning, though they differ only in case.
- **Should other signs for "no word" be skipped or warned of?** `n/a`, `−` (U+2212) and `？` are words,
  so one language's `n/a` for *tree* and for *moon* links them. A meaning `?` is a meaning too.

## 2027-01-09, at ebd4787

A second review of the same code, where the first didn't look. Its bugs 1 to 3 are still open, so the
numbers go on from there.

I rendered the pictures with librsvg and looked at them: both examples, crowded panels, IPA and
several scripts. Both examples look right. I drew 35,000 random lists with wide words and tall boxes,
with no panic or hang, and put 14,000 more through the picture checks in test/rules.py. Those found
only the hidden names below. I also tried odd separators, line ends, option values and file names,
links among the panels, six runs into one folder at once, full and slow outputs, 30,000 warnings and
seven more large lists (the slowest took 14 seconds). I found no wrong link or count in a list that
was read as meant. I used no browser, and had no fonts for Chinese, Japanese or Indic scripts.

### Bugs, worst first

**4. A suffix in Hebrew or Arabic letters is drawn as a prefix, and a prefix as a suffix.** In bash:

    printf 'language,word,meanings\nHebrew,-\u05d9\u05dd,plural\nHebrew,\u05d4-,definite\n' |
      tmp/main - --out maps

These are the suffix *-im* and the prefix *ha-*, written as examples/indefinites.csv writes affixes.

- Right answer: in maps/hebrew.svg, the hyphen of *-im* is on the right, where the word begins, and
  that of *ha-* is on the left. The hyphen is all that says which kind of affix it is.
- What it did: each is on the other side, on the outline and in the list below, so they read *im-*
  and *-ha*. Persian *-hā* and Arabic *al-* do the same. Direction marks in the list don't help,
  since they're dropped.

**5. One busy meaning makes outlines merge elsewhere in the panel, so a split word looks as if it
fits.**

    { printf 'language,word,meanings\nA,fits,x;y\nB,fits,x;y\nA,split,x;y;z\n'
      for i in $(seq 30); do echo "A,w$i,hub;m$i"; done
    } | tmp/main - --min-need 2 --out maps

- Right answer: in maps/a.svg, x and y have a solid outline for *fits* and a separate dotted one for
  *split*. By rule 5, no word that fits shares a dotted outline. Without the 30 other words, which
  cover neither x nor y, the two are 5 pixels apart, and there's still room for that.
- What it did: they're half a pixel apart, and the solid line is painted over the dots. At normal
  size, both names hang on what looks like one blue outline, and there's no warning. With 12 other
  words the two already touch.

**6. A name in wide letters loses its ends on its outline.**

    printf 'language,word,meanings\nInuktitut,ᖃᐅᔨᒪᔭᑐᖃᖏᑦ,knowledge\n' | tmp/main - --out maps

- Right answer: the whole word on its outline. It has 9 characters, and NOTES.md cuts a name at 24.
- What it did: the white letters run off both ends of their colored label, onto the white page. The
  last letter vanishes, as does most of the first and half of the last but one, with no `…`. The list
  below the map is right. This depends on the viewer's font, which here fell back to DejaVu Sans.
  Inuktitut ᓇᐹᖅᑐᖅ and Kazakh шымшық are clipped a little, and the ordinary Russian words that I tried
  fit.

### For the owner to decide

- **Should ditto marks under `language` or `meanings` be refused?** The first review found them in
  another column, but README.md's gap at the end of a cell lets them through here too, with exit 0 and
  no warning. After `Danish,træ,tree; wood`, the rows `",skov,forest; grove` and `",ild,fire; light`
  lose *skov* and its link, and give *ild* to a new language called `,skov,forest; grove`. The rows
  `Swedish,trä,"` and `Hungarian,fa,"` lose Hungarian, and invent the meaning `Hungarian,fa,`.
- **Should `--sheet` replace a file that isn't an SVG?** `grep -v Danish list.csv | tmp/main - --sheet
  list.csv` replaces the list with the sheet, which NOTES.md allows. If the sheet's name is forgotten,
  `tmp/main --sheet a.csv b.csv` destroys a.csv. Both exit 0.
- **Should some meanings get a warning about their semicolons?** `bank (river; lake)` and `shore (sea;
  lake)` make a meaning `lake)`, which links them, and no meaning can hold a semicolon. The other way
  round, `树；木` with a Chinese semicolon is one meaning, as is `"tree, wood"`, so the link is lost.
- **Should straight and curly apostrophes match?** `K'iche'` and `K’iche’` are two languages, with no
  warning, so a link that only it supports gets support 2 and no diamond.
- **Should a hidden name get a warning, as a crowded mark does?** NOTES.md allows it. In one list of
  24 prepositions and 4 meanings, one name covered nearly all of another, though that was 1 list in
  1,200. In 22 of the 14,000 lists above, a box lay over the letters of a long name.
- **Should accented letters sort with their plain ones?** NOTES.md says "alphabetical", but they come
  after z. So the Spanish panel of examples/trees.csv lists *árbol* after *palo*. It settles ties too:
  one word for `écorce; fourrure; peau` links both others to *fourrure*, but with `ecorce`, to that.
