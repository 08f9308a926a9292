# Reviews

## 2027-01-09, at 0cc8b60

I tried `--link` with every supported link of both examples and of about 55,000 small lists, and
searched millions more with a model. I also tried odd text and quotes, files cut short or joined,
outputs reached through symbolic links, pipes, and 13 large or lopsided lists (the slowest took 18
seconds to draw). The scripts that read back the saved SVG found nothing with new seeds. I didn't
see any picture rendered, since Chromium wouldn't start, so fonts and colors weren't checked.

### Bugs, worst first

**1. Naming a link can take it off the map.** Save this as list.csv:

    language,word,meanings
    A,w1,b; d; f
    B,w2,b; c; e
    B,w3,b; e; f
    C,w4,c; d; e; f
    D,w5,c; f
    B,w6,a; b; c; d

`tmp/main list.csv` gives a map that has e–f, with support 2. Now add `--link "e; f"`.

- Right answer: a map with e–f. NOTES.md's rule 13 keeps a named link "unless that would break rule
  2", and the first run shows a map that has it and no spare link.
- What it did: e–f is gone from the table and every picture, as is d–f, and b–f, which I didn't
  name, has appeared. It warns that `"e; f" was removed from the map, since no word needs it`.

It also loses a plain tie, which is what the ticket is about. With the words `a;c;e`, `a;d;e` in
language A, `a;b`, `a;b;c;d` in B and `b;c;d;e` in C, the usual map has b–c. Putting b–e in its place
connects every word and leaves no link spare. But `--link "b; e"` removes b–e with the same warning,
and gives a third map of the same size. Both kinds are rare: in the model, about 1 small random list
in 60,000 has the first, and 1 in 4,000 the second. Neither example list has the first.

**2. The sheet silently replaces a panel, through a symbolic link whose target isn't there yet.** In
a folder with no maps/:

    ln -s maps/network.svg latest.svg
    tmp/main examples/trees.csv --out maps --sheet latest.svg

- Right answer: exit 2 and no file saved, by rule 8. That's what a second run does, once the panel
  exists.
- What it did: exit 0 with no warning, and maps/network.svg holds the whole sheet. A link to
  maps/danish.svg loses the Danish panel in the same way.

**3. A repeated header becomes a language, a word and a meaning.** Join two lists, as in
`cat examples/trees.csv examples/trees.csv | tmp/main - --out maps`.

- Right answer: 8 languages, 37 words and 7 meanings, as for the list alone, since repeated rows are
  one word. A refusal or a warning would do too.
- What it did: "9 languages, 38 words, 8 meanings", with no warning. It saves language.svg, and every
  panel has a box called "meanings". The table's links are right.

### For the owner to decide

README.md or NOTES.md allows each of these, but each could hurt a user.

- **Should a named link always stay?** This is NOTES.md's open question. The ticket says that it's
  "listed and drawn like any other", but 15 of the 32 links that some word in
  examples/indefinites.csv covers are removed when named alone, with a warning. A yes would settle
  bug 1 too.
- **Should quotes in another column be able to swallow rows without a warning?** Ditto marks do it.
  Under `language,word,meanings,source`, the rows `B,y,a;b,"` and `C,z,c;d,"` lose language C and its
  link, and the exit code is 0. `A,x,"a;` followed by `B,y,b"` silently loses B too.
- **Should an invisible joiner or selector split a name that has an accent?** `Māori` with and
  without a final U+200C is two languages that look alike, so a link that only it supports gets
  support 2 and no diamond. `café` splits likewise, and `--link` then doesn't find it, though the
  ticket says that invisible characters don't matter. In an ASCII name they don't.
- **Should Turkish capitals match?** `İngilizce` and `ingilizce` count as two languages, and `IŞIK`
  and `ışık` as two meanings, with no warning, though they differ only in case.
- **Should other signs for "no word" be skipped or warned of?** `n/a`, `−` (U+2212) and `？` are words,
  so one language's `n/a` for *tree* and for *moon* links them. A meaning `?` is a meaning too.
