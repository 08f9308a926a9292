# Notes

## Open questions about the spec

None.

## Rules that must always hold

Code and tests cite these by number. README.md gives the known exceptions, under Limits.

1. I can get from any meaning of a word to any other along links, without passing through a meaning
   that the word doesn't cover. With `--min-need`, that may take the links that were set aside, and
   a word is listed as split exactly when the kept links don't connect it.
2. No link of the full map is spare: without any one of them, rule 1 would break for some word. With
   `--min-need N`, every kept link is needed by at least N languages: without it, a word of each
   would have more patches.
3. A language supports a link if one of its words covers both ends, and counts once however many
   do. A link is marked exactly when one language supports it, and I can see the mark. Each saved
   diamond or number lies on its own link alone, or the run warns me and says how many don't.
4. A meaning is in the same place in every panel.
5. A word's outline holds all of its meanings and no others. A split word has a dotted outline for
   each patch instead, which holds just that patch's meanings, and which no word that fits shares.
6. Nothing hides a meaning, and no link runs through a meaning that isn't one of its ends.
7. The order of my rows doesn't change the map.
8. No picture replaces my list of words, or another picture of the same run. `--out` never removes a
   file, and `--sheet` destroys none unless it was empty or an SVG, which begins with `<svg`.
9. Adding rows with no word to a list that has words never changes its table or any picture.
10. Only a run that succeeds gives warnings. Each is one line on standard error, and changes neither
    the exit code nor standard output. Their text and order don't depend on the order of my rows.
11. The kept links and those set aside are together exactly the full map, which is the one that I
get without `--min-need`. Raising N never brings a link back.
12. Every picture that's made with `--min-need` gives N and the number of links set aside.
13. A link that I name is on the full map unless no word needs it once the others are settled. Then
    it's removed with a warning, even if some other map has it. With all of mine on the map, each
    link that I didn't name would still be needed. Naming a link adds no language and no word to any
    count. Only which links I name matters, and not their order, direction, repeats or spelling. If
    the full map has them all without `--link`, naming them changes no table, picture or warning.
14. Joining two lists with the same header gives the table, pictures and warnings of one list with
    all their rows.
15. In every picture, a word, meaning or language whose first letter is written right to left runs
    that way as a whole, with its hyphens and other signs, even beside other names.
16. A letter of a name can still be read if it runs past its label onto the page.

## Other rules

Reading the list:

- Languages or meanings that are merged are shown in the spelling that sorts first. Words that
  differ in case stay different, since some transcriptions depend on it.
- Invisible characters, such as direction marks, soft hyphens and zero-width spaces, are dropped.
  The joiners and selectors that shape letters are kept, unless the rest of the name is ASCII.
- A row that lacks its language or meanings is an error, unless the whole row is blank or says that
  there's no word. So is a list with no words, once such rows are skipped.
- Spaces around a `?` or a dash, and invisible characters, don't make it a word, but `? ?` is one.
  The spellings and meanings in a skipped row don't count, even for `--link`.
- A row with no word is refused, and not skipped, if it doesn't have as many cells as the header, or
  if its language or a meaning runs over several lines. A stray quote may have swallowed other rows.
- A line of spaces or invisible characters has no text, and a lone carriage return breaks a line
  too.
- A later header is refused if it names one of the three columns twice. It may have more or fewer
  other columns than the first row, but the rows under it still need as many cells as the first row.

Options:

- A `--link` value is read like a cell of meanings, so a spare semicolon is ignored, and it may
  begin with a dash. One that isn't two different meanings is refused before the list is read.
  Otherwise one message gives every meaning that wasn't found.
- N may be written as `+2` or `02`, and may be far above the number of languages.

The map and what's printed:

- The link that's added next is the one that joins two patches in the most words. A tie goes to the
  link with more support, then to the one with fewer words that cover just one of its ends, and then
  to the first meanings in the alphabet.
- Links are tried for removal in the opposite order: least support first. Those that I named are
  tried after all the others, and one that goes counts among those that "proved unnecessary".
- Split words are listed by language and then by word, ignoring case except on a tie. A patch's
  meanings are in alphabetical order, and patches are in the order of their first meanings.
- The warning about skipped rows comes first, then those about merged meanings in alphabetical
  order, then those about named links that were removed, likewise, and then the one about marks.

Pictures:

- Links that were set aside have no pull on the layout. Every meaning stays.
- Words of one language share their outlines if they cover the very same meanings, and not just
  because they have a patch in common. An outline has a hole where the word's links run around a
  meaning that it doesn't cover.
- Each outline of a split word bears its name. The legend has the word once, with its patches as
  printed.
- A link's mark, which is its diamond or number, goes near its middle if no other link is close
  there, and otherwise where the link has the most room. If it has none, the link is bent out to a
  clear place nearby.
- A mark lies on another link when the middle of that link's line passes under a number's circle, or
  within 6 pixels of a diamond's center. Only the marks and links that are drawn count.
- A name on an outline that has no free place covers another name rather than lie under a meaning.
  Diamonds are drawn over it.
- A name in Canadian syllabics keeps extra room between its label and the page's edge, and if it
  can, the meanings and other names.
- Rule 15 covers tooltips too, and each line of a name that's wrapped or cut. Neighboring names that
  all run right to left follow each other that way, but in a list of meanings that has both
  directions, a split word's patches go from left to right.
- With `--min-need`, a picture's key explains dotted outlines, filled diamonds and hollow ones only
  if that picture has some of that kind.

Files:

- A panel's file is named after its language in lower case, with hyphens for spaces and punctuation.
  If that name is taken, it gets `-2`, `-3` and so on.
- If a picture would break rule 8, the run is refused and no file is saved, though it may still have
  made the empty folder for `--out`. Any file with the very bytes that were read counts as the list,
  so that holds for standard input too, unless another program changed the list on its way there.
- `--sheet` is also refused, with exit code 2, if its file can't be read. `/dev/stdout`,
  `/dev/stderr`, `/dev/fd/1` and `/dev/fd/2` count as devices, even when the shell has led them to a
  file.
