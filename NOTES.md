# Notes

## Open questions about the spec

- **Is a row with no word skipped even if its language or a meaning runs over several lines?** Here
  the list is refused, since a stray quote in that row may have swallowed others, and skipping it
  would lose them too. The alternative is to skip it, as rule 9 would have it.
- **When does a mark lie on another link?** Here, when the middle of that link's line passes under a
  number's circle, or within 6 pixels of a diamond's center, which is as far as its corners. So a
  line under a circle's edge counts, even if it misses the digits, and one that only grazes a mark's
  border doesn't. The alternative is to count only the links that run through a mark's middle.

## Rules that must always hold

1. I can get from any meaning of a word to any other along links, without passing through a meaning
   that the word doesn't cover.
2. No link is spare: without any one of them, rule 1 would break for some word.
3. A language supports a link if one of its words covers both ends, and counts once however many
   do. A link is marked exactly when one language supports it, and I can see the mark. Each saved
   diamond or number lies on its own link alone, or the run warns me and says how many don't.
4. A meaning is in the same place in every panel.
5. A word's outline holds all of its meanings and no others.
6. Nothing hides a meaning, and no link runs through a meaning that isn't one of its ends.
7. The order of my rows doesn't change the map.
8. No picture replaces my list of words, or another picture of the same run, and `--out` never
   removes a file.
9. Adding rows with no word to a list that has words never changes its table or any picture.
10. Only a run that succeeds gives warnings. Each is one line on standard error, and changes neither
    the exit code nor standard output. Their text and order don't depend on the order of my rows.

## Other rules

- A word that's listed twice in a language is one word, with the meanings of both rows. Homonyms
  need different spellings, such as `bank 1` and `bank 2`.
- The link that's added next is the one that joins two patches in the most words. A tie goes to the
  link with more support, then to the one with fewer words that cover just one of its ends, and then
  to the first meanings in the alphabet.
- Links are tried for removal in the opposite order: least support first.
- Languages and meanings that differ only in case are the same, and are shown in the spelling that
  sorts first. The spellings in skipped rows don't count.
- The warning about skipped rows comes first, then those about merged meanings in alphabetical
  order, and then the one about marks.
- Words that differ in case are different, since some transcriptions depend on it.
- Invisible characters, such as direction marks, soft hyphens and zero-width spaces, are dropped.
  The joiners and selectors that shape letters are kept, unless the rest of the name is ASCII.
- Words of one language that cover the very same meanings share one outline. An outline has a hole
  where the word's links run around a meaning that it doesn't cover.
- A link's diamond or number goes near its middle if no other link is close there, and otherwise
  where the link has the most room. If it has none, the link is bent out to a clear place nearby.
- A name on an outline that has no free place may cover another name, or as a last resort lie partly
  under a meaning. Diamonds are drawn over it.
- A name on an outline is cut at 24 characters. The list below the map has it in full.
- A panel's file is named after its language in lower case, with hyphens for spaces and punctuation.
  If that name is taken, it gets `-2`, `-3` and so on.
- `--out` makes its folder, and replaces the files that it writes.
- If a picture would break rule 8, the run is refused and no file is saved. Any file with the very
  bytes that were read counts as the list, so that holds for standard input too, unless another
  program changed the list on its way there.
- A row that lacks its language, word or meanings is an error, unless the whole row is blank or says
  that there's no word. So is a list with no words, once such rows are skipped.
- A line break beside a semicolon is only fine between meanings, and not in a language or a word. A
  line of spaces or invisible characters has no text, and a lone carriage return breaks a line too.
- Spaces around a `?` or a dash, and invisible characters, don't make it a word, but `? ?` is one. A
  row with no word still needs as many cells as the header, or it isn't clear which is the word.
