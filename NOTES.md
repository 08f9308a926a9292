# Notes

## Open questions about the spec

- **When does a language support a link?** The spec only says that each language counts once. Here
  it supports a link if one of its words covers both ends, even if that word would stay connected
  without the link. The other reading counts just the languages that need the link.
- **Is a word that's listed twice one word or two homonyms?** Here it's one word with the meanings
  of both rows, so that a list may have a row for each meaning. Homonyms need different spellings,
  such as `bank 1` and `bank 2`.

## Rules that must always hold

1. I can get from any meaning of a word to any other along links, without passing through a meaning
   that the word doesn't cover.
2. No link is spare: without any one of them, rule 1 would break for some word.
3. A language counts once toward a link's support, however many of its words cover both ends, and a
   link is marked exactly when one language supports it. The mark is on that link, and I can see it.
4. A meaning is in the same place in every panel.
5. A word's outline holds all of its meanings and no others.
6. Nothing hides a meaning, and no link runs through a meaning that isn't one of its ends.
7. The order of my rows doesn't change the map.

## Other rules

- The link that's added next is the one that joins two patches in the most words. A tie goes to the
  link with more support, then to the one with fewer words that cover just one of its ends, and then
  to the first meanings in the alphabet.
- Links are tried for removal in the opposite order: least support first.
- Languages and meanings that differ only in case are the same, and are shown in the spelling that
  sorts first. That includes `ß` and `ss`. Words that differ in case are different, since some
  transcriptions depend on it.
- Invisible characters, such as direction marks, soft hyphens and zero-width spaces, are dropped.
  The joiners and selectors that shape letters are kept, unless the rest of the name is ASCII.
- Words of one language that cover the very same meanings share one outline. An outline has a hole
  where the word's links run around a meaning that it doesn't cover.
- A link's diamond or number goes near its middle if no other link is close there, and otherwise
  where the link has the most room. If it has none, the link is bent out to a clear place nearby.
- A name on an outline that has no free place may cover another name, or as a last resort lie partly
  under a meaning. Diamonds are drawn over it.
- A name on an outline is cut at 24 characters. The list below the map has it in full.
- A panel's file is named after its language in lower case, with hyphens for spaces and punctuation.
  If that name is taken, it gets `-2`, `-3` and so on.
- `--out` makes its folder and replaces the files that it writes, but removes none. So the panel of
  a language that was dropped from the list stays there, with the old layout.
- `--out` and `--sheet` refuse to replace a file that holds the very list that was read, even if it
  came from standard input. `--sheet` also refuses the place of a panel that `--out` saves. Then
  nothing is saved.
- A row that lacks its language, word or meanings is an error, unless the whole row is blank. So is a list
  with no words.
