// Rule 13: what --link does to the map, and which values it refuses.
import random
import unicode
import server/scenarios { CommandResult, read_file, run_command }
import /src/samples
import ./helpers {
  header, indefinites, refusal, removal_warning, retyped, sky, tree_links, with_tool,
}

fn not_a_pair(value: Str) -> CommandResult {
  refusal(2, "--link takes two different meanings with a semicolon between them, not \"{value}\"")
}

fn not_found(quoted: Str) -> CommandResult {
  refusal(2, "--link names what isn't a meaning in the list: {quoted}")
}

// Links that stay

test "a named link takes the place of another, in the table and in every picture" with scenarios {
  with_tool(() => {
    stdout = """
      8 languages, 37 words, 7 meanings, 6 links

      support  meaning       meaning
            5  large forest  small forest
            5  tree          wood
            4  firewood      wood
            3  small forest  wood
            2  stick         wood
            1  fire          firewood      only Warlpiri

      """
    expect run_command("trees.csv --link 'stick; wood' --out maps --sheet maps/all.svg")
      == CommandResult { stdout }
    for name in "all network danish english french german hungarian russian spanish warlpiri".words() {
      file = read_file("maps/{name}.svg") else panic("a picture wasn't saved")
      expect file.contains("<title>stick – wood: 2 languages") and not file.contains("stick – tree")
    }
  })
}

test "a link that was added around the named ones may prove unnecessary" with scenarios {
  with_tool(() => {
    stdout = """
      8 languages, 33 words, 9 meanings, 9 links (after removing 1 that proved unnecessary)

      support  meaning            meaning
            8  conditional        irrealis
            8  conditional        question
            8  irrealis           specific unknown
            7  comparative        indirect negation
            7  indirect negation  question
            6  comparative        conditional
            6  comparative        free choice
            5  direct negation    indirect negation
            5  specific known     specific unknown

      """
    links = "--link 'irrealis; conditional' --link 'comparative; conditional'"
    expect run_command("- {links}", input: indefinites) == CommandResult { stdout }
  })
}

test "a named link may be set aside like any other" with scenarios {
  with_tool(() => {
    stdout = """
      8 languages, 37 words, 7 meanings, 4 links
      2 links set aside, 3 words split

      support  need  meaning       meaning
            5     5  large forest  small forest
            5     5  tree          wood
            4     4  firewood      wood
            3     3  small forest  wood

      Set aside:
      support  meaning  meaning
            2  stick    wood
            1  fire     firewood  only Warlpiri

      Split words:
      language  word    patches
      Spanish   palo    stick | tree; wood
      Warlpiri  warlu   fire | firewood
      Warlpiri  watiya  stick | tree; wood

      """
    expect run_command("trees.csv --link 'wood; stick' --min-need 3") == CommandResult { stdout }
  })
}

test "naming a link that's on the map doesn't take it off" with scenarios {
  with_tool(() => {
    rows = "A,w1,b; d; f\nB,w2,b; c; e\nB,w3,b; e; f\nC,w4,c; d; e; f\nD,w5,c; f\nB,w6,a; b; c; d\n"
    stdout = """
      4 languages, 6 words, 6 meanings, 8 links

      support  meaning  meaning
            2  b        d
            2  c        d
            2  c        e
            2  c        f
            2  d        f
            2  e        f
            1  a        d        only B
            1  b        e        only B

      """
    expect run_command("- --link 'e; f' --sheet a.svg", input: header + rows)
      == CommandResult { stdout }
    expect run_command("- --sheet b.svg", input: header + rows) == CommandResult { stdout }
    expect read_file("a.svg") is some(file) and read_file("b.svg") == file
  })
}

test "naming a link that's on the map changes no other" with scenarios {
  with_tool(() => {
    input = "{header}A,x,b; d; e\nB,x,a; b; c; e\nC,x,a; b; c; d\nD,x,a; d; e\n"
    stdout = """
      4 languages, 4 words, 5 meanings, 5 links (after removing 1 that proved unnecessary)
      0 links set aside, 0 words split

      support  need  meaning  meaning
            2     2  a        c
            2     2  a        d
            2     2  a        e
            2     2  b        d
            2     2  b        e

      """
    expect run_command("- --link 'e; b' --min-need 1", input: input) == CommandResult { stdout }
  })
}

// Links that are removed

test "a named link that no word needs is removed, with a warning" with scenarios {
  with_tool(() => {
    // No word covers the first. Those that cover the second all have a way around it, by wood.
    (value, ends) = each(("Tree;FIRE", "fire; tree"), ("tree; firewood", "firewood; tree"))
    stdout = tree_links.replace("6 links", "6 links (after removing 1 that proved unnecessary)")
    expect run_command("trees.csv --link '{value}' --sheet a.svg")
      == CommandResult { stdout, stderr: removal_warning(ends) }
    expect run_command("trees.csv --sheet b.svg").exit_code == 0
    expect read_file("a.svg") is some(file) and read_file("b.svg") == file
  })
}

test "a named link may be removed even though some other map has it" with scenarios {
  with_tool(() => {
    input = "{header}A,p,a;c;e\nA,q,a;d;e\nB,r,a;b\nB,s,a;b;c;d\nC,t,b;c;d;e\n"
    stdout = """
      3 languages, 5 words, 5 meanings, 6 links (after removing 1 that proved unnecessary)

      support  meaning  meaning
            2  a        c
            2  b        c
            2  b        d
            2  d        e
            1  a        b        only B
            1  a        e        only A

      """
    expect run_command("- --link 'b; e'", input: input)
      == CommandResult { stdout, stderr: removal_warning("b; e") }
  })
}

test "a named link that was removed isn't among those set aside" with scenarios {
  with_tool(() => {
    stdout = """
      3 languages, 3 words, 4 meanings, 1 link (after removing 1 that proved unnecessary)
      2 links set aside, 2 words split

      support  need  meaning  meaning
            2     2  month    moon

      Set aside:
      support  meaning  meaning
            1  day      sun      only B
            1  month    sun      only A

      Split words:
      language  word  patches
      A         x     month; moon | sun
      B         y     day | sun

      """
    expect run_command("- --link 'Moon; day;' --min-need +02", input: "{sky}C,z,month; moon\n")
      == CommandResult { stdout, stderr: removal_warning("day; moon") }
  })
}

// How links are written

test "a link may be named twice, and its spelling changes no name" with scenarios {
  with_tool(() => {
    stdout = """
      2 languages, 2 words, 4 meanings, 3 links

      support  meaning  meaning
            1  day      sun      only B
            1  month    moon     only A
            1  moon     sun      only A

      """
    expect run_command("- --link ' SUN ;Moon' --link 'moon; sun'", input: sky)
      == CommandResult { stdout }
  })
}

test "a meaning that begins with a dash may be named first" with scenarios {
  with_tool(() => {
    input = "{header}A,x,-er; -ness; state"
    outcome = run_command("- --link '-ness; state'", input: input)
    expect outcome.stdout.contains("-ness    state")
    expect outcome == run_command("- --link 'state; -ness'", input: input)
  })
}

test "only which links are named matters, and not how" (seed: u64) with scenarios {
  var rng = random.new(~seed), plain = "", varied = List<Text>()
  meanings = samples.random_lexicon(seed).meanings
  for at, high in meanings {
    for low in meanings[..at].filter(_ => rng.chance(0.3)) {
      plain.add(" --link '{low};{high}'")
      for _ in 0..rng.between(1, 2) {
        var ends: List<Text> = [retyped(low, edit rng), retyped(unicode.upper(high), edit rng)]
        rng.shuffle(edit ends)
        varied.push("--link '{ends.join(";")}'")
      }
    }
  }

  rng.shuffle(edit varied)
  input = samples.random_list(seed)
  sifting = ["", "--min-need 2"][rng.below(2)]
  with_tool(() => {
    outcome = run_command("- --sheet a.svg {sifting}{plain}", input: input)
    expect outcome.exit_code == 0
    expect run_command("- --sheet b.svg {sifting} {varied.join(" ")}", input: input) == outcome
    expect read_file("a.svg") is some(file) and read_file("b.svg") == file
  })
}

test "a link that isn't two of the list's meanings is refused, and nothing is saved"
    with scenarios {
  with_tool(() => {
    (options, expected) = each(
      ("--link 'moon; star'", not_found(`"star"`)),
      ("--link 'moon; month; sun'", not_a_pair("moon; month; sun")),
      ("--link 'moon; Moon'", not_a_pair("moon; Moon")),
      ("--link 'moon; sun' --link ''", not_a_pair("")),
      ("--link 'moon; skipped'", not_found(`"skipped"`)),
      ("--link 'star; Sky' --link 'moon; sun' --link 'a; sun'", not_found(`"Sky", "a", "star"`)),
    )
    expect run_command("- --out maps --sheet all.svg {options}", input: "{sky}B,?,skipped")
      == expected
    expect read_file("all.svg") is none

    // Not even the folder was made.
    expect run_command("maps") == refusal(2, "\"maps\": no such file or folder")
  })
}

test "a link that isn't two meanings is refused before the list is read" with scenarios {
  with_tool(() => {
    expect run_command("- --link moon", input: "a,b\n") == not_a_pair("moon")
    expect run_command("missing.csv --link moon") == not_a_pair("moon")
  })
}
