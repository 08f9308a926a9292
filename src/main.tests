// These tests run the real main on a simulated machine.
import random
import unicode
import server/scenarios { CommandResult, read_file, run_command, write_file }
import ./samples

const trees: Str = embed "../examples/trees.csv"
const indefinites: Str = embed "../examples/indefinites.csv"

const header = "language,word,meanings\n"

const tree_links = """
  8 languages, 37 words, 7 meanings, 6 links

  support  meaning       meaning
        5  large forest  small forest
        5  tree          wood
        4  firewood      wood
        3  small forest  wood
        2  stick         tree
        1  fire          firewood      only Warlpiri

  """

fn with_tool(scene: fn()) {
  scenarios.run(main, autostart: false, files: [("trees.csv", trees)], scene)
}

fn refusal(exit_code: u8, message: Str) -> CommandResult {
  CommandResult { exit_code, stderr: "meanings: {message}\n" }
}

fn warning(message: Str) -> Text { "meanings: warning: {message}\n" }

fn skip_warning(rows: Str) -> Text { warning("skipped {rows} with \"?\" or a dash for a word") }

test "the list comes from a file or from standard input" with scenarios {
  with_tool(() => {
    expect run_command("trees.csv") == CommandResult { stdout: tree_links }
    expect run_command("-", input: trees) == run_command("trees.csv")
  })
}

test "a list that can't be used is refused with the reason" with scenarios {
  with_tool(() => {
    expect run_command("x") == refusal(2, "\"x\": no such file or folder")
    expect run_command("-", input: "a,b\n")
      == refusal(1, "the first row must name a column \"language\"")
    expect run_command("-", input: "language,word,meanings\na,,c\n")
      == refusal(1, "line 2: nothing is given under \"word\"")
    expect run_command("-", input: "language,word,meanings\na,b,c,d\n")
      == refusal(1, "a row has a different number of cells than the header, on line 2")
    write_file("latin1.csv", [u8(0xe6), '\n'])
    expect run_command("latin1.csv") == refusal(1, "the list of words isn't in UTF-8")
  })
}

test "the pictures are saved in a folder, which is made if it's missing" with scenarios {
  with_tool(() => {
    expect run_command("trees.csv {each("-o", "--out")} maps")
      == CommandResult { stdout: tree_links }
    expect read_file("maps/network.svg") is some(file) and file.starts_with("<svg ")
    expect read_file("maps/danish.svg") is some(danish) and danish.contains("<title>træ</title>")
    expect read_file("maps/warlpiri.svg") is some(last) and not last.contains("træ")
  })
}

test "the panel of a language that was dropped stays as it was" with scenarios {
  with_tool(() => {
    expect run_command("trees.csv --out maps").exit_code == 0
    before = read_file("maps/danish.svg") else panic("the panel wasn't saved")
    expect run_command("- --out maps", input: "{header}A,x,a;b").exit_code == 0
    expect read_file("maps/danish.svg") == before
  })
}

test "a folder that can't be made is reported" with scenarios {
  with_tool(() => {
    write_file("taken", "")
    expect run_command("trees.csv --out taken") == refusal(3, "\"taken\": it isn't a folder")
  })
}

test "a sheet has the network and every language" with scenarios {
  with_tool(() => {
    expect run_command("trees.csv --sheet all.svg") == CommandResult { stdout: tree_links }
    expect read_file("all.svg") is some(file) and file.count("translate(") == 9
  })
}

test "each panel of a sheet is the one that's saved for its language" with scenarios {
  with_tool(() => {
    expect run_command("trees.csv --out maps --sheet all.svg").exit_code == 0
    whole = read_file("all.svg") else panic("the sheet wasn't saved")
    shown = whole.split_text("<g transform=").map(part => "{part}")[1..]
    names = "network danish english french german hungarian russian spanish warlpiri".words().list()
    expect shown.size == names.size
    for at, name in names {
      file = read_file("maps/{name}.svg") else panic("a panel wasn't saved")

      // The first lines have the file's size, title and background, and the last one closes it.
      lines = file.lines()
      expect shown[at].contains(lines[3..lines.size - 1].join("\n"))
    }
  })
}

test "a sheet never replaces the list of words" with scenarios {
  with_tool(() => {
    expect run_command("trees.csv --sheet ./trees.csv")
      == refusal(2, "--sheet would replace the list of words")
    expect read_file("trees.csv") == trees
  })
}

test "a sheet never replaces the list of words that came from standard input" with scenarios {
  with_tool(() => {
    expect run_command("- --sheet trees.csv", input: trees)
      == refusal(2, "--sheet would replace the list of words")
    expect read_file("trees.csv") == trees
  })
}

const first_list = "{header}Danish,træ,tree; wood\nGerman,Holz,wood; firewood\n"

test "a sheet never replaces another list, or one that was only partly read" with scenarios {
  with_tool(() => {
    write_file("a.csv", first_list)
    write_file("b.csv", "{header}A,x,moon; month\n")
    command = each("--sheet a.csv b.csv", "- --sheet a.csv", "b.csv --out maps --sheet a.csv")
    expect run_command(command, input: "{header}Danish,træ,tree; wood\n")
      == refusal(2, "--sheet would replace a file that isn't empty and doesn't begin with <svg")
    expect read_file("a.csv") == first_list and read_file("maps/network.svg") is none
  })
}

test "a sheet replaces an empty file, or an SVG" with scenarios {
  with_tool(() => {
    write_file("a.csv", first_list)
    write_file("old.svg", each("", "<svg xmlns=\"http://www.w3.org/2000/svg\"></svg>\n"))
    stdout = """
      2 languages, 2 words, 3 meanings, 2 links

      support  meaning   meaning
            1  firewood  wood     only German
            1  tree      wood     only Danish

      """
    expect run_command("a.csv --sheet old.svg") == CommandResult { stdout }
    expect read_file("old.svg") is some(file) and file.contains("<title>Holz</title>")
  })
}

test "a panel never replaces the list of words" with scenarios {
  with_tool(() => {
    write_file("german.svg", trees)
    expect run_command("german.svg --out .") == refusal(2, "--out would replace the list of words")
    expect read_file("german.svg") == trees
  })
}

test "a sheet never replaces a panel of the same run" with scenarios {
  with_tool(() => {
    expect run_command("trees.csv --out . --sheet network.svg")
      == refusal(2, "--sheet would replace network.svg, which --out saves")
    expect read_file("network.svg") is none

    write_file("danish.svg", "not a picture")
    expect run_command("trees.csv --out . --sheet danish.svg")
      == refusal(2, "--sheet would replace danish.svg, which --out saves")
  })
}

test "the order of the rows changes nothing that's printed or drawn" with scenarios {
  with_tool(() => {
    rows = trees.lines()
    write_file("reversed.csv", "{rows[0]}\n{rows[1..].reversed().join("\n")}")
    expect run_command("reversed.csv --sheet a.svg") == run_command("trees.csv --sheet b.svg")
    expect read_file("a.svg") is some(file) and read_file("b.svg") == file
  })
}

test "a list that's joined to itself gives the same map" with scenarios {
  with_tool(() => {
    expect run_command("- --out maps", input: trees + trees) == CommandResult { stdout: tree_links }
    expect read_file("maps/language.svg") is none
  })
}

test "a second header is ignored, but a word for \"word\" isn't one" with scenarios {
  with_tool(() => {
    input = """
      language,word,meanings,note
      Danish,træ,tree; wood,
      \u{feff}Language, Word ,MEANING,source
      English,word,meaning,
      German,Holz,wood; firewood,
      language,word,meanings,note

      """
    stdout = """
      3 languages, 3 words, 4 meanings, 2 links

      support  meaning   meaning
            1  firewood  wood     only German
            1  tree      wood     only Danish

      """
    expect run_command("- --out maps", input: input) == CommandResult { stdout }
  })
}

test "a second header with its columns in other places is refused" with scenarios {
  with_tool(() => {
    expect run_command("-", input: "{header}A,x,a; b\nword,language,meanings\ny,B,b; c\nz,B,b; c\n")
      == refusal(1, "line 3: this header's columns aren't where the first row has them")
  })
}

test "a missing word makes no link" with scenarios {
  with_tool(() => {
    rows = """
      A,?,tree
      A,?,moon
      A,træ,tree; wood
      B,Holz,wood; firewood
      B,—,tree; firewood
      C,--,tree; wood
      C, ?? ,
      """
    stdout = """
      2 languages, 2 words, 3 meanings, 2 links

      support  meaning   meaning
            1  firewood  wood     only B
            1  tree      wood     only A

      """
    expect run_command("-", input: header + rows)
      == CommandResult { stdout, stderr: skip_warning("5 rows") }
  })
}

test "a zero, or a word with a dash or a question mark in it, is still a word" with scenarios {
  with_tool(() => {
    stdout = """
      4 languages, 4 words, 3 meanings, 2 links

      support  meaning  meaning
            2  a        b
            2  b        c

      """
    expect run_command("-", input: "{header}A,Ø,a; b\nB,0,a; b\nC,-to,b; c\nD,?a,b; c\nD,–,a; c\n")
      == CommandResult { stdout, stderr: skip_warning("1 row") }
  })
}

test "a list whose words are all missing is refused" with scenarios {
  with_tool(() => {
    expect run_command("-", input: "{header}A,?,tree; moon\nB,-,tree\n")
      == refusal(1, "there are no words")
  })
}

test "a run that fails gives no warning" with scenarios {
  with_tool(() => {
    write_file("taken", "")
    write_file("maps/a.svg/kept", "")
    (options, expected) = each(
      ("--out taken", refusal(3, "\"taken\": it isn't a folder")),
      ("--out maps", refusal(3, "\"maps/a.svg\": it's a folder")),
      ("--out . --sheet a.svg", refusal(2, "--sheet would replace a.svg, which --out saves")),
    )
    expect run_command("- {options}", input: "{header}A,?,a\nA,x,March;march") == expected
  })
}

test "a row with no word doesn't decide how a name is spelled" with scenarios {
  with_tool(() => {
    stdout = """
      1 language, 1 word, 2 meanings, 1 link

      support  meaning  meaning
            1  tree     wood     only b

      """
    expect run_command("-", input: "{header}A,?,TREE; Moon\na,-,tree\nb,x,tree; wood\nB,?,wood\n")
      == CommandResult { stdout, stderr: skip_warning("3 rows") }
  })
}

// Its language and meanings may be blank, new, or those of other rows in another spelling.
fn row_with_no_word(edit rng: random.Rng) -> Text {
  language = ["", "language 0", "LANGUAGE 1", "new"][rng.below(4)]
  dashes = List.filled_by(rng.between(1, 3), _ => ["?", "-", "–", "—"][rng.below(4)])
  unseen = ["", " ", "\u{a0}", "\u{200e}", "\u{200d}", " \u{fe0f}"][rng.below(6)]
  meanings = ["", ";", "tree; wood", "TREE; moon", "log; ash; forest"][rng.below(5)]
  "{language},{dashes.join("")}{unseen},{meanings}"
}

test "rows with no word are counted, and change no table or picture" (seed: u64) with scenarios {
  var rng = random.new(seed)
  list = samples.random_list(seed)
  var lines = list.lines().map(line => "{line}")
  count = rng.between(1, 6)
  for _ in 0..count {
    lines.insert(rng.between(1, lines.size), row_with_no_word(edit rng))
  }

  with_tool(() => {
    plain = run_command("- --sheet a.svg", input: list)
    expect plain.exit_code == 0 and plain.stderr == ""
    expect run_command("- --sheet b.svg", input: lines.join("\n"))
      == CommandResult { stdout: plain.stdout, stderr: skip_warning(count.with_noun("row")) }
    expect read_file("a.svg") is some(file) and read_file("b.svg") == file
  })
}

fn stray_quote(line: Int, column: Str) -> CommandResult {
  refusal(
    1,
    "line {line}: the text under \"{column}\" runs over more than one line. Is there a stray quote?",
  )
}

test "stray quotes that would swallow a row are refused, and nothing is saved" with scenarios {
  with_tool(() => {
    write_file("words.tsv", "language\tword\tmeanings\nC\tz\ta;c\nA\t\"x\ta;b\nB\ty\"\tb;c\n")
    expect run_command("words.tsv --out maps --sheet all.svg") == stray_quote(3, "word")
    expect read_file("maps/network.svg") is none and read_file("all.svg") is none
    expect run_command("-", input: "{header}A,x,\"a;b\nB,y,b;c\"\n") == stray_quote(2, "meanings")
  })
}

test "a line may break beside a semicolon, at a cell's end or in another column" with scenarios {
  with_tool(() => {
    input = "language,word,meanings,note\nA,\"\"\"x\",\"a;\nb\",\"two\nlines\"\nB,\"y\n\",a;b,\n"
    stdout = """
      2 languages, 2 words, 2 meanings, 1 link

      support  meaning  meaning
            2  a        b

      """
    expect run_command("-", input: input) == CommandResult { stdout }
  })
}

test "a quote that closes on a later row is refused at its own row" (seed: u64) with scenarios {
  var rng = random.new(seed), columns: List<Text> = ["language", "word", "meanings"]
  rng.shuffle(edit columns)
  var rows = List.filled_by(rng.between(2, 6), at => {
    columns.map(column => if column == "word" and rng.chance(0.3) { "?" } else { "{column} {at}" })
  })

  (first, opened) = (rng.below(rows.size - 1), rng.below(3))
  (last, closed) = (rng.between(first + 1, rows.size - 1), rng.below(3))
  rows[first][opened].insert(0, "\"")
  rows[last][closed].push('"')

  between = [",", "\t", ";", "|"][rng.below(4)]
  input = ([columns] + rows).map(cells => cells.join(between)).join(["\n", "\r\n"][rng.below(2)])
  with_tool(() => {
    expect run_command("-", input: input) == stray_quote(first + 2, columns[opened])
  })
}

fn merge_warning(spellings: [Text]) -> Text {
  warning("these spellings were merged into one meaning: \"{spellings.join("\", \"")}\"")
}

test "meanings that are merged are named in a warning" with scenarios {
  with_tool(() => {
    stdout = """
      2 languages, 2 words, 3 meanings, 2 links

      support  meaning  meaning
            1  Gewicht  Masse    only A
            1  Masse    Menge    only B

      """
    expect run_command("-", input: "{header}A,x,Maße; Gewicht\nB,y,Masse; Menge\n")
      == CommandResult { stdout, stderr: merge_warning(["Masse", "Maße"]) }
  })
}

test "a warning has every spelling in full, on one line" with scenarios {
  with_tool(() => {
    ending = "ü".repeat(2_000)
    expect run_command("-", input: "{header}A,x,a{ending};A{ending}").stderr
      == merge_warning(["A{ending}", "a{ending}"])
    expect run_command("-", input: "{header}A,x,\"a\u{2028}b\u{1b};\nA b\u{1b}\"").stderr
      == merge_warning([`A b\x1b`, `a b\x1b`])
  })
}

// Returns the name with a difference that nobody can see, or with none.
fn retyped(name: Str, edit rng: random.Rng) -> Text {
  match rng.below(4) {
    0 => unicode.nfd(name)
    1 => " {name.replace(" ", " \u{a0}")} "
    2 => "\u{200e}{name}\u{ad}"
    else => "{name}"
  }
}

test "each meaning's spellings get one warning, if there are several" (seed: u64) with scenarios {
  // Both the meanings and their spellings are in the order of the warnings.
  meanings: List<List<Text>> = [
    ["FORÊT", "Forêt", "forêt"],
    ["March", "march"],
    ["MASSE", "Masse", "Maße"],
    ["Small forest", "small forest"],
    ["ΟΔΌΣ", "οδός", "οδόσ"],
  ]
  var rng = random.new(seed), rows: List<Text> = ["A,x,tree", "a,X,tree", "A,?,Tree;mARCH"]
  var expected = skip_warning("1 row")
  for spellings in meanings {
    used = spellings.filter(_ => rng.chance(0.5))
    if used.size > 1 { expected.add(merge_warning(used)) }
    for name in used {
      for _ in 0..rng.between(1, 3) {
        rows.push("B,w{rng.below(3)},tree;{retyped(name, edit rng)}")
      }
    }
  }

  rng.shuffle(edit rows)
  with_tool(() => {
    outcome = run_command("-", input: header + rows.join("\n"))
    expect outcome.exit_code == 0 and outcome.stderr == expected
  })
}

test "a link that one language needs is set aside, and its word is split" with scenarios {
  with_tool(() => {
    stdout = """
      8 languages, 37 words, 7 meanings, 5 links
      1 link set aside, 1 word split

      support  need  meaning       meaning
            5     5  large forest  small forest
            5     5  tree          wood
            4     4  firewood      wood
            3     3  small forest  wood
            2     2  stick         tree

      Set aside:
      support  meaning  meaning
            1  fire     firewood  only Warlpiri

      Split words:
      language  word   patches
      Warlpiri  warlu  fire | firewood

      """
    expect run_command("trees.csv --min-need 2 --out maps") == CommandResult { stdout }
  })
}

test "a link may have wide support, and still be needed by only one language" with scenarios {
  with_tool(() => {
    stdout = """
      8 languages, 33 words, 9 meanings, 9 links
      0 links set aside, 0 words split

      support  need  meaning            meaning
            8     6  conditional        question
            8     8  irrealis           question
            8     8  irrealis           specific unknown
            7     7  comparative        indirect negation
            7     2  conditional        indirect negation
            7     1  indirect negation  question           needed only by Italian
            6     6  comparative        free choice
            5     5  direct negation    indirect negation
            5     5  specific known     specific unknown

      """
    expect run_command("- --min-need 1", input: indefinites) == CommandResult { stdout }
  })
}

test "setting a link aside raises the need of another" with scenarios {
  with_tool(() => {
    stdout = """
      8 languages, 33 words, 9 meanings, 8 links
      1 link set aside, 1 word split

      support  need  meaning          meaning
            8     8  conditional      question
            8     8  irrealis         question
            8     8  irrealis         specific unknown
            7     7  comparative      indirect negation
            7     7  conditional      indirect negation
            6     6  comparative      free choice
            5     5  direct negation  indirect negation
            5     5  specific known   specific unknown

      Set aside:
      support  meaning            meaning
            7  indirect negation  question

      Split words:
      language  word     patches
      Italian   nessuno  direct negation; indirect negation | question

      """
    expect run_command("- --min-need 3 --sheet all.svg", input: indefinites)
      == CommandResult { stdout }
  })
}

test "a tie goes to the last link in the table, and needs are counted afresh" with scenarios {
  with_tool(() => {
    input = "{header}A,p,a; c\nA,q,a; b; c\nB,r,a; b\nC,s,b; c\nD,t,a; c\nD,u,a; b; c\n"
    stdout = """
      4 languages, 6 words, 3 meanings, 1 link
      2 links set aside, 5 words split

      support  need  meaning  meaning
            3     3  a        b

      Set aside:
      support  meaning  meaning
            3  b        c
            2  a        c

      Split words:
      language  word  patches
      A         p     a | c
      A         q     a; b | c
      C         s     b | c
      D         t     a | c
      D         u     a; b | c

      """
    expect run_command("- --min-need 3", input: input) == CommandResult { stdout }
  })
}

test "links that proved unnecessary aren't among those set aside" with scenarios {
  with_tool(() => {
    input = "{header}A,w,a; b; c; d\nA,x,a; b; d; e\nB,y,a; b; c; e\nA,z,c; d; e\nC,?,a; d\n"
    stdout = """
      2 languages, 4 words, 5 meanings, 3 links (after removing 1 that proved unnecessary)
      2 links set aside, 3 words split

      support  need  meaning  meaning
            2     2  a        b
            2     2  a        e
            2     2  c        e

      Set aside:
      support  meaning  meaning
            1  a        d        only A
            1  c        d        only A

      Split words:
      language  word  patches
      A         w     a; b | c | d
      A         x     a; b; e | d
      A         z     c; e | d

      """
    expect run_command("- --min-need 2", input: input)
      == CommandResult { stdout, stderr: skip_warning("1 row") }
  })
}

test "split words are in alphabetical order, and a map may keep no link" with scenarios {
  with_tool(() => {
    input = "{header}Zulu,b,sun; moon\nZulu,C,sun; moon; star\nZulu,B,moon; sun\nainu,x,rain; water\nainu,y,sun\n"
    stdout = """
      2 languages, 5 words, 5 meanings, 0 links
      3 links set aside, 4 words split

      Set aside:
      support  meaning  meaning
            1  moon     star     only Zulu
            1  moon     sun      only Zulu
            1  rain     water    only ainu

      Split words:
      language  word  patches
      ainu      x     rain | water
      Zulu      B     moon | sun
      Zulu      b     moon | sun
      Zulu      C     moon | star | sun

      """
    expect run_command("- --min-need 2 --out maps", input: input) == CommandResult { stdout }
  })
}

test "empty tables are left out" with scenarios {
  with_tool(() => {
    stdout = """
      2 languages, 2 words, 2 meanings, 0 links
      0 links set aside, 0 words split

      """
    expect run_command("- --min-need 5", input: "{header}A,x,tree\nB,y,wood\n")
      == CommandResult { stdout }
  })
}

test "the least need has to be a whole number of 1 or more" with scenarios {
  with_tool(() => {
    wrong = each("0", "-1", "1.5", "2.0", "1e3", "0x2", "1_0", "2,", "two", "")
    outcome = run_command("trees.csv --out maps --min-need={wrong}")
    expect outcome.exit_code == 2 and outcome.stdout == "" and outcome.stderr.contains("--min-need")
    expect read_file("maps/network.svg") is none
  })
}

test "the least need may be more than 64 bits hold" with scenarios {
  with_tool(() => {
    outcome = run_command("trees.csv --min-need {"9".repeat(30)}")
    expect outcome.exit_code == 0 and outcome == run_command("trees.csv --min-need 9")
  })
}

const sky = "{header}A,x,moon; month; sun\nB,y,day; sun\n"

test "a named link takes the place of another, in the table and in every picture" with scenarios {
  with_tool(() => {
    stdout = """
      8 languages, 37 words, 7 meanings, 6 links

      support  meaning       meaning
            5  large forest  small forest
            5  tree          wood
            4  firewood      wood
            3  small forest  wood
            2  stick         wood
            1  fire          firewood      only Warlpiri

      """
    expect run_command("trees.csv --link 'stick; wood' --out maps --sheet maps/all.svg")
      == CommandResult { stdout }
    for name in "all network danish english french german hungarian russian spanish warlpiri".words() {
      file = read_file("maps/{name}.svg") else panic("a picture wasn't saved")
      expect file.contains("<title>stick – wood: 2 languages") and not file.contains("stick – tree")
    }
  })
}

test "a link that was added around the named ones may prove unnecessary" with scenarios {
  with_tool(() => {
    stdout = """
      8 languages, 33 words, 9 meanings, 9 links (after removing 1 that proved unnecessary)

      support  meaning            meaning
            8  conditional        irrealis
            8  conditional        question
            8  irrealis           specific unknown
            7  comparative        indirect negation
            7  indirect negation  question
            6  comparative        conditional
            6  comparative        free choice
            5  direct negation    indirect negation
            5  specific known     specific unknown

      """
    links = "--link 'irrealis; conditional' --link 'comparative; conditional'"
    expect run_command("- {links}", input: indefinites) == CommandResult { stdout }
  })
}

test "a link may be named twice, and its spelling changes no name" with scenarios {
  with_tool(() => {
    stdout = """
      2 languages, 2 words, 4 meanings, 3 links

      support  meaning  meaning
            1  day      sun      only B
            1  month    moon     only A
            1  moon     sun      only A

      """
    expect run_command("- --link ' SUN ;Moon' --link 'moon; sun'", input: sky)
      == CommandResult { stdout }
  })
}

test "a named link may be set aside like any other" with scenarios {
  with_tool(() => {
    stdout = """
      8 languages, 37 words, 7 meanings, 4 links
      2 links set aside, 3 words split

      support  need  meaning       meaning
            5     5  large forest  small forest
            5     5  tree          wood
            4     4  firewood      wood
            3     3  small forest  wood

      Set aside:
      support  meaning  meaning
            2  stick    wood
            1  fire     firewood  only Warlpiri

      Split words:
      language  word    patches
      Spanish   palo    stick | tree; wood
      Warlpiri  warlu   fire | firewood
      Warlpiri  watiya  stick | tree; wood

      """
    expect run_command("trees.csv --link 'wood; stick' --min-need 3") == CommandResult { stdout }
  })
}

test "a meaning that begins with a dash may be named first" with scenarios {
  with_tool(() => {
    input = "{header}A,x,-er; -ness; state"
    outcome = run_command("- --link '-ness; state'", input: input)
    expect outcome.stdout.contains("-ness    state")
    expect outcome == run_command("- --link 'state; -ness'", input: input)
  })
}

test "naming a link that's on the map doesn't take it off" with scenarios {
  with_tool(() => {
    rows = "A,w1,b; d; f\nB,w2,b; c; e\nB,w3,b; e; f\nC,w4,c; d; e; f\nD,w5,c; f\nB,w6,a; b; c; d\n"
    stdout = """
      4 languages, 6 words, 6 meanings, 8 links

      support  meaning  meaning
            2  b        d
            2  c        d
            2  c        e
            2  c        f
            2  d        f
            2  e        f
            1  a        d        only B
            1  b        e        only B

      """
    expect run_command("- --link 'e; f' --sheet a.svg", input: header + rows)
      == CommandResult { stdout }
    expect run_command("- --sheet b.svg", input: header + rows) == CommandResult { stdout }
    expect read_file("a.svg") is some(file) and read_file("b.svg") == file
  })
}

test "naming a link that's on the map changes no other" with scenarios {
  with_tool(() => {
    input = "{header}A,x,b; d; e\nB,x,a; b; c; e\nC,x,a; b; c; d\nD,x,a; d; e\n"
    stdout = """
      4 languages, 4 words, 5 meanings, 5 links (after removing 1 that proved unnecessary)
      0 links set aside, 0 words split

      support  need  meaning  meaning
            2     2  a        c
            2     2  a        d
            2     2  a        e
            2     2  b        d
            2     2  b        e

      """
    expect run_command("- --link 'e; b' --min-need 1", input: input) == CommandResult { stdout }
  })
}

fn removal_warning(ends: Str) -> Text {
  warning("--link \"{ends}\" was removed from the map, since no word needs it")
}

test "a named link that no word needs is removed, with a warning" with scenarios {
  with_tool(() => {
    // No word covers the first. Those that cover the second all have a way around it, by wood.
    (value, ends) = each(("Tree;FIRE", "fire; tree"), ("tree; firewood", "firewood; tree"))
    stdout = tree_links.replace("6 links", "6 links (after removing 1 that proved unnecessary)")
    expect run_command("trees.csv --link '{value}' --sheet a.svg")
      == CommandResult { stdout, stderr: removal_warning(ends) }
    expect run_command("trees.csv --sheet b.svg").exit_code == 0
    expect read_file("a.svg") is some(file) and read_file("b.svg") == file
  })
}

test "a named link may be removed even though some other map has it" with scenarios {
  with_tool(() => {
    input = "{header}A,p,a;c;e\nA,q,a;d;e\nB,r,a;b\nB,s,a;b;c;d\nC,t,b;c;d;e\n"
    stdout = """
      3 languages, 5 words, 5 meanings, 6 links (after removing 1 that proved unnecessary)

      support  meaning  meaning
            2  a        c
            2  b        c
            2  b        d
            2  d        e
            1  a        b        only B
            1  a        e        only A

      """
    expect run_command("- --link 'b; e'", input: input)
      == CommandResult { stdout, stderr: removal_warning("b; e") }
  })
}

test "removed links are warned of in order, after the list's own warnings" with scenarios {
  with_tool(() => {
    links = "--link 'sun; moon' --link 'month; sun' --link 'moon; month' --link 'moon; day'"
    stdout = """
      2 languages, 2 words, 4 meanings, 3 links (after removing 2 that proved unnecessary)

      support  meaning  meaning
            1  day      Sun      only B
            1  month    moon     only A
            1  month    Sun      only A

      """
    stderr = skip_warning("1 row")
      + merge_warning(["Sun", "sun"])
      + removal_warning("day; moon")
      + removal_warning("moon; Sun")
    expect run_command("- {links}", input: "{sky}B,y,Sun\nB,?,day")
      == CommandResult { stdout, stderr }
  })
}

test "a run that fails doesn't warn of a removed link" with scenarios {
  with_tool(() => {
    write_file("maps/danish.svg/kept", "")
    expect run_command("trees.csv --link 'fire; tree' --out maps")
      == refusal(3, "\"maps/danish.svg\": it's a folder")
  })
}

fn not_a_pair(value: Str) -> CommandResult {
  refusal(2, "--link takes two different meanings with a semicolon between them, not \"{value}\"")
}

fn not_found(quoted: Str) -> CommandResult {
  refusal(2, "--link names what isn't a meaning in the list: {quoted}")
}

test "a link that isn't two of the list's meanings is refused, and nothing is saved"
    with scenarios {
  with_tool(() => {
    (options, expected) = each(
      ("--link 'moon; star'", not_found(`"star"`)),
      ("--link 'moon; month; sun'", not_a_pair("moon; month; sun")),
      ("--link 'moon; Moon'", not_a_pair("moon; Moon")),
      ("--link 'moon; sun' --link ''", not_a_pair("")),
      ("--link 'moon; skipped'", not_found(`"skipped"`)),
      ("--link 'star; Sky' --link 'moon; sun' --link 'a; sun'", not_found(`"Sky", "a", "star"`)),
    )
    expect run_command("- --out maps --sheet all.svg {options}", input: "{sky}B,?,skipped")
      == expected
    expect read_file("all.svg") is none

    // Not even the folder was made.
    expect run_command("maps") == refusal(2, "\"maps\": no such file or folder")
  })
}

test "a link that isn't two meanings is refused before the list is read" with scenarios {
  with_tool(() => {
    expect run_command("- --link moon", input: "a,b\n") == not_a_pair("moon")
  })
}

test "only which links are named matters, and not how" (seed: u64) with scenarios {
  var rng = random.new(~seed), plain = "", varied = List<Text>()
  meanings = samples.random_lexicon(seed).meanings
  for at, high in meanings {
    for low in meanings[..at].filter(_ => rng.chance(0.3)) {
      plain.add(" --link '{low};{high}'")
      for _ in 0..rng.between(1, 2) {
        var ends: List<Text> = [retyped(low, edit rng), retyped(unicode.upper(high), edit rng)]
        rng.shuffle(edit ends)
        varied.push("--link '{ends.join(";")}'")
      }
    }
  }

  rng.shuffle(edit varied)
  input = samples.random_list(seed)
  sifting = ["", "--min-need 2"][rng.below(2)]
  with_tool(() => {
    outcome = run_command("- --sheet a.svg {sifting}{plain}", input: input)
    expect outcome.exit_code == 0
    expect run_command("- --sheet b.svg {sifting} {varied.join(" ")}", input: input) == outcome
    expect read_file("a.svg") is some(file) and read_file("b.svg") == file
  })
}

test "a Hebrew suffix or prefix is drawn right to left, with its hyphen" with scenarios {
  with_tool(() => {
    input = "{header}Hebrew,-ים,plural\nHebrew,ה-,definite\nInuktitut,ᖃᐅᔨᒪᔭᑐᖃᖏᑦ,knowledge\n"
    expect run_command("- --out maps --sheet all.svg", input: input)
      == CommandResult { stdout: "2 languages, 3 words, 3 meanings, 0 links\n" }
    file = read_file(each("maps/hebrew.svg", "all.svg")) else panic("a picture wasn't saved")
    for form in ["-ים", "ה-"] {
      // It's on its outline, and in the list below.
      expect file.contains("\"white\">\u{202b}{form}\u{202c}</text>")
      expect file.contains("\"bold\">\u{202b}{form}\u{202c}</text>")
    }
  })
}

test "the table has no direction marks" with scenarios {
  with_tool(() => {
    stdout = """
      1 language, 1 word, 2 meanings, 1 link

      support  meaning  meaning
            1  -א       b        only ע!

      """
    expect run_command("- --sheet all.svg", input: "{header}ע!,x,-א;b") == CommandResult { stdout }
  })
}
