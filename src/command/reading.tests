// How the command reads columns, joined lists, rows with no word, and quotes.
import random
import server/scenarios { CommandResult, read_file, run_command, write_file }
import /src/samples
import ./helpers { header, refusal, skip_warning, tree_links, trees, with_tool }

fn stray_quote(line: Int, column: Str) -> CommandResult {
  refusal(
    1,
    "line {line}: the text under \"{column}\" runs over more than one line. Is there a stray quote?",
  )
}

// Its language and meanings may be blank, new, or those of other rows in another spelling.
fn row_with_no_word(edit rng: random.Rng) -> Text {
  language = ["", "language 0", "LANGUAGE 1", "new"][rng.below(4)]
  dashes = List.filled_by(rng.between(1, 3), _ => ["?", "-", "–", "—"][rng.below(4)])
  unseen = ["", " ", "\u{a0}", "\u{200e}", "\u{200d}", " \u{fe0f}"][rng.below(6)]
  meanings = ["", ";", "tree; wood", "TREE; moon", "log; ash; forest"][rng.below(5)]
  "{language},{dashes.join("")}{unseen},{meanings}"
}

// Columns and cells

test "a spreadsheet's TSV is read, with its columns in any order" with scenarios {
  with_tool(() => {
    rows: List<Text> = [
      "\u{feff}Meaning\tnote\tWord\tLANGUAGE",
      "sun\t\tcup\tAinu",
      "moon\tfrom a, b\tcup\tainu",
      "\t\t\t",
      "month\t\tcup\tAinu",
      "moon; month\t\tay\tTurkish",
      "sun\t\tgüneş\tTurkish",
    ]
    write_file("sky.tsv", "{rows.join("\r\n")}\r\n")
    stdout = """
      2 languages, 3 words, 3 meanings, 2 links

      support  meaning  meaning
            2  month    moon
            1  month    sun      only Ainu

      """
    expect run_command("sky.tsv") == CommandResult { stdout }
  })
}

test "semicolons may separate the cells too, and an accented letter sorts after z" with scenarios {
  with_tool(() => {
    input = """
      language;word;meanings
      French;peau;"écorce; fourrure; peau"
      Spanish;corteza;écorce

      """
    stdout = """
      2 languages, 2 words, 3 meanings, 2 links

      support  meaning   meaning
            1  fourrure  peau     only French
            1  fourrure  écorce   only French

      """
    expect run_command("-", input: input) == CommandResult { stdout }
  })
}

test "a blank word is refused at its line, which counts empty ones" with scenarios {
  with_tool(() => {
    expect run_command("-", input: "{header}A,x,a; b\n\nB, ,b; c\n")
      == refusal(1, "line 4: nothing is given under \"word\"")
  })
}

// Joined lists

test "a list that's joined to itself gives the same map" with scenarios {
  with_tool(() => {
    expect run_command("- --out maps", input: trees + trees) == CommandResult { stdout: tree_links }
    expect read_file("maps/language.svg") is none
  })
}

test "a second header is ignored, but a word for \"word\" isn't one" with scenarios {
  with_tool(() => {
    input = """
      language,word,meanings,note
      Danish,træ,tree; wood,
      \u{feff}Language, Word ,MEANING,source
      English,word,meaning,
      German,Holz,wood; firewood,
      language,word,meanings,note

      """
    stdout = """
      3 languages, 3 words, 4 meanings, 2 links

      support  meaning   meaning
            1  firewood  wood     only German
            1  tree      wood     only Danish

      """
    expect run_command("- --out maps", input: input) == CommandResult { stdout }
  })
}

test "a second header with its columns in other places is refused" with scenarios {
  with_tool(() => {
    expect run_command("-", input: "{header}A,x,a; b\nword,language,meanings\ny,B,b; c\nz,B,b; c\n")
      == refusal(1, "line 3: this header's columns aren't where the first row has them")
  })
}

test "a second header that also names a column in a spare place is refused" with scenarios {
  with_tool(() => {
    input = "language,word,meanings,note\nA,x,a; b,\nlanguage,word,meanings,Word\nB,y,b; c,z\n"
    expect run_command("-", input: input)
      == refusal(1, "line 3: this header's columns aren't where the first row has them")
  })
}

// Rows with no word

test "a missing word makes no link" with scenarios {
  with_tool(() => {
    rows = """
      A,?,tree
      A,?,moon
      A,træ,tree; wood
      B,Holz,wood; firewood
      B,—,tree; firewood
      C,--,tree; wood
      C, ?? ,
      """
    stdout = """
      2 languages, 2 words, 3 meanings, 2 links

      support  meaning   meaning
            1  firewood  wood     only B
            1  tree      wood     only A

      """
    expect run_command("-", input: header + rows)
      == CommandResult { stdout, stderr: skip_warning("5 rows") }
  })
}

test "a zero, or a word with a dash or a question mark in it, is still a word" with scenarios {
  with_tool(() => {
    stdout = """
      4 languages, 4 words, 3 meanings, 2 links

      support  meaning  meaning
            2  a        b
            2  b        c

      """
    expect run_command("-", input: "{header}A,Ø,a; b\nB,0,a; b\nC,-to,b; c\nD,?a,b; c\nD,–,a; c\n")
      == CommandResult { stdout, stderr: skip_warning("1 row") }
  })
}

test "a list whose words are all missing is refused" with scenarios {
  with_tool(() => {
    expect run_command("-", input: "{header}A,?,tree; moon\nB,-,tree\n")
      == refusal(1, "there are no words")
  })
}

test "a row with no word doesn't decide how a name is spelled" with scenarios {
  with_tool(() => {
    stdout = """
      1 language, 1 word, 2 meanings, 1 link

      support  meaning  meaning
            1  tree     wood     only b

      """
    expect run_command("-", input: "{header}A,?,TREE; Moon\na,-,tree\nb,x,tree; wood\nB,?,wood\n")
      == CommandResult { stdout, stderr: skip_warning("3 rows") }
  })
}

test "rows with no word are counted, and change no table or picture" (seed: u64) with scenarios {
  var rng = random.new(seed)
  list = samples.random_list(seed)
  var lines = list.lines().map(line => "{line}")
  count = rng.between(1, 6)
  for _ in 0..count {
    lines.insert(rng.between(1, lines.size), row_with_no_word(edit rng))
  }

  with_tool(() => {
    plain = run_command("- --sheet a.svg", input: list)
    expect plain.exit_code == 0 and plain.stderr == ""
    expect run_command("- --sheet b.svg", input: lines.join("\n"))
      == CommandResult { stdout: plain.stdout, stderr: skip_warning(count.with_noun("row")) }
    expect read_file("a.svg") is some(file) and read_file("b.svg") == file
  })
}

// Quotes

test "stray quotes that would swallow a row are refused, and nothing is saved" with scenarios {
  with_tool(() => {
    write_file("words.tsv", "language\tword\tmeanings\nC\tz\ta;c\nA\t\"x\ta;b\nB\ty\"\tb;c\n")
    expect run_command("words.tsv --out maps --sheet all.svg") == stray_quote(3, "word")
    expect read_file("maps/network.svg") is none and read_file("all.svg") is none
    expect run_command("-", input: "{header}A,x,\"a;b\nB,y,b;c\"\n") == stray_quote(2, "meanings")
  })
}

test "a line may break beside a semicolon, at a cell's end or in another column" with scenarios {
  with_tool(() => {
    input = "language,word,meanings,note\nA,\"\"\"x\",\"a;\nb\",\"two\nlines\"\nB,\"y\n\",a;b,\n"
    stdout = """
      2 languages, 2 words, 2 meanings, 1 link

      support  meaning  meaning
            2  a        b

      """
    expect run_command("-", input: input) == CommandResult { stdout }
  })
}

test "a quote that closes on a later row is refused at its own row" (seed: u64) with scenarios {
  var rng = random.new(seed), columns: List<Text> = ["language", "word", "meanings"]
  rng.shuffle(edit columns)
  var rows = List.filled_by(rng.between(2, 6), at => {
    columns.map(column => if column == "word" and rng.chance(0.3) { "?" } else { "{column} {at}" })
  })

  (first, opened) = (rng.below(rows.size - 1), rng.below(3))
  (last, closed) = (rng.between(first + 1, rows.size - 1), rng.below(3))
  rows[first][opened].insert(0, "\"")
  rows[last][closed].push('"')

  between = [",", "\t", ";", "|"][rng.below(4)]
  input = ([columns] + rows).map(cells => cells.join(between)).join(["\n", "\r\n"][rng.below(2)])
  with_tool(() => {
    expect run_command("-", input: input) == stray_quote(first + 2, columns[opened])
  })
}
