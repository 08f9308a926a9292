// What --min-need sets aside, and how the tables show it.
import server/scenarios { CommandResult, read_file, run_command }
import ./helpers { header, indefinites, skip_warning, with_tool }

test "a link that one language needs is set aside, and its word is split" with scenarios {
  with_tool(() => {
    stdout = """
      8 languages, 37 words, 7 meanings, 5 links
      1 link set aside, 1 word split

      support  need  meaning       meaning
            5     5  large forest  small forest
            5     5  tree          wood
            4     4  firewood      wood
            3     3  small forest  wood
            2     2  stick         tree

      Set aside:
      support  meaning  meaning
            1  fire     firewood  only Warlpiri

      Split words:
      language  word   patches
      Warlpiri  warlu  fire | firewood

      """
    expect run_command("trees.csv --min-need 2 --out maps") == CommandResult { stdout }
  })
}

test "a link may have wide support, and still be needed by only one language" with scenarios {
  with_tool(() => {
    stdout = """
      8 languages, 33 words, 9 meanings, 9 links
      0 links set aside, 0 words split

      support  need  meaning            meaning
            8     6  conditional        question
            8     8  irrealis           question
            8     8  irrealis           specific unknown
            7     7  comparative        indirect negation
            7     2  conditional        indirect negation
            7     1  indirect negation  question           needed only by Italian
            6     6  comparative        free choice
            5     5  direct negation    indirect negation
            5     5  specific known     specific unknown

      """
    expect run_command("- --min-need 1", input: indefinites) == CommandResult { stdout }
  })
}

test "setting a link aside raises the need of another" with scenarios {
  with_tool(() => {
    stdout = """
      8 languages, 33 words, 9 meanings, 8 links
      1 link set aside, 1 word split

      support  need  meaning          meaning
            8     8  conditional      question
            8     8  irrealis         question
            8     8  irrealis         specific unknown
            7     7  comparative      indirect negation
            7     7  conditional      indirect negation
            6     6  comparative      free choice
            5     5  direct negation  indirect negation
            5     5  specific known   specific unknown

      Set aside:
      support  meaning            meaning
            7  indirect negation  question

      Split words:
      language  word     patches
      Italian   nessuno  direct negation; indirect negation | question

      """
    expect run_command("- --min-need 3 --sheet all.svg", input: indefinites)
      == CommandResult { stdout }
  })
}

test "a tie goes to the last link in the table, and needs are counted afresh" with scenarios {
  with_tool(() => {
    input = "{header}A,p,a; c\nA,q,a; b; c\nB,r,a; b\nC,s,b; c\nD,t,a; c\nD,u,a; b; c\n"
    stdout = """
      4 languages, 6 words, 3 meanings, 1 link
      2 links set aside, 5 words split

      support  need  meaning  meaning
            3     3  a        b

      Set aside:
      support  meaning  meaning
            3  b        c
            2  a        c

      Split words:
      language  word  patches
      A         p     a | c
      A         q     a; b | c
      C         s     b | c
      D         t     a | c
      D         u     a; b | c

      """
    expect run_command("- --min-need 3", input: input) == CommandResult { stdout }
  })
}

test "links that proved unnecessary aren't among those set aside" with scenarios {
  with_tool(() => {
    input = "{header}A,w,a; b; c; d\nA,x,a; b; d; e\nB,y,a; b; c; e\nA,z,c; d; e\nC,?,a; d\n"
    stdout = """
      2 languages, 4 words, 5 meanings, 3 links (after removing 1 that proved unnecessary)
      2 links set aside, 3 words split

      support  need  meaning  meaning
            2     2  a        b
            2     2  a        e
            2     2  c        e

      Set aside:
      support  meaning  meaning
            1  a        d        only A
            1  c        d        only A

      Split words:
      language  word  patches
      A         w     a; b | c | d
      A         x     a; b; e | d
      A         z     c; e | d

      """
    expect run_command("- --min-need 2", input: input)
      == CommandResult { stdout, stderr: skip_warning("1 row") }
  })
}

test "split words are in alphabetical order, and a map may keep no link" with scenarios {
  with_tool(() => {
    input = "{header}Zulu,b,sun; moon\nZulu,C,sun; moon; star\nZulu,B,moon; sun\nainu,x,rain; water\nainu,y,sun\n"
    stdout = """
      2 languages, 5 words, 5 meanings, 0 links
      3 links set aside, 4 words split

      Set aside:
      support  meaning  meaning
            1  moon     star     only Zulu
            1  moon     sun      only Zulu
            1  rain     water    only ainu

      Split words:
      language  word  patches
      ainu      x     rain | water
      Zulu      B     moon | sun
      Zulu      b     moon | sun
      Zulu      C     moon | star | sun

      """
    expect run_command("- --min-need 2 --out maps", input: input) == CommandResult { stdout }
  })
}

test "empty tables are left out" with scenarios {
  with_tool(() => {
    stdout = """
      2 languages, 2 words, 2 meanings, 0 links
      0 links set aside, 0 words split

      """
    expect run_command("- --min-need 5", input: "{header}A,x,tree\nB,y,wood\n")
      == CommandResult { stdout }
  })
}

test "the least need has to be a whole number of 1 or more" with scenarios {
  with_tool(() => {
    wrong = each("0", "-1", "1.5", "2.0", "1e3", "0x2", "1_0", "2,", "two", "")
    outcome = run_command("trees.csv --out maps --min-need={wrong}")
    expect outcome.exit_code == 2 and outcome.stdout == "" and outcome.stderr.contains("--min-need")
    expect read_file("maps/network.svg") is none
  })
}

test "the least need may be more than 64 bits hold" with scenarios {
  with_tool(() => {
    outcome = run_command("trees.csv --min-need {"9".repeat(30)}")
    expect outcome.exit_code == 0 and outcome == run_command("trees.csv --min-need 9")
  })
}
