// What --out and --sheet save.
import server/scenarios { CommandResult, read_file, run_command, write_file }
import ./helpers { header, refusal, tree_links, with_tool }

test "the pictures are saved in a folder, which is made if it's missing" with scenarios {
  with_tool(() => {
    expect run_command("trees.csv {each("-o", "--out")} maps")
      == CommandResult { stdout: tree_links }
    expect read_file("maps/network.svg") is some(file) and file.starts_with("<svg ")
    expect read_file("maps/danish.svg") is some(danish) and danish.contains("<title>træ</title>")
    expect read_file("maps/warlpiri.svg") is some(last) and not last.contains("træ")
  })
}

test "the panel of a language that was dropped stays as it was" with scenarios {
  with_tool(() => {
    expect run_command("trees.csv --out maps").exit_code == 0
    before = read_file("maps/danish.svg") else panic("the panel wasn't saved")
    expect run_command("- --out maps", input: "{header}A,x,a;b").exit_code == 0
    expect read_file("maps/danish.svg") == before
  })
}

test "a folder that can't be made is reported" with scenarios {
  with_tool(() => {
    write_file("taken", "")
    expect run_command("trees.csv --out taken") == refusal(3, "\"taken\": it isn't a folder")
  })
}

test "a sheet has the network and every language" with scenarios {
  with_tool(() => {
    expect run_command("trees.csv --sheet all.svg") == CommandResult { stdout: tree_links }
    expect read_file("all.svg") is some(file) and file.count("translate(") == 9
  })
}

test "each panel of a sheet is the one that's saved for its language" with scenarios {
  with_tool(() => {
    expect run_command("trees.csv --out maps --sheet all.svg").exit_code == 0
    whole = read_file("all.svg") else panic("the sheet wasn't saved")
    shown = whole.split_text("<g transform=").map(part => "{part}")[1..]
    names = "network danish english french german hungarian russian spanish warlpiri".words().list()
    expect shown.size == names.size
    for at, name in names {
      file = read_file("maps/{name}.svg") else panic("a panel wasn't saved")

      // The first lines have the file's size, title and background, and the last one closes it.
      lines = file.lines()
      expect shown[at].contains(lines[3..lines.size - 1].join("\n"))
    }
  })
}

test "a Hebrew suffix or prefix is drawn right to left, with its hyphen" with scenarios {
  with_tool(() => {
    input = "{header}Hebrew,-ים,plural\nHebrew,ה-,definite\nInuktitut,ᖃᐅᔨᒪᔭᑐᖃᖏᑦ,knowledge\n"
    expect run_command("- --out maps --sheet all.svg", input: input)
      == CommandResult { stdout: "2 languages, 3 words, 3 meanings, 0 links\n" }
    file = read_file(each("maps/hebrew.svg", "all.svg")) else panic("a picture wasn't saved")
    for form in ["-ים", "ה-"] {
      // It's on its outline, and in the list below.
      expect file.contains("\"white\">\u{202b}{form}\u{202c}</text>")
      expect file.contains("\"bold\">\u{202b}{form}\u{202c}</text>")
    }
  })
}

test "the table has no direction marks" with scenarios {
  with_tool(() => {
    stdout = """
      1 language, 1 word, 2 meanings, 1 link

      support  meaning  meaning
            1  -א       b        only ע!

      """
    expect run_command("- --sheet all.svg", input: "{header}ע!,x,-א;b") == CommandResult { stdout }
  })
}
