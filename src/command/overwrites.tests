// Rule 8: what a picture may replace, and what it may not.
import server/scenarios { CommandResult, read_file, run_command, write_file }
import ./helpers { header, refusal, trees, with_tool }

const first_list = "{header}Danish,træ,tree; wood\nGerman,Holz,wood; firewood\n"

test "a sheet never replaces the list of words" with scenarios {
  with_tool(() => {
    expect run_command("trees.csv --sheet ./trees.csv")
      == refusal(2, "--sheet would replace the list of words")
    expect read_file("trees.csv") == trees
  })
}

test "a sheet never replaces the list of words that came from standard input" with scenarios {
  with_tool(() => {
    expect run_command("- --sheet trees.csv", input: trees)
      == refusal(2, "--sheet would replace the list of words")
    expect read_file("trees.csv") == trees
  })
}

test "a sheet never replaces another list, or one that was only partly read" with scenarios {
  with_tool(() => {
    write_file("a.csv", first_list)
    write_file("b.csv", "{header}A,x,moon; month\n")
    command = each("--sheet a.csv b.csv", "- --sheet a.csv", "b.csv --out maps --sheet a.csv")
    expect run_command(command, input: "{header}Danish,træ,tree; wood\n")
      == refusal(2, "--sheet would replace a file that isn't empty and doesn't begin with <svg")
    expect read_file("a.csv") == first_list and read_file("maps/network.svg") is none
  })
}

test "a sheet replaces an empty file, or an SVG" with scenarios {
  with_tool(() => {
    write_file("a.csv", first_list)
    write_file("old.svg", each("", "<svg xmlns=\"http://www.w3.org/2000/svg\"></svg>\n"))
    stdout = """
      2 languages, 2 words, 3 meanings, 2 links

      support  meaning   meaning
            1  firewood  wood     only German
            1  tree      wood     only Danish

      """
    expect run_command("a.csv --sheet old.svg") == CommandResult { stdout }
    expect read_file("old.svg") is some(file) and file.contains("<title>Holz</title>")
  })
}

test "a panel never replaces the list of words" with scenarios {
  with_tool(() => {
    write_file("german.svg", trees)
    expect run_command("german.svg --out .") == refusal(2, "--out would replace the list of words")
    expect read_file("german.svg") == trees
  })
}

test "a sheet never replaces a panel of the same run" with scenarios {
  with_tool(() => {
    expect run_command("trees.csv --out . --sheet network.svg")
      == refusal(2, "--sheet would replace network.svg, which --out saves")
    expect read_file("network.svg") is none

    write_file("danish.svg", "not a picture")
    expect run_command("trees.csv --out . --sheet danish.svg")
      == refusal(2, "--sheet would replace danish.svg, which --out saves")
  })
}

test "a sheet in a panel's place is refused for that, whatever the file holds" with scenarios {
  with_tool(() => {
    write_file("danish.svg", "not a picture\n")
    expect run_command("- --out . --sheet danish.svg", input: "{header}Danish,træ,tree; wood\n")
      == refusal(2, "--sheet would replace danish.svg, which --out saves")
    expect read_file("danish.svg") == "not a picture\n" and read_file("network.svg") is none
  })
}

test "of several reasons to refuse, the sheet on the list comes first, and then each panel's"
    with scenarios {
  with_tool(() => {
    (list_name, sheet_name, reason) = each(
      ("german.svg", "german.svg", "--sheet would replace the list of words"),
      ("danish.svg", "german.svg", "--out would replace the list of words"),
      ("german.svg", "danish.svg", "--sheet would replace danish.svg, which --out saves"),
      ("german.svg", "trees.csv", "--out would replace the list of words"),
    )
    write_file("./{list_name}", first_list)
    expect run_command("{list_name} --out . --sheet {sheet_name}") == refusal(2, reason)
  })
}
