// Runs the real main on a simulated machine. The tests in command/ go on from here, by subject.
import server/scenarios { CommandResult, read_file, run_command, write_file }
import ./command/helpers { header, refusal, tree_links, trees, with_tool }

test "the list comes from a file or from standard input" with scenarios {
  with_tool(() => {
    expect run_command("trees.csv") == CommandResult { stdout: tree_links }
    expect run_command("-", input: trees) == run_command("trees.csv")
  })
}

test "a list that can't be used is refused with the reason" with scenarios {
  with_tool(() => {
    expect run_command("x") == refusal(2, "\"x\": no such file or folder")
    expect run_command("-", input: "a,b\n")
      == refusal(1, "the first row must name a column \"language\"")
    expect run_command("-", input: "language,word,meanings\na,,c\n")
      == refusal(1, "line 2: nothing is given under \"word\"")
    expect run_command("-", input: "language,word,meanings\na,b,c,d\n")
      == refusal(1, "a row has a different number of cells than the header, on line 2")
    write_file("latin1.csv", [u8(0xe6), '\n'])
    expect run_command("latin1.csv") == refusal(1, "the list of words isn't in UTF-8")
  })
}

test "the order of the rows changes nothing that's printed or drawn" with scenarios {
  with_tool(() => {
    rows = trees.lines()
    write_file("reversed.csv", "{rows[0]}\n{rows[1..].reversed().join("\n")}")
    expect run_command("reversed.csv --sheet a.svg") == run_command("trees.csv --sheet b.svg")
    expect read_file("a.svg") is some(file) and read_file("b.svg") == file
  })
}
