// Rule 10: when the command warns, in what words, and in what order.
import random
import server/scenarios { CommandResult, read_file, run_command, write_file }
import ./helpers {
  header, merge_warning, refusal, removal_warning, retyped, skip_warning, sky, with_tool,
}

test "meanings that are merged are named in a warning" with scenarios {
  with_tool(() => {
    stdout = """
      2 languages, 2 words, 3 meanings, 2 links

      support  meaning  meaning
            1  Gewicht  Masse    only A
            1  Masse    Menge    only B

      """
    expect run_command("-", input: "{header}A,x,Maße; Gewicht\nB,y,Masse; Menge\n")
      == CommandResult { stdout, stderr: merge_warning(["Masse", "Maße"]) }
  })
}

test "a warning has every spelling in full, on one line" with scenarios {
  with_tool(() => {
    ending = "ü".repeat(2_000)
    expect run_command("-", input: "{header}A,x,a{ending};A{ending}").stderr
      == merge_warning(["A{ending}", "a{ending}"])
    expect run_command("-", input: "{header}A,x,\"a\u{2028}b\u{1b};\nA b\u{1b}\"").stderr
      == merge_warning([`A b\x1b`, `a b\x1b`])
  })
}

test "each meaning's spellings get one warning, if there are several" (seed: u64) with scenarios {
  // Both the meanings and their spellings are in the order of the warnings.
  meanings: List<List<Text>> = [
    ["FORÊT", "Forêt", "forêt"],
    ["March", "march"],
    ["MASSE", "Masse", "Maße"],
    ["Small forest", "small forest"],
    ["ΟΔΌΣ", "οδός", "οδόσ"],
  ]
  var rng = random.new(seed), rows: List<Text> = ["A,x,tree", "a,X,tree", "A,?,Tree;mARCH"]
  var expected = skip_warning("1 row")
  for spellings in meanings {
    used = spellings.filter(_ => rng.chance(0.5))
    if used.size > 1 { expected.add(merge_warning(used)) }
    for name in used {
      for _ in 0..rng.between(1, 3) {
        rows.push("B,w{rng.below(3)},tree;{retyped(name, edit rng)}")
      }
    }
  }

  rng.shuffle(edit rows)
  with_tool(() => {
    outcome = run_command("-", input: header + rows.join("\n"))
    expect outcome.exit_code == 0 and outcome.stderr == expected
  })
}

test "removed links are warned of in order, after the list's own warnings" with scenarios {
  with_tool(() => {
    links = "--link 'sun; moon' --link 'month; sun' --link 'moon; month' --link 'moon; day'"
    stdout = """
      2 languages, 2 words, 4 meanings, 3 links (after removing 2 that proved unnecessary)

      support  meaning  meaning
            1  day      Sun      only B
            1  month    moon     only A
            1  month    Sun      only A

      """
    stderr = skip_warning("1 row")
      + merge_warning(["Sun", "sun"])
      + removal_warning("day; moon")
      + removal_warning("moon; Sun")
    expect run_command("- {links}", input: "{sky}B,y,Sun\nB,?,day")
      == CommandResult { stdout, stderr }
  })
}

test "a run that fails gives no warning" with scenarios {
  with_tool(() => {
    write_file("taken", "")
    write_file("maps/a.svg/kept", "")
    (options, expected) = each(
      ("--out taken", refusal(3, "\"taken\": it isn't a folder")),
      ("--out maps", refusal(3, "\"maps/a.svg\": it's a folder")),
      ("--out . --sheet a.svg", refusal(2, "--sheet would replace a.svg, which --out saves")),
    )
    expect run_command("- {options}", input: "{header}A,?,a\nA,x,March;march") == expected
  })
}

test "a run that fails doesn't warn of a removed link" with scenarios {
  with_tool(() => {
    write_file("maps/danish.svg/kept", "")
    expect run_command("trees.csv --link 'fire; tree' --out maps")
      == refusal(3, "\"maps/danish.svg\": it's a folder")
  })
}

test "a run that can't make its folder gives no warning, and leaves the file that's there"
    with scenarios {
  with_tool(() => {
    write_file("taken", "a file\n")
    expect run_command("- --out taken", input: "{header}A,?,a\nA,x,March; march\n")
      == refusal(3, "\"taken\": it isn't a folder")
    expect read_file("taken") == "a file\n"
  })
}
