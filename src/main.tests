// These tests run the real main on a simulated machine.
import server/scenarios { CommandResult, becomes_true, run_command, start_command, write_file }
import ./helpers

fn with_tool(scene: fn()) {
  files: List<(Str, [u8])> = [
    ("net/stages.csv", helpers.stages_csv.bytes),
    ("net/routes.csv", helpers.routes_csv.bytes),
    ("net/nicknames.csv", helpers.nicknames_csv.bytes),
  ]

  scenarios.run(main, autostart: false, files: files, scene)
}

const to_ngara =
  "Odeon (CBD) to Ngara, direct\n  Take the 45 towards Gĩthũrai: Odeon (CBD) to Ngara, 1 stop\n"

test "a request is an argument or a line of input" with scenarios {
  with_tool(() => {
    expect run_command("net 'odeon to ngara'") == CommandResult { stdout: to_ngara }
    expect run_command("net", input: "odeon ngara\r\n \nngara from odeon")
      == CommandResult { stdout: to_ngara + to_ngara }
    expect run_command("net") == CommandResult {}
  })
}

test "a question is printed before the command waits for its answer" with scenarios {
  with_tool(() => {
    process = start_command("net")
    process.type_text("tao to ngara\n")
    expect becomes_true(1s, () => process.stdout().contains("  1. Odeon (CBD), by 45\n"))

    process.type_text("1\n")
    process.close_input()
    expect process.wait_for_exit(1s) == 0 and process.stdout().ends_with(to_ngara)
  })
}

test "lines of input are cleaned, and blank ones leave the question open" with scenarios {
  with_tool(() => {
    write_file(
      "net/stages.csv",
      """
        id,name,neighborhood
        upper,Shell,Ruaka
        lower,Shell,Ruaka
        g,Gĩthũrai,Githurai
        n,Ng'ando,
        """,
    )
    write_file("net/routes.csv", "route,stages\n45,upper lower g n\n")
    write_file("net/nicknames.csv", "nickname,stage\n")

    input = "ＳＨＥＬＬ hadi githurai\n\n  \n2\nngando kutoka GITHURAI\n"
    expect run_command("net", input: input) == CommandResult {
      stdout: """
        Which stage did you mean to start from?
          1. Shell (Ruaka) [upper], by 45
          2. Shell (Ruaka) [lower], by 45
        Shell (Ruaka) [lower] to Gĩthũrai, direct
          Take the 45 towards Ng'ando: Shell (Ruaka) [lower] to Gĩthũrai, 1 stop
        Gĩthũrai to Ng'ando, direct
          Take the 45 towards Ng'ando: Gĩthũrai to Ng'ando, 1 stop

        """,
    }
  })
}

test "a refusal sets the exit code, and later requests are still answered" with scenarios {
  with_tool(() => {
    expect run_command("net 'odeon to mombasa' 'odeon to ngara'")
      == CommandResult { exit_code: 1, stdout: "I don't know \"mombasa\".\n{to_ngara}" }
  })
}

test "bytes that aren't UTF-8 are taken as punctuation" with scenarios {
  with_tool(() => {
    expect run_command("net", input: concat(["odeon", [0xff], "ngara"]))
      == CommandResult { stdout: to_ngara }
  })
}

test "control characters in a name don't reach the terminal" with scenarios {
  with_tool(() => {
    write_file("net/routes.csv", "route,stages\n45\u{1b},odeon ngara\n")
    expect run_command("net 'odeon ngara'").stdout.contains("Take the 45\u{fffd} towards")
  })
}

test "a missing or bad file stops the command" with scenarios {
  with_tool(() => {
    expect run_command("other") == CommandResult {
      exit_code: 2,
      stderr: "which-stage: \"other/stages.csv\": no such file or folder\n",
    }

    write_file("net/routes.csv", "route,stages\n45,odeon thika\n")
    expect run_command("net 'odeon ngara'") == CommandResult {
      exit_code: 2,
      stderr: "which-stage: routes.csv: line 2: no stage has the id \"thika\"\n",
    }
  })
}

test "two stages with one id stop the command" with scenarios {
  with_tool(() => {
    write_file("net/stages.csv", "id,name,neighborhood\nk,Kencom,CBD\nk,Karen,Karen\n")
    expect run_command("net 'kencom to karen'") == CommandResult {
      exit_code: 2,
      stderr: "which-stage: stages.csv: line 3: two stages have the id \"k\"\n",
    }
  })
}

test "the sample's walks join its stages in town" with scenarios {
  with_tool(() => {
    write_file("net/walks.csv", helpers.walks_csv)
    expect run_command("net 'kencom to rongai'") == CommandResult {
      stdout: """
        Kencom (CBD) to Ongata Rongai (Rongai), direct, 8 min walk
          Walk from Kencom (CBD) to Railways (CBD), 8 min
          Take the 125 towards Ongata Rongai: Railways (CBD) to Ongata Rongai (Rongai), 5 stops

        """,
    }
  })
}

test "a list of walks that's bad or can't be read stops the command" with scenarios {
  with_tool(() => {
    write_file("net/walks.csv", "from,to,minutes\nkencom,railways,8\nrailways,kencom,8\n")
    reason = `the walk between "railways" and "kencom" is listed twice`
    expect run_command("net 'kencom to rongai'")
      == CommandResult { exit_code: 2, stderr: "which-stage: walks.csv: line 3: {reason}\n" }

    write_file("net/walks.csv", concat(["from,to,minutes\n", [0xff]]))
    result = run_command("net 'kencom to rongai'")
    expect result.exit_code == 2 and result.stdout == "" and result.stderr.contains("walks.csv")
  })
}

test "a command with no folder is refused" with scenarios {
  with_tool(() => {
    result = run_command("")
    expect result.exit_code == 2 and result.stdout == "" and result.stderr.contains("FOLDER")
  })
}

test "choices differ even after their control characters are replaced" with scenarios {
  with_tool(() => {
    write_file("net/stages.csv", "id,name,neighborhood\na,T\u{1}Mall,\nb,T\u{200e}Mall,\ng,GPO,\n")
    write_file("net/routes.csv", "route,stages\n5,a b g\n")
    write_file("net/nicknames.csv", "nickname,stage\nTuskys,a\nTuskys,b\n")
    expect run_command("net 'tuskys gpo'").stdout.lines()[1..]
      == ["  1. T\u{fffd}Mall, by 5 [a to g]", "  2. T\u{fffd}Mall, by 5 [b to g]"]
  })
}
