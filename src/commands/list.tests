// The standing list, wanted.txt, and its entries that wait.
import file_details
import io
import server/scenarios { CommandResult, main_host, run_command, start_command, write_file }
import /src/main { on_machine }
import ./helpers/fixtures { grow_base, stretch_report, with_list }
import ./helpers/machine { files, files_in }
import ./helpers/meddling { Meddling }
import ./helpers/outcomes { check_is_refused, check_prunes, refusal, wanted_rows }
import ./helpers/timing { result_of, run_and, stall }

test "a list alone does what the command line would, and takes none of the budget" with scenarios {
  with_list("base@0.5..6\n#{"x".repeat(1000)}", () => {
    grow_base(5, 6)
    check_prunes("plan sims --budget 600", stretch_report, [])
    check_prunes("prune sims --budget 600", stretch_report, ["base/t1", "base/t2", "base/t4"])
  })
}

test "the list's entries come last, and repeats and overlaps get their own rows" with scenarios {
  with_list("base@1..3\nbase@2..\nbase@1..3", () => {
    expect wanted_rows(run_command("plan sims --budget 414 base@2..").stdout) == [
      "base@2..3 base/t1 50.00",
      "base@3..4 base/t3 40.00",
      "base@1..3 base/t1 50.00",
      "base@2..3 base/t1 50.00",
      "base@3..4 base/t3 40.00",
      "base@1..3 base/t1 50.00",
    ]
  })
}

const nothing_wanted = CommandResult {
  exit_code: 2,
  stderr: "winnow: nothing is wanted, on the command line or in FAMILY/wanted.txt\n",
}

test "with nothing in either place, the command line is wrong" with scenarios {
  on_machine(() => {
    grow_base(0, 4)
    match each(0..3) {
      0 => write_file("sims/wanted.txt", each("", "# base@1\n\n"))
      1 => write_file("sims/parent.txt", "misplaced")
      else => {}
    }

    check_is_refused("{each("plan", "prune")} sims --budget 300", nothing_wanted)
  })
}

test "a missing family is named, even with no entry on the command line" with scenarios {
  on_machine(() => {
    expect run_command("{each("plan", "prune")} unmounted --budget 1T{each("", " base@1")}")
      == CommandResult { exit_code: 3, stderr: "winnow: unmounted: no such file or folder\n" }
  })
}

const bad_third_line = "wanted.txt, line 3: an entry must be RUN@TIME, RUN@FROM.. or RUN@FROM..TO "
  + "with FROM no later than TO"

test "a bad line or an unknown run is refused before the pieces are read" with scenarios {
  (list, message): (Text, Text) = each(
    ("# later\n\nbase@3..1\nbase@2\n", bad_third_line),
    ("base@2\nwarm@99", "wanted.txt, line 2: there's no run named warm"),
  )

  with_list(list, () => {
    before = files()
    stall("sims/base/t0/p")
    process = start_command("{each("plan", "prune")} sims --budget 300 base@3.5")
    expect result_of(process, 1s) == refusal(message)
    expect files() == before
  })
}

test "a list that can't be read stops the command, and one that's a link is refused"
    with scenarios {
  with_list("base@1", () => {
    exit_code = main_host().run_function(() => {
      match each(0..5) {
        0 => file_details.chmod("sims/wanted.txt", 0o200)
        1 => io.save("sims/wanted.txt", [u8(0xff)])
        2 => Meddling.replace_with_folder("wanted.txt").apply()
        way => {
          Meddling.archive("wanted.txt").apply()
          if way == 3 { io.remove("archived") }
          return 1
        }
      }

      3
    })

    before = files()
    result = run_command("prune sims --budget 300{each("", " base@3.5")}")
    expect result.exit_code == exit_code and result.stderr.contains("wanted.txt")
    expect result.stdout == "" and files() == before
  })
}

fn run_and_relist(command: Str, list: Str) -> CommandResult {
  run_and(command, :reading, () => write_file("sims/wanted.txt", list))
}

test "the list counts as it is at the last look" with scenarios {
  with_list("base@3.5", () => {
    result = run_and_relist("{each("plan", "prune")} sims --budget 300", "base@1..2")
    expect wanted_rows(result.stdout) == ["base@1..2 base/t1 20.00"]
    expect files_in(files(), "base/t1").size == 2
  })
}

test "a list that's spoiled or emptied while the pieces are read removes nothing" with scenarios {
  with_list("base@3.5", () => {
    (list, expected) = each(("\n\nbase@", refusal(bad_third_line)), ("", nothing_wanted))
    expect run_and_relist("prune sims --budget 300", list) == expected
    for time in 0..=4 { expect files_in(files(), "base/t{time}").size == 2 }
  })
}

const waiting_report = """
  action  checkpoint  time   size  note
  remove  base/t0        0  138 B
  keep    base/t1        1  138 B  restart point
  remove  base/t2        2  138 B
  keep    base/t3        3  138 B  branch point; restart point
  keep    base/t4        4  138 B  newest

  wanted       restart from  core-hours
  base@3.5     base/t3            20.00
  base@1.5..3  base/t1            50.00
  base@3..4    base/t3            40.00
  base@4..5.5  not reached            -
  base@6       not reached            -
  base@5..     not reached            -
  new@2.5..3   base/t1            50.00
  new@3..4     not reached            -

  Keep 3 (414 B of 450 B) and remove 2 (276 B). The longest recomputation is 50.00 core-hours.

  """

const caught_up_report = """
  action  checkpoint  time   size  note
  keep    base/t1        1  138 B  restart point
  keep    base/t3        3  138 B  branch point; restart point
  remove  base/t4        4  138 B
  keep    base/t5        5  138 B  restart point
  keep    base/t6        6  138 B  newest; restart point

  wanted       restart from  core-hours
  base@1.5..3  base/t1            50.00
  base@3..5    base/t3            90.00
  base@5..5.5  base/t5            30.00
  base@6       base/t6             0.00
  base@5..6    base/t5            60.00
  new@2.5..3   base/t1            50.00
  new@3..4     not reached            -

  Keep 4 (552 B of 600 B) and remove 1 (138 B). The longest recomputation is 90.00 core-hours.

  """

test "what a run hasn't reached waits, and is served once it has" with scenarios {
  with_list(
    "# the merger\nbase@1.5..5.5\n\n  base@6  # the starburst\nbase@5..\nnew@2.5..4\n",
    () => {
      write_file("sims/new/parent.txt", "base/t3\n")
      check_prunes("prune sims --budget 450 base@3.5", waiting_report, ["base/t0", "base/t2"])
      grow_base(5, 6)
      check_prunes("prune sims --budget 600", caught_up_report, ["base/t4"])
    },
  )
}

const all_waiting_report = """
  action  checkpoint  time   size  note
  remove  base/t0        0  138 B
  remove  base/t1        1  138 B
  keep    base/t2        2  138 B  newest

  wanted       restart from  core-hours
  base@2.5..4  not reached            -
  base@9       not reached            -

  Keep 1 (138 B of 150 B) and remove 2 (276 B). The longest recomputation is 0.00 core-hours.

  """

test "if everything waits, the prune goes on" with scenarios {
  on_machine(() => {
    grow_base(0, 2)
    write_file("sims/wanted.txt", "base@2.5..4\nbase@9")
    check_prunes("prune sims --budget 150", all_waiting_report, ["base/t0", "base/t1"])
  })
}

test "an entry at the very end of what's reached is served there" with scenarios {
  (entry, rows): (Str, List<Text>) = each(
    ("base@4..5", ["base@4..4 base/t4 0.00", "base@4..5 not reached -"]),
    ("base@4..", ["base@4..4 base/t4 0.00"]),
    ("base@3..4", ["base@3..4 base/t3 40.00"]),
    ("new@3", ["new@3 base/t3 0.00"]),
    ("new@3.5", ["new@3.5 not reached -"]),
    ("empty@0..", ["empty@0.. not reached -"]),
  )

  with_list(entry, () => {
    write_file("sims/new/parent.txt", "base/t3\n")
    write_file("sims/new/costs.txt", each("", "0 0\n2 30\n", "3 0\n"))
    write_file("sims/empty/log", "")
    expect wanted_rows(run_command("plan sims --budget 300").stdout) == rows
  })
}

test "only what isn't reached waits, and only in the list" with scenarios {
  (list, named, message) = each(
    ("base@5", " base@5", "base/costs.txt doesn't cover time 5"),
    ("base@-1..9", "", "base/costs.txt doesn't cover time -1"),
    ("late@2..9", "", "late/costs.txt doesn't cover time 3"),
    ("bare@0..9", "", "bare@0 has no complete checkpoint in its past"),
  )

  with_list(list, () => {
    write_file("sims/late/parent.txt", "base/t3\n")
    write_file("sims/late/costs.txt", "4 0\n5 10\n")
    write_file("sims/bare/costs.txt", "0 0\n1 10\n")
    check_is_refused("prune sims --budget 600{named}", refusal(message))
  })
}
