// Which checkpoints stay, what the report says of them, and which requests are refused.
import io
import server/scenarios { CommandResult, main_host, read_file, run_command, write_file }
import /src/main { on_machine }
import ./helpers/fixtures {
  add_tiny_checkpoint, expected_report, request, with_family, with_one_run,
}
import ./helpers/outcomes { check_is_refused, check_prunes, refusal }

test "plan prints the survivors and each moment's restart, and removes nothing" with scenarios {
  with_family(() => {
    expect run_command("plan {request}") == CommandResult { stdout: expected_report }
    expect read_file("sims/base/t0/p0") is not none
  })
}

test "an unsealed checkpoint stays, and counts toward the budget" with scenarios {
  with_family(() => {
    write_file("sims/base/t6/p0", "6".repeat(1000))
    expect run_command("prune {request}").stdout.contains("Keep 4 (7.9 kB of 10.0 kB)")
    expect read_file("sims/base/t6/p0") is not none
  })
}

const left_alone_report = """
  action  checkpoint  time   size  note
  remove  base/t0        0  138 B
  keep    base/t1        1  142 B  left alone; notes.txt isn't in its manifest
  keep    base/t2        2  138 B  restart point
  remove  base/t3        3  138 B
  keep    base/t4        4  138 B  newest
  keep    base/t4b       4  138 B  newest
  keep    base/t5        ?  460 B  left alone; not sealed

  wanted    restart from  core-hours
  base@2.5  base/t2             8.00

  Keep 5 (1.0 kB of 1.0 kB) and remove 2 (276 B). The longest recomputation is 8.00 core-hours.

  """

test "an unlisted file, a missing seal or a tie for newest keeps a checkpoint" with scenarios {
  with_one_run(() => {
    write_file("sims/base/t1/notes.txt", "mine")
    write_file("sims/base/t5/p", "0123456789".repeat(46))
    add_tiny_checkpoint("base/t4b", 4)
    check_prunes("prune sims --budget 1KiB base@2.5", left_alone_report, ["base/t0", "base/t3"])
  })
}

const spare_room_report = """
  action  checkpoint  time   size  note
  keep    base/t0        0  138 B
  keep    base/t1        1  128 B  damaged: p is missing
  remove  base/t2        2  138 B
  remove  base/t3        3  138 B
  keep    base/t4        4  138 B
  keep    base/t5        5  138 B  restart point
  keep    base/t6        6  138 B  newest

  wanted    restart from  core-hours
  base@5.5  base/t5           300.00

  Keep 5 (680 B of 680 B) and remove 2 (276 B). The longest recomputation is 300.00 core-hours.

  """

test "spare room goes to complete checkpoints, and what's left to a damaged one" with scenarios {
  on_machine(() => {
    write_file("sims/base/costs.txt", "0 0\n1 1\n2 4\n3 20\n4 100\n5 400\n6 1000\n")
    for time in 0..=6 { add_tiny_checkpoint("base/t{time}", time) }
    main_host().run_function(() => io.remove("sims/base/t1/p"))
    check_prunes("prune sims --budget 680 base@5.5", spare_room_report, ["base/t2", "base/t3"])
  })
}

const tie_report = """
  action  checkpoint  time   size  note
  keep    a/t0           0  138 B  restart point
  remove  a/t1           1  138 B
  keep    a/t3           3  138 B  newest
  keep    b/t0           0  138 B  restart point
  keep    b/t1           1  138 B  restart point
  keep    b/t3           3  138 B  newest

  wanted  restart from  core-hours
  b@2     b/t1               99.00
  a@2     a/t0              100.00
  a@0     a/t0                0.00
  b@0     b/t0                0.00

  Keep 5 (690 B of 700 B) and remove 1 (138 B). The longest recomputation is 100.00 core-hours.

  """

test "a tie goes to the entry that's named first, even if the other would gain more"
    with scenarios {
  on_machine(() => {
    for (run, hours) in [("a", 99), ("b", 1)] {
      write_file("sims/{run}/costs.txt", "0 0\n1 {hours}\n2 100\n3 150\n")
      for time in [0, 1, 3] { add_tiny_checkpoint("{run}/t{time}", time) }
    }

    check_prunes("plan sims --budget 700 b@2 a@2 a@0 b@0", tie_report, [])
  })
}

const suite_report = """
  action  checkpoint  time   size  note
  keep    r0/t0          0  138 B  restart point
  remove  r0/t1          1  138 B
  keep    r0/t2          2  138 B  restart point
  keep    r0/t3          3  138 B  newest
  keep    r1/t0          0  138 B  restart point
  keep    r1/t1          1  138 B  restart point
  keep    r1/t2          2  138 B  restart point
  keep    r1/t3          3  138 B  newest
  keep    r2/t0          0  138 B  restart point
  remove  r2/t1          1  138 B
  remove  r2/t2          2  138 B
  keep    r2/t3          3  138 B  newest

  wanted   restart from  core-hours
  r0@0..2  r0/t0              25.00
  r0@2..3  r0/t2              22.00
  r1@0..1  r1/t0              30.00
  r1@1..2  r1/t1              32.00
  r1@2..3  r1/t2              33.00
  r2@0..3  r2/t0              21.00

  Keep 9 (1.2 kB of 1.3 kB) and remove 3 (414 B). The longest recomputation is 33.00 core-hours.

  """

test "separate runs share one budget, and the costliest gets the most" with scenarios {
  on_machine(() => {
    write_file("sims/r0/costs.txt", "0 0\n1 10\n2 25\n3 47\n")
    write_file("sims/r1/costs.txt", "0 0\n1 30\n2 62\n3 95\n")
    write_file("sims/r2/costs.txt", "0 0\n1 5\n2 12\n3 21\n")
    for number in 0..3 {
      for time in 0..=3 { add_tiny_checkpoint("r{number}/t{time}", time) }
    }

    check_prunes("plan sims --quick --budget 1300 r0@0.. r1@0.. r2@0..", suite_report, [])
  })
}

test "a request that can't be met is refused, with the reason" with scenarios {
  with_family(() => {
    expect run_command("plan sims --budget 1k base@4") == refusal(
      "the budget is too small: what must stay, with a restart point for each wanted moment, "
        + "takes 6918 bytes (6.9 kB)"
    )
    expect run_command("plan sims --budget 1T warm@4") == refusal("there's no run named warm")
    expect run_command("plan sims --budget 1T hot@9")
      == refusal("hot/costs.txt doesn't cover time 9")

    write_file("sims/base/t0/p0", "")
    expect run_command("plan sims --budget 1T hot@0.5")
      == refusal("hot@0.5 has no complete checkpoint in its past")
  })
}

test "runs that branch from each other are refused" with scenarios {
  on_machine(() => {
    for (run, costs, parent) in [("a", "0 0\n1 1\n2 4\n", "b"), ("b", "1 1\n2 4\n", "a")] {
      write_file("sims/{run}/costs.txt", costs)
      write_file("sims/{run}/parent.txt", "{parent}/t1\n")
      for time in 1..=2 { add_tiny_checkpoint("{run}/t{time}", time) }
    }

    check_is_refused("prune sims --budget 1G a@2", refusal("the parents of a go round in a circle"))
  })
}

test "a cost that falls is refused, with its line" with scenarios {
  on_machine(() => {
    write_file("sims/base/costs.txt", "0 0\n1 10\n2 4\n")
    for time in 0..=2 { add_tiny_checkpoint("base/t{time}", time) }
    check_is_refused(
      "prune sims --budget 300 base@1",
      refusal("base/costs.txt, line 3: core-hours are a running total, so they can't fall"),
    )
  })
}
