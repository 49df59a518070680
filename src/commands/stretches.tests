// Entries that want every moment between two times.
import server/scenarios { run_command, write_file }
import /src/main { on_machine }
import ./helpers/fixtures { add_tiny_checkpoint, grow_base, stretch_report }
import ./helpers/machine { files }
import ./helpers/outcomes { check_is_refused, check_prunes, refusal }

test "a stretch is cut into parts, of which the longest is as short as it can be" with scenarios {
  on_machine(() => {
    grow_base(0, 6)
    check_prunes("prune sims --budget 600 base@0.5..6", stretch_report, [
      "base/t1", "base/t2", "base/t4",
    ])
  })
}

const branch_stretch_report = """
  action  checkpoint  time   size  note
  remove  base/t0        0  138 B
  keep    base/t1        1  138 B  restart point
  keep    base/t2        2  138 B  branch point; damaged: p has the wrong checksum
  keep    base/t3        3  138 B  branch point
  keep    base/t4        4  138 B  newest
  keep    cold/t4        4  138 B  newest
  keep    hot/t3         3  138 B  restart point
  keep    hot/t4         4  138 B  restart point
  keep    hot/t5         5  138 B  newest

  wanted      restart from  core-hours
  hot@1.5..3  base/t1            65.00
  hot@3..4    hot/t3             75.00
  hot@4..5    hot/t4            110.00
  hot@3..3    hot/t3              0.00

  Keep 8 (1.1 kB of 1.2 kB) and remove 1 (138 B). The longest recomputation is 110.00 core-hours.

  """

test "a stretch that begins in the parent is only cut by its own past" with scenarios {
  on_machine(() => {
    grow_base(0, 4)
    write_file("sims/base/t2/p", "0123456780")
    write_file("sims/cold/costs.txt", "3 0\n4 5\n")
    write_file("sims/cold/parent.txt", "base/t3\n")
    add_tiny_checkpoint("cold/t4", 4)
    write_file("sims/hot/costs.txt", "2 0\n3 45\n4 120\n5 230\n")
    write_file("sims/hot/parent.txt", "base/t2\n")
    for time in 3..=5 { add_tiny_checkpoint("hot/t{time}", time) }
    check_prunes("plan sims --budget 1200 hot@1.5.. hot@3..3", branch_stretch_report, [])
  })
}

const shared_past_report = """
  action  checkpoint  time   size  note
  keep    b0/t5          5  138 B  restart point
  keep    b0/t6          6  138 B  newest
  remove  b1/t5          5  138 B
  keep    b1/t6          6  138 B  newest
  keep    base/t0        0  138 B  restart point
  remove  base/t1        1  138 B
  remove  base/t2        2  138 B
  keep    base/t3        3  138 B  restart point
  keep    base/t4        4  138 B  branch point; restart point
  keep    base/t5        5  138 B  newest

  wanted   restart from  core-hours
  b0@0..3  base/t0            41.00
  b0@3..4  base/t3            29.00
  b0@4..5  base/t4            33.00
  b0@5..6  b0/t5              42.00
  b1@0..3  base/t0            41.00
  b1@3..4  base/t3            29.00
  b1@4..6  base/t4            44.00

  Keep 7 (966 B of 1.0 kB) and remove 3 (414 B). The longest recomputation is 44.00 core-hours.

  """

test "branches that share a past each get their own rows for it" with scenarios {
  on_machine(() => {
    write_file("sims/base/costs.txt", "0 0\n1 10\n2 23\n3 41\n4 70\n5 100\n")
    for time in 0..=5 { add_tiny_checkpoint("base/t{time}", time) }
    for (run, costs) in [("b0", "4 0\n5 33\n6 75\n"), ("b1", "4 0\n5 20\n6 44\n")] {
      write_file("sims/{run}/costs.txt", costs)
      write_file("sims/{run}/parent.txt", "base/t4\n")
      for time in 5..=6 { add_tiny_checkpoint("{run}/t{time}", time) }
    }

    check_prunes("prune sims --budget 1000 b0@0.. b1@0..", shared_past_report, [
      "b1/t5", "base/t1", "base/t2",
    ])
  })
}

test "a stretch is refused if any of it has no cost or no restart point" with scenarios {
  on_machine(() => {
    grow_base(1, 4)
    (stretch, message) = each(
      ("3..5", "base/costs.txt doesn't cover time 5"),
      ("5..", "base/costs.txt doesn't cover time 5"),
      ("-1..3", "base/costs.txt doesn't cover time -1"),
      ("0.5..3", "base@0.5 has no complete checkpoint in its past"),
      ("0.5..1", "base@0.5 has no complete checkpoint in its past"),
    )

    check_is_refused("prune sims --budget 300 base@{stretch}", refusal(message))
  })
}

test "a bad stretch is a mistake in the command line" with scenarios {
  on_machine(() => {
    grow_base(0, 4)
    before = files()
    result = run_command("prune sims --budget 300 base@{each("0...5", "..3", "3..1")}")
    expect result.exit_code == 2 and result.stdout == "" and files() == before
  })
}
