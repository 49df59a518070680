// The families that the tests begin with.
import random
import server/scenarios { run_command, write_file }
import /src/main { on_machine }
import ./machine { write_protect }

// Each checkpoint takes a little over 2,000 bytes, with its manifest.
pub fn add_checkpoint(path: Str, time: Int) {
  for piece in ["p0", "p1"] { write_file("sims/{path}/{piece}", "{time}".repeat(1000)) }
  expect run_command("seal sims/{path} --time {time} --pieces 2").exit_code == 0
}

// `hot` branches from base/t2, and base/t3 is damaged.
pub fn with_family(scene: fn()) {
  on_machine(() => {
    write_file("sims/base/costs.txt", "0 0\n1 1\n2 4\n3 20\n4 100\n5 400\n")
    for time in 0..=5 { add_checkpoint("base/t{time}", time) }
    write_file("sims/base/t3/p1", "x".repeat(1000))
    write_file("sims/hot/parent.txt", "base/t2\n")
    write_file("sims/hot/costs.txt", "2 0\n3 30\n4 200\n")
    for time in 3..=4 { add_checkpoint("hot/t{time}", time) }
    scene()
  })
}

pub const request = "sims --budget 10k base@3.5 base@4.5 hot@3.5"

// Three checkpoints must stay, and there's room for a fourth. Without base/t4, base@4.5 would cost
// 250 - 4 hours.
pub const expected_report = """
  action  checkpoint  time    size  note
  remove  base/t0        0  2.3 kB
  remove  base/t1        1  2.3 kB
  keep    base/t2        2  2.3 kB  branch point; restart point
  remove  base/t3        3  2.3 kB  damaged: p1 has the wrong checksum
  keep    base/t4        4  2.3 kB  restart point
  keep    base/t5        5  2.3 kB  newest
  remove  hot/t3         3  2.3 kB
  keep    hot/t4         4  2.3 kB  newest

  wanted    restart from  core-hours
  base@3.5  base/t2            56.00
  base@4.5  base/t4           150.00
  hot@3.5   base/t2           115.00

  Keep 4 (9.2 kB of 10.0 kB) and remove 4 (9.2 kB). The longest recomputation is 150.00 core-hours.

  """

pub const victims: List<Text> = ["base/t0", "base/t1", "base/t3", "hot/t3"]

// `hot` branches from base/t2. A small family keeps the number of file operations down.
pub fn with_small_family(scene: fn()) {
  on_machine(() => {
    write_file("sims/base/costs.txt", "0 0\n9 9\n")
    for time in 0..=3 { add_checkpoint("base/t{time}", time) }
    write_file("sims/hot/parent.txt", "base/t2\n")
    scene()
  })
}

pub const digits_piece = `{"name": "p", "size": 10, "sha256": `
  + `"84d89877f0d4041efb6bf91a16f0248f2fd573e6af05c19f96bedb9f882f7882"}`

// It takes 138 bytes, with a manifest as a simulation might write it.
pub fn add_tiny_checkpoint(path: Str, time: Int) {
  write_file("sims/{path}/p", "0123456789")
  write_file("sims/{path}/checkpoint.json", "\{\"time\": {time}, \"pieces\": [{digits_piece}]}")
}

// The piece keeps its size, so only its digest shows the damage.
pub fn corrupt(path: Str) { write_file("sims/{path}/p", "0123456780") }

pub fn with_one_run(scene: fn()) {
  on_machine(() => {
    write_file("sims/base/costs.txt", "0 0\n1 1\n2 4\n3 20\n4 100\n")
    for time in 0..=4 { add_tiny_checkpoint("base/t{time}", time) }
    scene()
  })
}

pub const base_checkpoints: List<Text> = ["base/t0", "base/t1", "base/t2", "base/t3", "base/t4"]

pub fn add_branch(folder: Str) {
  write_file("sims/{folder}/costs.txt", "2 0\n3 30\n")
  write_file("sims/{folder}/parent.txt", "base/t2\n")
  add_tiny_checkpoint("{folder}/t3", 3)
}

// Each unit of time costs 10 hours more than the one before.
pub fn rising_costs(last: Int) -> Text {
  List.filled_by(last + 1, time => "{time} {5 * time * (time + 1)}\n").join("")
}

// Writes the costs of `base` up to its last time, and a checkpoint at each time from `first`.
pub fn grow_base(first: Int, last: Int) {
  write_file("sims/base/costs.txt", rising_costs(last))
  for time in first..=last { add_tiny_checkpoint("base/t{time}", time) }
}

pub const stretch_report = """
  action  checkpoint  time   size  note
  keep    base/t0        0  138 B  restart point
  remove  base/t1        1  138 B
  remove  base/t2        2  138 B
  keep    base/t3        3  138 B  restart point
  remove  base/t4        4  138 B
  keep    base/t5        5  138 B  restart point
  keep    base/t6        6  138 B  newest

  wanted       restart from  core-hours
  base@0.5..3  base/t0            60.00
  base@3..5    base/t3            90.00
  base@5..6    base/t5            60.00

  Keep 4 (552 B of 600 B) and remove 3 (414 B). The longest recomputation is 90.00 core-hours.

  """

pub fn with_list(list: Str, scene: fn()) {
  on_machine(() => {
    grow_base(0, 4)
    write_file("sims/wanted.txt", list)
    scene()
  })
}

// `sound` has each run's complete checkpoints, earliest first.
pub data Sample { request: Text, sound: List<List<Text>> }

// Writes up to three runs, with some damage, a list, and entries for the command line. Two
// checkpoints may have the same time.
pub fn add_sample(edit rng: random.Rng, has_wrong_checksums: Bool, least_room: Int = 2) -> Sample {
  var sound = List<List<Text>>(), points = List<(Text, Int)>(), entries = List<Text>()
  for number in 0..1 + rng.below(3) {
    var time = 0, own = List<Text>()
    if rng.choice(points) is some((parent, forked)) {
      write_file("sims/r{number}/parent.txt", parent)
      time = forked
    }

    write_file("sims/r{number}/costs.txt", rising_costs(30))
    for index in 0..2 + rng.below(5) {
      path = "r{number}/c{index}"
      add_tiny_checkpoint(path, time)
      match if points.is_empty() { 9 } else { rng.below(10) } {
        0 => write_file("sims/{path}/p", "01234")
        1..=3 if has_wrong_checksums => corrupt(path)
        else => own.push(path)
      }

      if rng.below(12) == 0 { write_protect(path) }
      points.push((path, time))
      time += min(rng.below(5), 1)
    }

    from = rng.below(time + 1)
    entries.push(if rng.below(2) == 0 { "r{number}@{from}.5" } else { "r{number}@{from}..{time}" })
    sound.push(own)
  }

  write_file("sims/wanted.txt", entries[1..].join("\n"))
  Sample {
    request: "sims --budget {139 * (least_room + rng.below(points.size))} {entries[0]}",
    sound,
  }
}
