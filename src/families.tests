// Families for tests, which need no disk.
import ./costs { Time }
import ./family { Address, Checkpoint, Condition, Family, Run }
import ./wanted { Entry }

// `parent` is written as RUN/CHECKPOINT.
pub fn run(name: Str, cost_lines: Str, parent: Str = "") -> Run {
  Run {
    name,
    parent: if parent.is_empty() { none } else { address(parent) },
    costs: costs.parse(cost_lines) catch e { panic("bad costs on line {e.line_number}") },
  }
}

pub fn asking(texts: Str) -> List<Entry> {
  texts.words().map(text => Entry.read(text) else panic("it's an entry"))
}

pub fn address(path: Str) -> Address {
  (run_name, some(name)) = path.cut('/') else panic("a path is RUN/CHECKPOINT")
  Address { run: run_name, name }
}

fn writable(path: Str, bytes: Size, take condition: Condition) -> Checkpoint {
  Checkpoint {
    address: address(path),
    bytes,
    condition,
    depth: :digests,
    is_write_protected: false,
  }
}

pub fn complete(path: Str, time: Time, bytes: Size = 10) -> Checkpoint {
  writable(path, bytes, :complete(time))
}

pub fn damaged(path: Str, time: Time, bytes: Size = 10) -> Checkpoint {
  writable(path, bytes, :damaged(time, "p0 is missing"))
}

pub fn unsealed(path: Str, bytes: Size = 10) -> Checkpoint {
  writable(path, bytes, :doubtful(none, "not sealed"))
}

// `hot` branches from base/b, and `cold` from hot/d, which is damaged.
pub fn three_runs() -> Family {
  Family {
    runs: [
      run("base", "0 0\n1 1\n2 10\n3 100"),
      run("hot", "1 500\n2 520\n3 720", parent: "base/b"),
      run("cold", "2 0\n4 60", parent: "hot/d"),
    ],
    checkpoints: [
      complete("base/a", 0.0),
      complete("base/b", 1.0),
      complete("base/c", 3.0),
      damaged("hot/d", 2.0),
      complete("hot/e", 3.0),
      complete("cold/f", 4.0),
    ],
  }
}
