// Lets work go on past a failure, which is then reported at the end.
import io

pub type Failures { first: io.Error? }

pub fn Failures.new() -> Failures { Failures { first: none } }

pub inline fn Failures.attempt(edit self, work: fn() fails io.Error) {
  work() catch e {
    if @first is none { @first = e }
  }
}

pub fn Failures.raise_first(self) {
  if @first is some(e) { fail e }
}
