// Estimates how long a reply usually takes to begin.

const window = 5

// A reply is overdue once it has taken twice the usual wait, and this much more.
const grace = 500ms

// `recent` has the newest first, and only the first `count` of it are in use.
pub type Waits { recent: [Duration; window] = [0s; window], count: Size = 0 } where count <= window

pub fn Waits.new() -> Waits { Waits {} }

pub fn Waits.is_empty(self) -> Bool { @count == 0 }

// The median of the recent waits, or 0 before the first. Of two in the middle it's the shorter, so
// one wait that a loss of signal stretched only counts while there's no other.
pub fn Waits.usual(self) -> Duration {
  waits = @recent[..@count]
  for wait in waits {
    shorter = waits.count(other => other < wait)
    longer = waits.count(other => other > wait)
    if shorter <= (@count - 1) / 2 and longer <= @count / 2 { return wait }
  }

  0s
}

pub fn Waits.is_overdue(self, wait: Duration) -> Bool { wait >= @usual() * 2 + grace }

pub fn Waits.add(edit self, wait: Duration) {
  for at in reverse 1..window { @recent[at] = @recent[at - 1] }
  @recent[0] = wait
  @count = min(@count + 1, window)
}
