// Which peak goes with which line. The order of the matches is a rule of the type, so no search can
// produce an alignment that breaks it.

// Indexes into a request's tall peaks and lines. A faint peak can't be in a pair.
pub data Pair { peak: Size, line: Size }

pub fn Pair.is_before(self, other: Pair) -> Bool { @peak < other.peak and @line < other.line }

pub type Alignment { pub readonly pairs: List<Pair> }
  // Matches keep their order, and so no peak or line is used twice.
  claim every j in 0..@pairs.size {
    every i in 0..j {
      @pairs[i].peak < @pairs[j].peak and @pairs[i].line < @pairs[j].line
    }
  }

pub fn Alignment.new() -> Alignment { Alignment { pairs: [] } }

// Adds a pair at the end. Returns false, and changes nothing, if it would be out of order.
pub fn Alignment.extend(edit self, pair: Pair) -> Bool {
  claim result
    == every earlier in old @pairs { earlier.peak < pair.peak and earlier.line < pair.line }
  claim @pairs == if result { old @pairs + [pair] } else { old @pairs }

  if @pairs.last() is some(last) and not last.is_before(pair) { return false }
  @pairs.push(pair)
  true
}

pub fn Alignment.retract(edit self) { _ = @pairs.pop() }

// An alignment that only leaves out some of another's matches doesn't disagree with it.
pub fn Alignment.is_part_of(self, other: Alignment) -> Bool {
  @pairs.all(pair => other.pairs.has(pair))
}

test "a pair has to come after the last one, in both lists" {
  var alignment = Alignment()
  expect alignment.extend(Pair { peak: 1, line: 1 })
  expect not alignment.extend(Pair { peak: 2, line: each(0, 1) })
  expect not alignment.extend(Pair { peak: each(0, 1), line: 2 })
  expect alignment.extend(Pair { peak: 2, line: 5 })
  alignment.retract()
  expect alignment.pairs == [Pair { peak: 1, line: 1 }]
}
