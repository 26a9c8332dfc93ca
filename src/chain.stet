// A chain is some pairs that are in order, and so one to one.
import ./alignment { Pair }

part chain_lemmas

pub spec fn is_in_order(pairs: [Pair]) -> Bool {
  every j in 0..pairs.size {
    every i in 0..j {
      pairs[i].peak < pairs[j].peak and pairs[i].line < pairs[j].line
    }
  }
}

pub spec fn is_chain_of(pairs: [Pair], options: [Pair]) -> Bool {
  is_in_order(pairs) and every pair in pairs { options.has(pair) }
}

// The peaks rise, and each one's lines fall. So any options whose lines rise are a chain.
pub spec fn is_listed(options: [Pair]) -> Bool {
  every j in 0..options.size {
    every i in 0..j {
      options[i].peak < options[j].peak
        or (options[i].peak == options[j].peak and options[i].line > options[j].line)
    }
  }
}

// The size of the longest chain that can be made from the options.
pub fn longest(options: [Pair]) -> Size {
  proved require is_listed(options)
  claim any pairs: List<Pair> { is_chain_of(pairs, options) and pairs.size == result }
  claim every pairs: List<Pair> {
    if is_chain_of(pairs, options) { pairs.size <= result }
  }

  var ends = List<Size>()  // the lowest line that can end a chain of one, of two, and so on
  spec var ranks: [Int] = []
  for at, option in options {
    // Each option so far ends a chain that's one longer than its rank, and ends none longer.
    invariant are_ranks(ranks, options[..at], ends.size)
    invariant every j in 0..ends.size {
      every i in 0..j { ends[i] < ends[j] }
    }

    invariant every i in 0..at { ends[ranks[i]] <= options[i].line }
    invariant every rank, end in ends {
      any i in 0..at { ranks[i] == rank and options[i].line == end }
    }

    rank = ends.partition_point(end => end < option.line)
    if rank == ends.size { ends.push(option.line) } else { ends[rank] = option.line }
    spec ranks = ranks + [rank]
  }

  proof as_long_as_ranks(options, ranks, ends.size)
  ends.size
}
