// Steps in the proof that a chain is the longest.
part of chain

// An option's rank is how many others can come before it in a chain. Each is under `count`.
spec fn are_ranks(ranks: [Int], options: [Pair], count: Int) -> Bool {
  ranks.size == options.size and every j in 0..ranks.size {
    0 <= ranks[j] < count
      and (every i in 0..j {
        if options[i].line < options[j].line { ranks[i] < ranks[j] }
      })
      and (ranks[j] == 0 or any i in 0..j {
        options[i].line < options[j].line and ranks[i] == ranks[j] - 1
      })
  }
}

proof fn as_long_as_ranks(options: [Pair], ranks: [Int], count: Size) {
  require is_listed(options), are_ranks(ranks, options, count)
  require count == 0 or ranks.has(count - 1), count <= 1 << 48
  claim any pairs: List<Pair> { is_chain_of(pairs, options) and pairs.size == count }
  claim every pairs: List<Pair> {
    if is_chain_of(pairs, options) { pairs.size <= count }
  }

  if ranks.find(count - 1) is some(last) {
    is_witness(chain_to(options, ranks, count, last), options, count)
  } else {
    is_witness([], options, count)
  }

  prove every pairs: List<Pair> {
    if is_chain_of(pairs, options) { pairs.size <= count }
  } by {
    if pairs.size > 0 { ranks_rise(options, ranks, count, pairs, pairs.size - 1) }
  }
}

proof fn is_witness(found: [Pair], options: [Pair], count: Size) {
  require is_chain_of(found, options), found.size == count, count <= 1 << 48
  claim any pairs: List<Pair> { is_chain_of(pairs, options) and pairs.size == count }
}

// A chain that ends at `last`, with an option of each rank up to that one's.
spec fn chain_to(options: [Pair], ranks: [Int], count: Int, last: Int) -> [Pair] {
  require is_listed(options), are_ranks(ranks, options, count), 0 <= last < options.size
  decreases last
  claim is_chain_of(result, options) and result.size == ranks[last] + 1
  claim result[ranks[last]] == options[last]

  before = range_list(0, last)
      .find_where(i => options[i].line < options[last].line and ranks[i] == ranks[last] - 1)
    else return [options[last]]
  chain_to(options, ranks, count, before) + [options[last]]
}

proof fn ranks_rise(options: [Pair], ranks: [Int], count: Int, pairs: [Pair], at: Int) {
  require is_listed(options), are_ranks(ranks, options, count), is_chain_of(pairs, options)
  require 0 <= at < pairs.size
  claim every i, option in options {
    if option == pairs[at] { ranks[i] >= at }
  }

  if at > 0 { ranks_rise(options, ranks, count, pairs, at - 1) }
}
