// Puts events in time order.

// The search only sees these exact offsets, so shifting the times can't change how anything rounds.
pub fn offsets_from_earliest(times: [Int]) -> List<u64> {
  claim result.size == times.size
  claim if times.min() is some(earliest) {
    every at in 0..times.size { result[at] == times[at] - earliest }
  }

  earliest = times.min() else return []
  times.map(time => u64(i128(time) - earliest))
}

// Returns the positions of the offsets from least to greatest, with equal ones as they were given.
pub fn time_order(offsets: [u64]) -> List<Size> {
  claim result.size == offsets.size and is_permutation(result, positions(offsets.size))
  claim every at in result { at < offsets.size }
  claim every j in 0..result.size {
    every i in 0..j { offsets[result[i]] <= offsets[result[j]] }
  }

  claim every j in 0..result.size {
    every i in 0..j {
      if offsets[result[i]] == offsets[result[j]] { result[i] < result[j] }
    }
  }

  var order = positions(offsets.size)
  if not offsets.is_sorted() { order.sort_by(at => offsets[at]) }
  order
}

pub fn positions(count: Size) -> List<Size> {
  claim result.size == count and every at in 0..count { result[at] == at }

  List.filled_by(count, at => Size(at))
}
