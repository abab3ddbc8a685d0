// Why each minute is in just one slice.
part of timeline

pub proof fn slices_are_in_order(slices: [Slice], end: Int) {
  require tiles(slices, end)

  claim every j in 0..slices.size {
    slices[j].span.end <= end and every i in 0..j { slices[i].span.end <= slices[j].span.start }
  }

  if slices.size > 0 {
    slices_are_in_order(slices[..slices.size - 1], slices[slices.size - 1].span.start)
  }
}

// The position of the slice that has this minute.
pub spec fn slice_at(slices: [Slice], minute: Int) -> Int {
  claim if slices.size > 0 and slices[0].span.start <= minute {
    0 <= result < slices.size
      and slices[result].span.start <= minute
      and (result == slices.size - 1 or minute < slices[result + 1].span.start)
  }

  last = slices.last() else return 0
  if last.span.start <= minute {
    slices.size - 1
  } else {
    slice_at(slices[..slices.size - 1], minute)
  }
}
