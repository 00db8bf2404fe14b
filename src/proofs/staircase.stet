// Why any layout has a silent climb: go up the middle, two treads at a time. Where such a step
// would creak, the tread between has a board on another beam, which is within reach of both.
part of staircase

spec fn up_the_middle(layout: [Row], tread: Tread) -> [Board] {
  decreases tread

  middle = Board { tread, side: :middle }
  if tread <= 2 { return [middle] }

  below = up_the_middle(layout, tread - 2)
  beam = beam_at(layout, middle)
  if row_at(layout, tread - 2).middle != beam { return below + [middle] }

  between = row_at(layout, tread - 1)
  side: Side = if between.left != beam {
    :left
  } else if between.middle != beam {
    :middle
  } else {
    :right
  }

  below + [Board { tread: tread - 1, side }, middle]
}

proof fn middle_is_silent(layout: [Row], frame: Frame, tread: Tread) {
  require is_layout(layout, frame, layout.size) and tread <= layout.size

  spec climb = up_the_middle(layout, tread)
  claim is_climb(climb, tread) and is_silent(layout, climb)
  claim climb.size <= tread and climb.last() == Board { tread, side: :middle }

  decreases tread

  if tread > 2 { middle_is_silent(layout, frame, tread - 2) }
}
