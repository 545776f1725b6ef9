fn degrees(start: Int, end: Int) -> Span { Span { start: start * 10_000, end: end * 10_000 } }

fn overlap_angle(a: Span, b: Span) -> Angle? { overlap(a, b).map(position => angle_at(position)) }

test "a stroke covers more of the cycle at a higher speed" {
  expect sweep(500, 10) == ticks(30)
  expect sweep(500, 20.5) == ticks(61.5)
}

test "spans that only touch don't overlap, and one tick more does" {
  expect overlap(degrees(10, 20), degrees(20, 30)) is none
  expect overlap(degrees(350, 360), degrees(0, 10)) is none
  expect overlap_angle(Span { start: 0, end: 200_001 }, degrees(20, 30)) == 20
}

test "an overlap is found across the end of the cycle, from either side" {
  expect overlap_angle(degrees(350, 370), degrees(5, 30)) == 5
  expect overlap_angle(degrees(5, 30), degrees(350, 370)) == 5
  expect overlap_angle(degrees(725, 730), degrees(0, 10)) == 5
}

test "a span that's longer than the cycle overlaps everything" {
  expect overlap(degrees(100, 500), degrees(each(0, 99, 100, 359), 360)) is not none
}

type Degree = Int where 0 <= it < 720
type Length = Int where 1 <= it <= 400

test "overlap agrees with marking each degree of a dial" (
  a: (Degree, Length),
  b: (Degree, Length),
) {
  var dial = List.filled(360, false)
  for degree in a.0..a.0 + a.1 { dial[degree % 360] = true }

  var is_shared = false
  for degree in b.0..b.0 + b.1 { is_shared = is_shared or dial[degree % 360] }

  expect (overlap(degrees(a.0, a.0 + a.1), degrees(b.0, b.0 + b.1)) is not none) == is_shared
}
