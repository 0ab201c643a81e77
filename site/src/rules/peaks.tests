type Height = Int where 5 <= it <= 20
type HalfMinutes = Int where 2 <= it <= 5

test "piles that rise to one peak and fall again never show a second" (
  rising: List<Height>,
  falling: List<Height>,
  top: Height,
  first: HalfMinutes,
) {
  piles = (rising + [top]).sorted() + falling.sorted().reversed()
  lengths = List.filled_by(piles.size, at => List.filled(piles[at], 30 * (first + at))).flatten()
  expect cut_at_dip(lengths, 30, 1) is none
}
