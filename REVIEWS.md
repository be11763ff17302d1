# Reviews

## 2027-01-08, at 60bad4b: no bug found

### What was tried

- **The rules.** A separate model, written from README.md, was given the spans and heights of 4,740
  generated lines. It agreed on gradients, easing, every verdict and the wagons, and on each total to
  within the $20 that was allowed for its floats. Another run of 45,000 lines, many on a grid or
  doubling straight back, had no panic in a survey, a link or a train's climb.
- **The built page, in Chromium.** About 6,500 random steps by mouse, touch and keyboard, with keys
  and a second finger in the middle of drags, raised no error, and the pegs, gradient and easing on
  the page were always the saved ones.
- **By hand.** Letting go outside the map, sliding a dead end past the map's edge, Clear during a
  ride, shortcuts behind Help, a line drawn in one stroke, links that are damaged or at each limit,
  a link over one's own line and then Back, storage that fills and then has room, and widths from
  320 to 1,400 px. A line of 80 pegs and 85 km opens in under 2 s, and follows a drag in 0.2 s.

### For the owner to decide

None of these breaks a stated rule, but each could hurt someone. The worst is first. A line is given
as what follows `?line=` in its link.

1. **One's own line can be lost to a link.** Draw on Santa Rosa, open
   `santa_rosa.40.open.600-420-60`, choose "Open it" and reload. The old line is gone for good, since
   only Undo had it. The dialog does say that the link will take its place.
2. **A killed browser loses recent work,** as README.md says. Killed 3 s after the last click, it
   came back with one peg of three, and no notice.
3. **One unreadable line blanks all three mountains,** as README.md says. With a good line for Santa
   Rosa saved beside `{"mountain":"nevado","gradient":200}`, Santa Rosa opened blank. The notice
   showed and the old text was set aside, but the page has no way to bring it back.
4. **On a narrow phone, the bill's costs are cut off until the table is swiped sideways.** At 320 px,
   Santa Rosa's example seems to cost $47, $28, $12 and $43, over a total of $132,298. At 360 and
   375 px, a bill with a seven-figure item overflows too.
5. **The advice can mislead.** `santa_rosa.60.open.850-400-60.170-270-60.700-150-60.400-40-60` says
   "The rails are as high as the mine" when they're 24 m above it. On arrival,
   `santa_rosa.45.joined.960-400-200.170-270-200` says "Lengthen the shortest dead end", though that
   one is at the map's edge, and only moving a peg would help.
6. **Tracks just over 2 m apart may differ in height by more than 4 m,** though each is billed for a
   bed 5 m wide. This line is accepted with rails that are under 3 m apart and nearly 6 m different:
   `nevado.60.joined.520-440-80.144-376-80.540-350-80.855-289-80.755-301-60.664-239-80.540-270-80.323-206-80.155-226-80.323-175-80.666-206-80`.
7. **Posting a steeper gradient can cost a little more,** since the fit isn't always the cheapest.
   The worst that was found goes from $737,850 to $739,352 when it's posted at 5.3%:
   `nevado.52.joined.520-440-88.144-376-126.540-350-138.855-289-46.664-239-170.540-270-115.323-206-91.135-296-134.323-175-181.666-206-64`.
