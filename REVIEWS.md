# Reviews

## 2027-01-08, at 60bad4b: no bug found

### What was tried

- **The rules.** A separate model, written from README.md, was given the spans and heights of 4,740
  generated lines. It agreed on gradients, easing, every verdict and the wagons, and on each total to
  within the $20 that was allowed for its floats. Another run of 45,000 lines, many on a grid or
  doubling straight back, had no panic in a survey, a link or a train's climb.
- **The built page, in Chromium.** About 6,500 random steps by mouse, touch and keyboard, with keys
  and a second finger in the middle of drags, raised no error, and the pegs, gradient and easing on
  the page were always the saved ones.
- **By hand.** Letting go outside the map, sliding a dead end past the map's edge, Clear during a
  ride, shortcuts behind Help, a line drawn in one stroke, links that are damaged or at each limit,
  a link over one's own line and then Back, storage that fills and then has room, and widths from
  320 to 1,400 px. A line of 80 pegs and 85 km opens in under 2 s, and follows a drag in 0.2 s.

### For the owner to decide

None of these breaks a stated rule, but each could hurt someone. The worst is first. A line is given
as what follows `?line=` in its link.

1. **One's own line can be lost to a link.** Draw on Santa Rosa, open
   `santa_rosa.40.open.600-420-60`, choose "Open it" and reload. The old line is gone for good, since
   only Undo had it. The dialog does say that the link will take its place.
2. **A killed browser loses recent work,** as README.md says. Killed 3 s after the last click, it
   came back with one peg of three, and no notice.
3. **One unreadable line blanks all three mountains,** as README.md says. With a good line for Santa
   Rosa saved beside `{"mountain":"nevado","gradient":200}`, Santa Rosa opened blank. The notice
   showed and the old text was set aside, but the page has no way to bring it back.
4. **On a narrow phone, the bill's costs are cut off until the table is swiped sideways.** At 320 px,
   Santa Rosa's example seems to cost $47, $28, $12 and $43, over a total of $132,298. At 360 and
   375 px, a bill with a seven-figure item overflows too.
5. **The advice can mislead.** `santa_rosa.60.open.850-400-60.170-270-60.700-150-60.400-40-60` says
   "The rails are as high as the mine" when they're 24 m above it. On arrival,
   `santa_rosa.45.joined.960-400-200.170-270-200` says "Lengthen the shortest dead end", though that
   one is at the map's edge, and only moving a peg would help.
6. **Tracks just over 2 m apart may differ in height by more than 4 m,** though each is billed for a
   bed 5 m wide. This line is accepted with rails that are under 3 m apart and nearly 6 m different:
   `nevado.60.joined.520-440-80.144-376-80.540-350-80.855-289-80.755-301-60.664-239-80.540-270-80.323-206-80.155-226-80.323-175-80.666-206-80`.
7. **Posting a steeper gradient can cost a little more,** since the fit isn't always the cheapest.
   The worst that was found goes from $737,850 to $739,352 when it's posted at 5.3%:
   `nevado.52.joined.520-440-88.144-376-126.540-350-138.855-289-46.664-239-170.540-270-115.323-206-91.135-296-134.323-175-181.666-206-64`.

## 2027-01-08, at a1538f7: two bugs

This review looked where the one above didn't. A line is given as what follows `?line=` in its link.

### Bugs

1. **A link that's opening erases what other tabs save meanwhile, on any mountain, with no notice.**
   - **Input.** With nothing saved, open these in three tabs at once, as a folder of bookmarks would:
     `santa_rosa.40.open.600-420-60`, `infiernillo.40.open.400-450-60` and
     `nevado.40.open.500-440-60`.
   - **Right answer.** Each tab shows its line, and all three are saved, as they are when the tabs
     open 0.4 s apart. They're on different mountains, and README.md says that lines are saved, with
     two limits, neither of which is this.
   - **What it did.** It kept one line of the three, in 10 tries of 10. The other two tabs show a
     blank map, with Undo off and the link gone from the address, so a reload can't bring it back.
     With the tabs opened 0.2 s apart, it still lost a line in 4 tries of 6.
   - **Drawn work is lost too.** On Santa Rosa, click 400-450. Open the El Nevado link in another tab,
     and click 700-420 in the first while it loads. The peg appears and then vanishes, and Santa
     Rosa's whole Undo goes with it, though README.md says that it lasts until another tab changes
     *that* mountain. The click has to come within about 0.2 s, or about 1 s if the link's tab has its
     processor slowed four times.
2. **Escape doesn't cancel a drag of a slider if the mouse moves again.** This one is small, and Undo
   mends it.
   - **Input.** Open `santa_rosa.40.joined.850-400-60.170-270-60`. Drag "Posted gradient" to 6.0%,
     press Escape with the button still down, move the mouse by one pixel, and let go.
   - **Right answer.** The line stays at 4.0% and $146,178. Help says that Escape cancels a drag, and
     README.md that a drag that's interrupted changes nothing. That holds for a peg, and for a slider
     if the mouse keeps quite still.
   - **What it did.** It went back to 4.0%, and then jumped to 6.0% and $75,132, and saved that. A
     dead end's slider does the same, and so does Ctrl+Z in place of Escape.

### What else was tried

- **The rails' heights,** which the last review took as given. On 2,342 generated lines, they were
  exactly as close to the ground as the best fit that a separate method found.
- **What README.md says is only tested.** On 9,355 lines, many with short legs beside the station,
  the mine or a switch, the track kept on the map and within 11 m of the straight lines between its
  pegs. Every dead end was straight, and as long as was asked for or as the map allowed. On the 4,239
  that were accepted, the train never jumped, and stood wholly inside the dead end at each of 24,635
  reversals.
- **The built page, in Chromium.** Two tabs taking turns, a tab that's frozen or left and returned to
  while another saves, a change while a link's dialog is open, blocked storage, links with text added,
  Share over plain HTTP, sliders by keyboard, double clicks, dark and forced colors, and clicks on a
  zoomed map at sizes from 740 × 360 to 3,440 × 900. The 159 rows of an 80-peg bill by section add up
  to its total.

### For the owner to decide

None of these loses work, since Undo takes back whatever they change.

1. **Some keys end a peg's drag by saving it.** On
   `santa_rosa.40.open.400-450-60.850-400-60.170-270-60`, drag the second peg and press R. No train
   runs, but the peg is dropped and saved where it was. Delete and the arrows do that too if another
   peg is selected. Is that a drag that's interrupted, which should change nothing?
2. **A double click on "Keep mine" changes one's line.** The dialog closes at the first click, and the
   second sets a peg on the map behind it, if the line is unfinished.
3. **The wrong peg is shown as selected while a leg is bent.** In Santa Rosa's example, select the peg
   at 520-335 and drag the track at 300-471. Until it's let go, the peg at 850-400 is marked instead.
