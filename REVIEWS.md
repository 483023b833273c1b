# Reviews

## 2027-01-09, at cc85499

I played the built page in Chromium, with exact holds and with real keys, clicks and touches.
- The ticket's cases 1 to 5 come out as it says. Prints made by the build before the ticket keep their
  catch, meter and moments after the upgrade.
- 21 attempts with random slips, three in each class, match a separate model of the rules in their
  register, stars and meter. Each one's replay, after jumps both ways, has the same marks and picture.
- I searched for short holds under the light where the printed face and the register part ways.
- Nothing was lost or wrong with two tabs, a print thrown away in one while the other replayed it, a
  reload the moment that it's allowed, or a full store for the stars. The same goes for keys in
  stacked dialogs, double clicks, two fingers, and Space held right through to the print.
- A print appears in view, and clear of the zoom buttons, in eight windows from 320×320 to 3000×500.

### Bug: after a brief duck, the register measures only part of the face that's on the print

In Infants, make the holds below, and then hold right from 3.7 s to 6.6 s so that Archie is present.
Look at Alfie's place on the finished print. A still face is 40 columns, and 32 to 50 is believable.

| Holds | Alfie's face on the print | Right answer | The page gave |
|-|-|-|-|
| Left 2.8 s to 3.06 s | About 46 columns (115%) | Present, two stars | Absent, "70% of true width", "Nobody's face is that thin", no stars |
| Right 2.965 s to 3.225 s | About 41 columns (102%) | Present, two stars | Absent, "50% of true width", the same remark, no stars |
| Left 2.62 s to 2.85 s, right 2.87 s to 2.97 s | About 60 columns (150%) | Absent, too wide | Present, "107% of true width", two stars |
| Left 2.58 s to 2.84 s, right 2.89 s to 3.05 s | About 62 columns (155%) | Absent, too wide | Present, "82% of true width", two stars |

Each is one face with both eyes, well above the row in front. It has a crease a column or a few wide
where the head dips, but the saved picture has skin in every column from ear to ear. SPEC.md marks a
pupil present only when a face of believable width appears, which rules out the last two. README.md
says that such a face is present however odd it looks, which rules out the first two, where the card
calls a face too thin beside a close-up of one that's no thinner than a still one.

It takes a press of about a quarter of a second while the light is on the face, as in a false start
that's taken back. The times are exact to the tick, which is 5 ms.

### For the owner to decide

- **On a small sideways phone, the suspicion meter is out of sight during a photograph.** At 667×375
  and 640×360 it's below the bottom of the window, as are Pause and "Skip to the print". At 844×390
  they all fit. The ring round the runner still turns red, but nothing in view says how near a catch is.
- **If the browser can't make the picture, the attempt isn't kept, and the page doesn't say so.** I
  made `toBlob` give nothing, as it may when memory is short. The print says "This browser has no
  picture for this print", and the album stays at "0 prints" under "Every attempt leaves a print here,
  however it comes out". Its register and replay, which need no picture, go with the next attempt. They
  go the same way when there's no room for the picture, though a notice does say that.
- The meter's red fill covers only the top half of its track, in Chromium. It can still be read.

## 2027-01-09, a second look, at 201c645

The code is as it was for the review above, so its bug is still open. I played the released page in
headless Chromium, with touch and high contrast emulated, and looked where that review didn't.
- All seven examples end with everyone present and an empty meter, as in the ticket's case 6. The
  moment under the pointer doesn't look current, as in case 7, which I tried in Whole School.
- Forty prints, each watched back, are all in the album after a reload, in order and with their
  pictures. An old one saves under its own number. The page's memory hardly grows along the way.
- A print and its stars outlast a killed browser. With storage blocked, the game plays and says that
  it can't save. A replay is still there after leaving the page and coming Back.
- I tried the keys with the focus on the margin, the cue, Sound, the tabs and the album's zoom buttons,
  and taps and swipes on the picture before a photograph. I also played by doing just what the cue says.

### Bug: on a sideways phone, the tap that starts a photograph can also skip it

- **Input:** on a touch screen of 844×390, scroll to the top and tap Form I. Then tap the picture once,
  on the front row near the middle, at (420, 340).
- **Right answer:** the photograph starts and can be played, as it does after a tap at (420, 250), or
  after a mouse click on the front row. The player never asked to skip.
- **The page gave:** "Winding on…" at once, with no chance to run. The album gains a print with "Anika
  is marked absent".

The one tap also presses "Skip to the print", which wasn't on the screen when the finger came down. That
happened for taps of 30, 80 and 250 ms, and also at 932×430 (440, 380) and 915×412 (440, 360). A tap at
(302, 330) in 844×390 starts the photograph and pauses it.

### Bug: in high contrast, the meter, the current moment and the Sound button can't be seen

- **Input:** turn on forced colors, as Windows' contrast themes do. In Form I, hold right from 3 s until
  you're caught. Press "Watch it back", and choose "Caught".
- **Right answer:** a full meter, as the ticket's case 2 has it, and a current moment that can be read.
- **The page gave:** the word "Suspicion" with nothing under it. "Caught" is black on black in a dark
  theme and white on pale gray in a light one, though the other moments are clear. The Sound button is
  invisible in both.

The meter is just as blank during a photograph, where I saw it at 30% in the dark theme.

### Bug: the arrow keys stop working after a click on the class's own tab

- **Input:** in Infants, press "Take the photograph" and click the Infants tab, which is the only one
  that's still enabled. Hold → for 2.9 s when the cue says to run.
- **Right answer:** Alfie runs, since README.md says that ← and → do that. The click changed nothing
  else, and the arrows go on working after a click on another tab, the cue or the margin.
- **The page gave:** Alfie never moves, and "Archie is marked absent".

Shift+Tab onto that tab does the same. Space and D still work, and pausing and carrying on cures it.

### For the owner to decide

- **Doing just what the cue says loses in three classes.** In Whole School, hold right on each "Now!",
  at 3.3 s and 6 s, and let go the instant that it says "Teacher!", at 4.98 s and 7.68 s. You're caught
  at 7.9 s, since each warning comes only once you're in a beam that was already red. In Form IV it says
  "Stay put" until 10.4 s, and Wei is then 0.7 s late. In Form II it says so until 15.2 s, as the light
  reaches Femi's place.
- **Swiping the picture to scroll starts a photograph,** and doesn't scroll. At 844×390 the picture is
  two thirds of the window, and the briefing and its buttons are below it.
- On a sideways phone, a first visit opens scrolled past the title, the classes and most of the picture.
  At 667×375, only the bottom 32 pixels of the picture show.
- With storage blocked, the notice says that the browser has "no room" for the print.
