# Reviews

## 2027-01-09, at cc85499

I played the built page in Chromium, with exact holds and with real keys, clicks and touches.
- The ticket's cases 1 to 5 come out as it says. Prints made by the build before the ticket keep their
  catch, meter and moments after the upgrade.
- 21 attempts with random slips, three in each class, match a separate model of the rules in their
  register, stars and meter. Each one's replay, after jumps both ways, has the same marks and picture.
- I searched for short holds under the light where the printed face and the register part ways.
- Nothing was lost or wrong with two tabs, a print thrown away in one while the other replayed it, a
  reload the moment that it's allowed, or a full store for the stars. The same goes for keys in
  stacked dialogs, double clicks, two fingers, and Space held right through to the print.
- A print appears in view, and clear of the zoom buttons, in eight windows from 320×320 to 3000×500.

### Bug: after a brief duck, the register measures only part of the face that's on the print

In Infants, make the holds below, and then hold right from 3.7 s to 6.6 s so that Archie is present.
Look at Alfie's place on the finished print. A still face is 40 columns, and 32 to 50 is believable.

| Holds | Alfie's face on the print | Right answer | The page gave |
|-|-|-|-|
| Left 2.8 s to 3.06 s | About 46 columns (115%) | Present, two stars | Absent, "70% of true width", "Nobody's face is that thin", no stars |
| Right 2.965 s to 3.225 s | About 41 columns (102%) | Present, two stars | Absent, "50% of true width", the same remark, no stars |
| Left 2.62 s to 2.85 s, right 2.87 s to 2.97 s | About 60 columns (150%) | Absent, too wide | Present, "107% of true width", two stars |
| Left 2.58 s to 2.84 s, right 2.89 s to 3.05 s | About 62 columns (155%) | Absent, too wide | Present, "82% of true width", two stars |

Each is one face with both eyes, well above the row in front. It has a crease a column or a few wide
where the head dips, but the saved picture has skin in every column from ear to ear. SPEC.md marks a
pupil present only when a face of believable width appears, which rules out the last two. README.md
says that such a face is present however odd it looks, which rules out the first two, where the card
calls a face too thin beside a close-up of one that's no thinner than a still one.

It takes a press of about a quarter of a second while the light is on the face, as in a false start
that's taken back. The times are exact to the tick, which is 5 ms.

### For the owner to decide

- **On a small sideways phone, the suspicion meter is out of sight during a photograph.** At 667×375
  and 640×360 it's below the bottom of the window, as are Pause and "Skip to the print". At 844×390
  they all fit. The ring round the runner still turns red, but nothing in view says how near a catch is.
- **If the browser can't make the picture, the attempt isn't kept, and the page doesn't say so.** I
  made `toBlob` give nothing, as it may when memory is short. The print says "This browser has no
  picture for this print", and the album stays at "0 prints" under "Every attempt leaves a print here,
  however it comes out". Its register and replay, which need no picture, go with the next attempt. They
  go the same way when there's no room for the picture, though a notice does say that.
- The meter's red fill covers only the top half of its track, in Chromium. It can still be read.
