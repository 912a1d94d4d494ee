# Reviews

These have been fixed since: the first review's bug 1, its gap about "See it again" for any page that's added now, and the second review's three bugs. The other findings are still open.

## 2027-01-08, of commit 31239f5

I read the program and ran its build in Chromium, at 1280 by 800 unless I say otherwise. A spot is its bearing from the sun and its height.

I tried links at the limits of the weather and the view, damaged links, links pasted over a hint or a dialog, several tabs at once, a refused clipboard, full storage, a phone on its side, and about 1,000 random clicks, keys and pastes. I also ran the tracer by itself on grids of 4,000 to 16,000 spots on each of the six days, to compare early verdicts with finished ones. What that turned up, I tried again on the page.

### Bugs, worst first

**1. Links that are opened together lose pages of the book.**
- Input: with an empty book, open these two in two tabs at once, as "Open all" does with a folder of bookmarks. They're the ticket's sun dog and rainbow.

      #sky=05030301000000010000000000003440000000000000000000000000000000000000000000003a400000000000005a403333333333333940cdcccccccccc3340000000000000f03f0073756e5f646f67451f2e09
      #sky=00000000000007010000000000002840000000000000000000000000008066400000000000003a400000000000005a4000000000008066400000000000803d40000000000000f03f007072696d6172795f626f77baf4600a

- Right: the book has both. The ticket says that a find goes into her book, and that "Opening a link never loses or replaces a page of her book."
- Seen: both tabs say "New in your field book", but the book has 1/32, with no warning. The saved book held the rainbow, and 10 ms later held only the sun dog. The rainbow's row goes back to "Add to book".
- It happened in 15 of 35 tries with two links, and in 30 of 35 with four, where up to two pages went. With the tabs opened 0.3 s apart it didn't happen in 20 tries. In 10 more tries, a page that was in the book beforehand always stayed, though a new one was lost in 7.

**2. A spot goes on reading "Empty sky" after rays have reached it.**
- Input: mix plates 5 and no other cloud, with gusts 1 and the sun at 20°. Select 120°, 14° before the sky has 3 million rays, and let it finish. Select that spot again and press "Show alone". Move the sun away and back, select the spot as early as before, and let the sky finish.
- Right: with that light alone, README.md says that the inspector says "yet" while more rays are to come, and that the first to arrive gets its row chosen. Alone or not, a finished sky shouldn't deny rays that it has.
- Seen: both times it reads "Empty sky. No ray has come this way." from 3,040,000 rays on, and still does beside "20,000,000 rays traced". Another click on the same pixel gives "Too faint to name", Plates, 1-3-2-4-1-2. No name or page is at stake.

### Known gaps, for the owner to decide

**A link that's copied after "See it again" can lose the arc's name, even if the arc had earned it easily.** README.md had this only for an arc that just earns it.
- In the finished South Pole, select 26°, 14°. It's "Lowitz arc", 61%, at five times the least brightness. Press "See it again" on its card, and copy the link while the inspector reads "Lowitz arc 61%".
- The friend waits for the whole sky, 25 s here, and gets "Too faint to name", 12%, and no page. The ticket says that she "sees the arc that I found, under its name". Diamond dust's 22° halo at 28°, 40° does the same.
- On the six days it's 100 of the 14,010 named spots that I tried.

**A very early click can name and collect light that's well under the limit.** README.md had this only for an arc that's very near it.
- Press "Behind" and then "South Pole", and within 0.2 s click 143°, 46° (pixel 451, 218). It reads "Subhelic arc" and goes in the book. In the finished sky that spot's brightness is 0.074, against a limit of 0.12, and it's "Too faint to name".
- It's rare: four neighboring spots of some 2,700 that are named early on that day. A click after 0.4 s got the right verdict, and the subhelic arc does earn its name elsewhere in that sky.

**On a phone on its side, a find that's almost overhead stays under the inspector.** In a window 667 by 375, a link to South Pole's 90°, 87° in the Overhead view leaves the whole ring covered. README.md names this gap only for zooming.

## 2027-01-08, second review, of commit 0e28232

I read the program and ran its release in Chromium, at 1280 by 800 unless I say otherwise. The code is the same as in the review above, so its bugs are still open, and I didn't try them again. I looked at the controls, the hunts, the saved book and the browser's settings instead.

These went as they should:
- Hunting for all 32 arcs, here and at 360 by 640, then a reload and "See it again" on each page.
- A saved book that's cut short or has bad pages, blocked storage, erasing with a second tab open, a frozen tab, and Back with and without the browser's cache of pages.
- A tracer that fails to load, and "Show alone" while the server is away and again once it's back.
- Memory, which stayed under 340 MB through 240 changes of the lone light and 900 of the sun.
- The sun at 1° and 90°, dragging it past the zenith and into the lake, shaky taps, and a drag that ends over a panel.

I found no wrong name and no new way to lose a page.

### Bugs, worst first

**1. While a spot is selected, dragging a slider up throws it to its lowest value.**
- Input: select the left sun dog, press "Mix clouds", and drag the knob of Plates 20 pixels to the right. Or, in a laptop's window of 1366 by 650, select it and drag the sun's slider 20 pixels to the right, with the mixer closed.
- Right: Plates goes from 3 to 5, and the sun from 20° to 24°, as they do with nothing selected.
- Seen: Plates goes 3, 4, 0, which takes the sun dogs' cloud away. The sun goes 20°, 20.5°, 1°. At the first step the inspector closes, and the slider jumps 176 pixels to the right while it's held.
- It happened in each of six tries, which include 1024 by 768 and 1440 by 790 with the mixer open, and a finger at 844 by 390. It didn't at 1920 by 950, nor at 1280 by 800 with the mixer closed.

**2. On a small phone on its side, "Show me" puts the arc behind its own advice.**
- Input: in a window 640 by 360, open the book, press "Hunt for it" on the sun dog and then "Show me", and tap the middle of the dashed ring.
- Right: the sun dog is in sight, and the tap selects it, as at 667 by 375. README.md says that the book says where to look, and that "Show me" turns to the arc.
- Seen: the advice covers the sun dog and nearly all of the ring, and the tap does nothing. A tap on the sliver of ring above the advice selects the 22° halo. She has to drag the sky to get at the arc.
- All 32 hunts end this way at that size, and Hint's ring is covered too. The sun dog's hunt also fails at 568 by 320 and 640 by 400.

**3. With larger text in the browser, a selected spot stays under the inspector.**
- Input: set Chromium's font size to Large (20 pixels), and click pixel 880, 410 of the opening sky. Or open a link to the parhelic circle at 37°, 19.8° in the opening view.
- Right: the ticket says that if the spot is "under the inspector, the view turns to it, as after a click". README.md says that the zoom buttons keep it "whole and clear of the inspector".
- Seen: the inspector begins at 834 and covers the whole ring, and the view doesn't turn. The clicked spot is still covered after two presses of +. At Very large (24 pixels), the dock also covers the + button, which README.md says is clear of the other controls.

### Small things, for the owner to decide

- **Two stories deny the arc that they're shown with, in gusty air.** On Frosty sunset with the sun at 36°, the spot 0°, 84° is "Circumzenithal arc", over "It vanishes once the sun is above 32°." With the sun at 53°, the spot 0°, 5° is "Circumhorizontal arc", over "It needs a sun above 58°". The names fit the routes.
- **The shore stops short in a very wide window.** At 3840 by 1000, in the widest view and facing the horizon 90° to the sun's right, the hills end in an upright edge, with none in the leftmost 560 pixels.
