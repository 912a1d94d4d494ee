# Reviews

## 2027-01-08, of commit 31239f5

I read the program and ran its build in Chromium, at 1280 by 800 unless I say otherwise. A spot is its bearing from the sun and its height.

I tried links at the limits of the weather and the view, damaged links, links pasted over a hint or a dialog, several tabs at once, a refused clipboard, full storage, a phone on its side, and about 1,000 random clicks, keys and pastes. I also ran the tracer by itself on grids of 4,000 to 16,000 spots on each of the six days, to compare early verdicts with finished ones. What that turned up, I tried again on the page.

### Bugs, worst first

**1. Links that are opened together lose pages of the book.**
- Input: with an empty book, open these two in two tabs at once, as "Open all" does with a folder of bookmarks. They're the ticket's sun dog and rainbow.

      #sky=05030301000000010000000000003440000000000000000000000000000000000000000000003a400000000000005a403333333333333940cdcccccccccc3340000000000000f03f0073756e5f646f67451f2e09
      #sky=00000000000007010000000000002840000000000000000000000000008066400000000000003a400000000000005a4000000000008066400000000000803d40000000000000f03f007072696d6172795f626f77baf4600a

- Right: the book has both. The ticket says that a find goes into her book, and that "Opening a link never loses or replaces a page of her book."
- Seen: both tabs say "New in your field book", but the book has 1/32, with no warning. The saved book held the rainbow, and 10 ms later held only the sun dog. The rainbow's row goes back to "Add to book".
- It happened in 15 of 35 tries with two links, and in 30 of 35 with four, where up to two pages went. With the tabs opened 0.3 s apart it didn't happen in 20 tries. In 10 more tries, a page that was in the book beforehand always stayed, though a new one was lost in 7.

**2. A spot goes on reading "Empty sky" after rays have reached it.**
- Input: mix plates 5 and no other cloud, with gusts 1 and the sun at 20°. Select 120°, 14° before the sky has 3 million rays, and let it finish. Select that spot again and press "Show alone". Move the sun away and back, select the spot as early as before, and let the sky finish.
- Right: with that light alone, README.md says that the inspector says "yet" while more rays are to come, and that the first to arrive gets its row chosen. Alone or not, a finished sky shouldn't deny rays that it has.
- Seen: both times it reads "Empty sky. No ray has come this way." from 3,040,000 rays on, and still does beside "20,000,000 rays traced". Another click on the same pixel gives "Too faint to name", Plates, 1-3-2-4-1-2. No name or page is at stake.

### Known gaps, for the owner to decide

**A link that's copied after "See it again" can lose the arc's name, even if the arc had earned it easily.** README.md had this only for an arc that just earns it.
- In the finished South Pole, select 26°, 14°. It's "Lowitz arc", 61%, at five times the least brightness. Press "See it again" on its card, and copy the link while the inspector reads "Lowitz arc 61%".
- The friend waits for the whole sky, 25 s here, and gets "Too faint to name", 12%, and no page. The ticket says that she "sees the arc that I found, under its name". Diamond dust's 22° halo at 28°, 40° does the same.
- On the six days it's 100 of the 14,010 named spots that I tried.

**A very early click can name and collect light that's well under the limit.** README.md had this only for an arc that's very near it.
- Press "Behind" and then "South Pole", and within 0.2 s click 143°, 46° (pixel 451, 218). It reads "Subhelic arc" and goes in the book. In the finished sky that spot's brightness is 0.074, against a limit of 0.12, and it's "Too faint to name".
- It's rare: four neighboring spots of some 2,700 that are named early on that day. A click after 0.4 s got the right verdict, and the subhelic arc does earn its name elsewhere in that sky.

**On a phone on its side, a find that's almost overhead stays under the inspector.** In a window 667 by 375, a link to South Pole's 90°, 87° in the Overhead view leaves the whole ring covered. README.md names this gap only for zooming.
