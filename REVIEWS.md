# Reviews

## 2027-01-09, after Undo

Two small bugs. Neither breaks one of SPEC.md's three rules, or loses anything that's kept.

Each case begins with a first visit at 1280 by 720, under reduced motion, so it's paused at 02:54.

### Bugs

**1. When two recalls flag the same flour, it can go back the way that the second notice came.**

- Input: in the chart, tap the bead for "25 kg from Alder Farm to Elm Mill at 02:48". Press "Recall that sack", and play.
- Right answer: Elm Mill's 74.2 kg goes back to Barley Farm. README.md says that "goods go back the way that the first notice came", and that several recalls can run at once. Barley Farm's notice reaches the mill at 02:56, and Alder Farm's at 02:57.
- What it did: at 02:57 the amber van sets out for Alder Farm. If the lab's sack is recalled first and the bead second, the notices come at the same times, and the mill's flour goes to Barley Farm.
- Of the 3,306 ways to recall two of a first visit's sacks at 02:54, 162 send some flour back by the later notice.

**2. After Start over, "Every gram accounted for" can go on showing the old valley's figures.**

- Input: slide all bins to "never". Tap Nettle Stores, and slide it to "every 14 deliveries". Reload. Choose Start over and Market towns.
- Right answer: 874,066 g in bins and vans, 625,118 g sold and 0 g swept out. No bin in this valley has ever been emptied, and another reload shows those figures.
- What it did: it shows 877,147 g, 621,737 g and 300 g, just as before Start over. Above that, Housekeeping says that the shops sold 625 kg. It stays wrong until Play is pressed.

### For the owner to decide

I saw each of these. README.md or a ticket allows it, but it could cost a trainee something.

- **A full valley can make a removal final while Undo is still on offer.** With 28 open, remove Elm Mill and build a shop. Undo says that the valley is full. Removing the shop to make room takes the offer, and Elm Mill is gone for good.
- **A business can come back without its own setting.** Set Dove Mill to every 2 deliveries, and remove it. Move the slider for all bins one step and back, and undo. The mill is at every 6. The ticket asks both for "as it was" and for later changes to stay.
- **A second tab can wipe a drawn network without a word.** Open two tabs, and remove two mills in one. Choose Phone in the other, and what's kept is Market towns again.
- **Start over doesn't ask if only bins were set,** though it drops each bin's own setting and the table of recalls.
- **A new season empties the table of recalls with no warning beforehand,** even while it's open. In a full valley, about 60 rows went after an hour.
- **A kept network that can't be read is overwritten by the first change.** With its last character missing, one press of Phone replaced all 28 businesses.
- **A road between close neighbors can hardly be removed.** With a mill and a shop whose yards just overlap, six of seven taps along their road removed a business. The road is hidden under the yards too.
- **Returned flour is drawn once for each recall that flags it.** In bug 1, at 03:04, both farms have a heap of three sacks. Only 74 kg has come back, and none of it to Barley Farm.

### What I tried, and found sound

- 150 random games, with 3,670 recalls among building, moving, joining, removing and undoing. I checked the flags, weights and stops at a notice against an audit of my own, and read back what would be kept after each move. A twin of each game, with 33,408 removals undone at once in all, ended with the same lots and network.
- In Chromium, on its software GPU: Ctrl+Z with Caps Lock, a Russian layout, no focus, and a menu or dialog open. Double clicks on a business and on Undo. The offer at eight sizes from 320 by 568 to 1920 by 1080. Storage that's refused.
- An hour and three quarters of one season, sped up, and then looking back at its first recall. A whole season with 28 businesses and 348 roads. A drill took 2 seconds for the market towns, and 24 for that valley.
- I didn't try a real GPU, a touch screen or another browser.
