# Reviews

These say what was found at the time. All four bugs have since been mended, and so have the stray clicks on Colors and "Back to now". README.md says what holds today.

## 2027-01-09, after Undo

Two small bugs. Neither breaks one of SPEC.md's three rules, or loses anything that's kept.

Each case begins with a first visit at 1280 by 720, under reduced motion, so it's paused at 02:54.

### Bugs

**1. When two recalls flag the same flour, it can go back the way that the second notice came.**

- Input: in the chart, tap the bead for "25 kg from Alder Farm to Elm Mill at 02:48". Press "Recall that sack", and play.
- Right answer: Elm Mill's 74.2 kg goes back to Barley Farm. README.md says that "goods go back the way that the first notice came", and that several recalls can run at once. Barley Farm's notice reaches the mill at 02:56, and Alder Farm's at 02:57.
- What it did: at 02:57 the amber van sets out for Alder Farm. If the lab's sack is recalled first and the bead second, the notices come at the same times, and the mill's flour goes to Barley Farm.
- Of the 3,306 ways to recall two of a first visit's sacks at 02:54, 162 send some flour back by the later notice.

**2. After Start over, "Every gram accounted for" can go on showing the old valley's figures.**

- Input: slide all bins to "never". Tap Nettle Stores, and slide it to "every 14 deliveries". Reload. Choose Start over and Market towns.
- Right answer: 874,066 g in bins and vans, 625,118 g sold and 0 g swept out. No bin in this valley has ever been emptied, and another reload shows those figures.
- What it did: it shows 877,147 g, 621,737 g and 300 g, just as before Start over. Above that, Housekeeping says that the shops sold 625 kg. It stays wrong until Play is pressed.

### For the owner to decide

I saw each of these. README.md or a ticket allows it, but it could cost a trainee something.

- **A full valley can make a removal final while Undo is still on offer.** With 28 open, remove Elm Mill and build a shop. Undo says that the valley is full. Removing the shop to make room takes the offer, and Elm Mill is gone for good.
- **A business can come back without its own setting.** Set Dove Mill to every 2 deliveries, and remove it. Move the slider for all bins one step and back, and undo. The mill is at every 6. The ticket asks both for "as it was" and for later changes to stay.
- **A second tab can wipe a drawn network without a word.** Open two tabs, and remove two mills in one. Choose Phone in the other, and what's kept is Market towns again.
- **Start over doesn't ask if only bins were set,** though it drops each bin's own setting and the table of recalls.
- **A new season empties the table of recalls with no warning beforehand,** even while it's open. In a full valley, about 60 rows went after an hour.
- **A kept network that can't be read is overwritten by the first change.** With its last character missing, one press of Phone replaced all 28 businesses.
- **A road between close neighbors can hardly be removed.** With a mill and a shop whose yards just overlap, six of seven taps along their road removed a business. The road is hidden under the yards too.
- **Returned flour is drawn once for each recall that flags it.** In bug 1, at 03:04, both farms have a heap of three sacks. Only 74 kg has come back, and none of it to Barley Farm.

### What I tried, and found sound

- 150 random games, with 3,670 recalls among building, moving, joining, removing and undoing. I checked the flags, weights and stops at a notice against an audit of my own, and read back what would be kept after each move. A twin of each game, with 33,408 removals undone at once in all, ended with the same lots and network.
- In Chromium, on its software GPU: Ctrl+Z with Caps Lock, a Russian layout, no focus, and a menu or dialog open. Double clicks on a business and on Undo. The offer at eight sizes from 320 by 568 to 1920 by 1080. Storage that's refused.
- An hour and three quarters of one season, sped up, and then looking back at its first recall. A whole season with 28 businesses and 348 roads. A drill took 2 seconds for the market towns, and 24 for that valley.
- I didn't try a real GPU, a touch screen or another browser.

## 2027-01-09, a second look

This one looked where the first didn't: at previews, touch, stray clicks, the table of recalls, trials, and losing the GPU or the connection. It found two more small bugs. Both are in what's shown, and neither breaks one of SPEC.md's three rules. The code hasn't changed, so the two above still stand.

Cases begin as above, and I saw each in Chromium.

### Bugs

**1. A preview leaves out any flour that another recall has flagged, even once that recall is over.**

- Input: press "Recall that sack". In the chart, point at the bead for "25 kg from Alder Farm to Elm Mill at 02:43".
- Right answer: Elm Mill's bin and the loads that it has sent since that sack went in show as part of the preview, as they do before the button is pressed. The key says that pointing "turns blue every lot that recalling it would flag", and README.md says "to see in blue what it would flag".
- What it did: the card says "flag 135 kg", but only the sack's own thread is blue. The rest stays amber, just like the flour that this sack never touched, so the trail seems to end at the mill.
- It's the same at 03:22, when the recall is over and the card says 234 kg. It's also the same while another recall is in focus, and the first one's flour is dimmed.

**2. The same flour can be 8.4 kg on its card and 8.5 kg in the panel.**

- Input: play until 03:31, and pause. In the chart, pick "8.4 kg from Gorse Bakery to Lark Stores at 03:29", which is still on its van, and recall it.
- Right answer: one weight throughout. The load is 8,450 g and hasn't been blended, and README.md rounds a flagged weight "with a half going up", so that's 8.5 kg.
- What it did: the card says "flag 8.4 kg". The panel then says "8.4 kg from Gorse Bakery", and under that "8.5 kg flagged".
- It's rare. Five loads that leave by 07:54 are described a tenth too low in this way.

### For the owner to decide

Nothing rules these out, but each could cost a trainee something. A recall can't be taken back, which makes the first three matter more.

- **A click that closes Colors also acts on what's under it.** On the chart, it recalled a delivery. With Remove taken up, it removed Elm Mill. A click that closes Start over's menu recalled nothing.
- **A double click on "Back to now" can recall a sack.** The button goes at the first click, and the second lands on the beads under it. At 02:54 it recalled Alder Farm's sack of 02:51.
- **A finger can't preview a delivery in the chart.** Holding one on a thread shows no card, and lifting it recalls the delivery. At 390 by 800 the threads are a few pixels apart, so a trainee learns which one they hit only afterwards.
- **Sorting by "Bins emptied" puts the most frequent emptying next to "never".** The order is every 2, 3, 4, 6, 9 and 14 deliveries, then "every delivery", then "never".
- **A road that's let go off the map can join a business that's out of sight.** Zoom in once, drag a road from Elm Mill and let go at the chart's top edge, 590 pixels from the left. Elm Mill now supplies Juniper Bakery, and the browser keeps that.

### What I tried, and found sound

- 3,326 random moves on the built page, by mouse, emulated touch and keyboard, at four sizes. Nothing threw an error. After each move, the balance and the recall's parts added up, and what was kept named the businesses on the map.
- Among those moves, 123 recalls flagged what their cards had said, 26 reloads gave back the same businesses, and 50 watched trials ended on their listed figures. The valley came back as it was after each trial.
- By touch: a pinch that starts on a business, a shaky tap, a canceled one, and a two-finger tap with Remove.
- Crashing the GPU's process during a recall, after which both pictures came back. Starting a drill with the server gone, which says so, and works once it's back. Twelve drills that were stopped and four that finished left no worker behind.
- Scrolling to all 40 rows of a long table of recalls, at 1280 and 390 pixels wide.
- An hour and a half with no bin emptied and no inspector, sped up, and then recalling several of the season's first sacks at once. One flagged 81,668.5 kg, and a frame took 13 ms without its drawing.
- I didn't try a real GPU, a real touch screen, a screen reader or another browser.
