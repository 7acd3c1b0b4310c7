# Reviews

## 2027-01-09, at 3bb4824

There are two bugs, both in the party's panel. None was found in the animals' rules, the net, the scoop or the logbook's figures.

### What was tried
- **The built page in Chromium,** by mouse, touch and keys, in windows from 320 to 1,920 wide. That took in hiding and scooping again and again, Take all out and Put back in 17 windows (no button moved), picking marks until they left the chart, keys behind the field guide, starting again, 1,998 fish on a pile of 3,600 shrimp, and 600 random keys, clicks, zooms and resizes. Nothing panicked. The GPU was in software, so a real one's frame rate is still unmeasured.
- **The animals alone,** for two hours on the opening reef, and for twenty minutes each with no fish, with 1,998 goatfish or mixed fish on a growing pile of shrimp, and with 1,998 sergeants let go far out at sea. No shrimp fled for over 6 seconds, no octopus went over 38 without a pounce, and no fish stayed a stray.
- **The proved rules,** by the project's audits, on four new seeds of ten minutes each that mix netting, putting back, hiding, scooping and both paces. In ten minutes of the opening reef, no pounce landed twice.

### Bugs
**1. On a small phone that's held sideways, the party's panel covers the octopus and most of the reef.**
- Input: open the page on a touch screen of 667 by 375. Press 2, or tap Shrimp, and tap the middle of the window. The middle is also covered at 640 by 360, 568 by 320, 704 by 390 and 640 by 480, but not at 705 by 390.
- Right: the octopus that's being followed is in sight, and the tap hides 12 shrimp, as on a larger or an upright phone. Watching a party is what the page is for, and the camera keeps it in the middle.
- Seen: the panel is 651 wide, and reaches from the title down to the toolbar, with the octopus and its fish behind it. The tap lands on the panel's table, and hides nothing. The hint lies over the table's third row. Only 23% of the window is open reef, all round the edges, and the panel has no button to shut it.

**2. When the party's panel has to scroll, the Took column is cut off.** This needs scroll bars that take up room, as desktop Chromium's did here.
- Input: open the page at 1366 by 625, press P and 6, press T twenty times, press P, and wait four seconds. The party then has 14 fish. At 1280 by 750 it took 80 presses, and 19 fish. At 1280 by 450 it happens as the page opens, with 4 fish.
- Right: each fish's Took can be read beside its Helped. Those two say who's a freeloader, and README.md says that you can read what the octopus remembers of each fish.
- Seen: the heading reads "To", and the column is blank but for a sliver of a freeloader's red badge. The table can be scrolled sideways, but in a large party the bar for that is under the last fish, out of sight. On a phone 320 wide the column is cut off too.

### For the owner to decide
Each of these looks deliberate, but could surprise a viewer.
- **The scoop can say "Scooped up no shrimp." with shrimp drawn in its ring.** One way is README.md's open question: five fleeing shrimp were in the ring, and none was taken. The other is to pause, hide shrimp on open sand, and scoop at the same place. All 12 are still drawn in the middle of the ring, but they count as being in crevices that are over three meters away.
- **Start again and a reload lose the logbook and the bucket,** with no question and no way back. The field guide doesn't say so beside its buttons.
- **A freeloader can last over a minute** with no meddling at all. Two did in ten minutes of the opening reef, and the longest lasted 86 seconds.
- **A tap on an octopus can pick another party,** if one of that party's fish is nearer to the tap. That happened for 153 of 12,540 taps that were 0.3 meters from an octopus's middle.
- **The diary names another finder only if there's just one.** Otherwise it says "4 others signaled there too.", while README.md says that it tells who they were.

## 2027-01-09, again, at 353217f

This review looked where the one above didn't. There are two more bugs, both in how the logbook fits a phone. No wrong count or broken rule was found. The code hasn't changed, so the two bugs above still stand.

### What was tried
- **The built page in Chromium,** with emulated phones and a software GPU that drew only for screenshots.
  - Input: pinches, two-finger taps, long presses, swipes in the panels, a drag that ends on a panel, two mouse buttons at once, the order of Tab, and keys after the focused button has gone.
  - Windows: tablets, phones with the browser's bars taken off their height, a 24-pixel font, and forced colors.
  - Runs: the field guide's experiment, figures of four and five digits, six messages in a row, and losing the GPU twice, once with none to be had for four seconds. Over ten minutes of reef time with the logbook open, the heap went from 12 to 13 MB. Nothing panicked.
- **What the page says of the animals,** on the opening reef. In five minutes, goatfish were right 94% of the time and wrasses 55%, and 1,944 of 1,960 swings landed. Of 2,387 blocks that were measured, 82% turned the shrimp by more than a right angle. In twenty minutes, each of the 1,887 crevices was pounced on, so there's no place where hidden shrimp are never found.

### Bugs
**1. On a small phone that's held sideways, the logbook's table is hidden behind its own headings.**
- Input: open the page on a touch screen of 640 by 280, which is a phone of 640 by 360 less 80 pixels for the browser's bars. Tap Logbook, and scroll down to the table. It's the same at 667 by 280, and worse at 568 by 260.
- Right: each row can be scrolled into sight and read, and its Take all out and Put back can be tapped. README.md says that the logbook scrolls on a narrow screen, and Put back is the only way to get netted fish back. It works at 750 by 300.
- Seen: the part that scrolls is 33 pixels high, and the headings stay over 31 of them. So the figures and buttons pass through a slit of two pixels, and none can be read. At 667 by 300 the slit is 22 pixels, or half a row.

**2. On a phone that's 412 wide, the field guide's own experiment ends with two figures printed over each other.**
- Input: open the page on a touch screen of 412 by 800, and tap Logbook. After a minute, take all the sergeants out, and tap Faster. When the octopuses' Ate is 1,000 or more, put the sergeants back. Here that was at 4:50, with 1,019.
- Right: "was 1,019" can be read under the octopuses' Ate, which is the figure that the guide says to compare. The goatfish's Ate, 534, can be read in the next row.
- Seen: "was" stands alone, and "1,019" is drawn on top of "534", which garbles both. It didn't happen in 16 other windows from 320 to 1,920 wide, among them 402 and 414, so the widths may differ with the font.

### For the owner to decide
- **The octopuses end up eating better with no fish at all.** With every fish taken out at 1:20, their Ate fell from 878 to 614, and then settled near 1,000. Left alone, it stayed near 850. With just the sergeants out it was also near 1,000, so in the long run the logbook shows an octopus gaining next to nothing from its partners.
- **A phone has no diary, and no counts under the title.** README.md doesn't say so. A viewer at 390 by 780 who robs a scout can see its record fall, but never "Mora was wrong: nothing there."
- **Zooming can let go of the party.** It's enough for a pinch's second finger to move one pixel after the first has lifted, or for a trackpad to scroll one pixel sideways. Follow brings it back.
- **On a full chart, a click on the middle of a flag can pick the next mark.** With marks at 10:00 and 10:10, a click four pixels right of the first one's pole, inside its flag, picked 10:10.
- **With forced colors on a light ground, the chart can hardly be read.** Its key is all black, and its labels and the sergeants' line are nearly white on white.
