# Reviews

## 2027-01-09, at 3bb4824

There are two bugs, both in the party's panel. None was found in the animals' rules, the net, the scoop or the logbook's figures.

### What was tried
- **The built page in Chromium,** by mouse, touch and keys, in windows from 320 to 1,920 wide. That took in hiding and scooping again and again, Take all out and Put back in 17 windows (no button moved), picking marks until they left the chart, keys behind the field guide, starting again, 1,998 fish on a pile of 3,600 shrimp, and 600 random keys, clicks, zooms and resizes. Nothing panicked. The GPU was in software, so a real one's frame rate is still unmeasured.
- **The animals alone,** for two hours on the opening reef, and for twenty minutes each with no fish, with 1,998 goatfish or mixed fish on a growing pile of shrimp, and with 1,998 sergeants let go far out at sea. No shrimp fled for over 6 seconds, no octopus went over 38 without a pounce, and no fish stayed a stray.
- **The proved rules,** by the project's audits, on four new seeds of ten minutes each that mix netting, putting back, hiding, scooping and both paces. In ten minutes of the opening reef, no pounce landed twice.

### Bugs
**1. On a small phone that's held sideways, the party's panel covers the octopus and most of the reef.**
- Input: open the page on a touch screen of 667 by 375. Press 2, or tap Shrimp, and tap the middle of the window. The middle is also covered at 640 by 360, 568 by 320, 704 by 390 and 640 by 480, but not at 705 by 390.
- Right: the octopus that's being followed is in sight, and the tap hides 12 shrimp, as on a larger or an upright phone. Watching a party is what the page is for, and the camera keeps it in the middle.
- Seen: the panel is 651 wide, and reaches from the title down to the toolbar, with the octopus and its fish behind it. The tap lands on the panel's table, and hides nothing. The hint lies over the table's third row. Only 23% of the window is open reef, all round the edges, and the panel has no button to shut it.

**2. When the party's panel has to scroll, the Took column is cut off.** This needs scroll bars that take up room, as desktop Chromium's did here.
- Input: open the page at 1366 by 625, press P and 6, press T twenty times, press P, and wait four seconds. The party then has 14 fish. At 1280 by 750 it took 80 presses, and 19 fish. At 1280 by 450 it happens as the page opens, with 4 fish.
- Right: each fish's Took can be read beside its Helped. Those two say who's a freeloader, and README.md says that you can read what the octopus remembers of each fish.
- Seen: the heading reads "To", and the column is blank but for a sliver of a freeloader's red badge. The table can be scrolled sideways, but in a large party the bar for that is under the last fish, out of sight. On a phone 320 wide the column is cut off too.

### For the owner to decide
Each of these looks deliberate, but could surprise a viewer.
- **The scoop can say "Scooped up no shrimp." with shrimp drawn in its ring.** One way is README.md's open question: five fleeing shrimp were in the ring, and none was taken. The other is to pause, hide shrimp on open sand, and scoop at the same place. All 12 are still drawn in the middle of the ring, but they count as being in crevices that are over three meters away.
- **Start again and a reload lose the logbook and the bucket,** with no question and no way back. The field guide doesn't say so beside its buttons.
- **A freeloader can last over a minute** with no meddling at all. Two did in ten minutes of the opening reef, and the longest lasted 86 seconds.
- **A tap on an octopus can pick another party,** if one of that party's fish is nearer to the tap. That happened for 153 of 12,540 taps that were 0.3 meters from an octopus's middle.
- **The diary names another finder only if there's just one.** Otherwise it says "4 others signaled there too.", while README.md says that it tells who they were.
