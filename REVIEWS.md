# Reviews

## 2027-01-08, at 04da1d9

I drove the page from `stet build` in Chromium, with mouse, keys and touch.

- **The proved rules held.** On 300 random towns with Away blocks, settings and odd ids, the report's 5,088 rows, the time on the road and the lists of impossible encounters, long waits and unstaffed shops all matched a model that I wrote separately.
- **These were sound too:** drags through midnight, bursts of arrow keys, Undo, bad numbers and times, leaving a field in several ways, two tabs, a full store, an unreadable saved town, and deleting things while the report is open. So were files that were empty, cut short, doubled, nested or oddly named, and replacing a town and getting it back.

### Bugs

1. **Adding a block to a full lane erases 12:00–14:00 of it, without a word.** Four of the sample's six people have a full usual day. There's no empty space to draw in, so "+ Block" is the only way to add to it.
   - *Input:* In the sample, click Bram, and press "+ Block" on his usual day. Choose Away, type 20:00 and 21:00, and press Set times.
   - *Right answer:* He's away 20:00–21:00, and still works at Smithy 09:00–17:00. The designer asked for nothing at midday, and README.md has a block trim only those that it's dropped on.
   - *What it did:* His work became 09:00–12:00 and 14:00–17:00, and Problems gained "Smithy is unstaffed" for 12:00–14:00. The page never said that it had cut a block. Deleting the new block straight away leaves the same hole, and Undo mends it only by going back to before the block was added.

2. **A walk that going away cuts short is said to lead to a place that they never set off for.** It's only the wording, and the figures are right.
   - *Input:* In Pip's usual day, set Wander at Jetty to 10:00–10:15, and Wander at Square to 10:15–10:30. Add Away, 10:30–20:00, and open Pip's panel.
   - *Right answer:* "Walk to Jetty, 10:00–10:30". Pip is still on that walk at 10:30, and README.md says that going away drops the one that it was holding up.
   - *What it did:* It said "Walk to Square, 10:00–10:30", while the map had Pip "walking from Cottages to Jetty" at 10:00, 10:15 and 10:29.

### For the owner to decide

README.md names each of these gaps. I tried them, and they could hurt a designer.

- **"Always possible, within…" can be far too short when conditions change overnight.** Have Ann at Square 01:00–02:00 on an ordinary day and 22:00–23:00 in Rain, and Away otherwise. A 10-minute quest with her gets "Always possible, within 23 h 9 min". A player who comes at 01:51 on a dry day before a wet one waits 44 h 9 min.
- **A killed browser loses changes.** I added five people over 14 seconds, and killed it two seconds later. Four were gone.
- **A large town freezes the page.** With six conditions, an edit took 1.7 s for 100 people, 9 s for 300 and 41 s for 1,200 (an 880 KB file). The waits add up, so one second of a held arrow key (30 repeats) took 42 s with 100 people.
- **A download of over 1 MB can't be opened again.** The page warns of it, but the designer then has no backup that opens. I saw it with 3,000 people.
- **An older version of the page sets aside a town that has an Away block.** After one edit there, this version also opens on the edited sample, and gives no notice. The real town is only in the town's menu, as a download.
- **One minute of Away removes any walk.** End Bram's Sleep at 08:59, and add Away, 08:59–09:00. He gets from Cottages to Smithy in that minute, and not in 25, and the Smithy has "No gaps".
- **A missed block can go unlisted.** Split Bram's work into 09:00–09:05 and 09:05–17:00. He's on the road for all of the first, and Problems lists no missed block. It does still list the Smithy's gap.
