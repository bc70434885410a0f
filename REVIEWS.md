# Reviews

## 2027-01-08, at 04da1d9

I drove the page from `stet build` in Chromium, with mouse, keys and touch.

- **The proved rules held.** On 300 random towns with Away blocks, settings and odd ids, the report's 5,088 rows, the time on the road and the lists of impossible encounters, long waits and unstaffed shops all matched a model that I wrote separately.
- **These were sound too:** drags through midnight, bursts of arrow keys, Undo, bad numbers and times, leaving a field in several ways, two tabs, a full store, an unreadable saved town, and deleting things while the report is open. So were files that were empty, cut short, doubled, nested or oddly named, and replacing a town and getting it back.

### Bugs

1. **Adding a block to a full lane erases 12:00–14:00 of it, without a word.** Four of the sample's six people have a full usual day. There's no empty space to draw in, so "+ Block" is the only way to add to it.
   - *Input:* In the sample, click Bram, and press "+ Block" on his usual day. Choose Away, type 20:00 and 21:00, and press Set times.
   - *Right answer:* He's away 20:00–21:00, and still works at Smithy 09:00–17:00. The designer asked for nothing at midday, and README.md has a block trim only those that it's dropped on.
   - *What it did:* His work became 09:00–12:00 and 14:00–17:00, and Problems gained "Smithy is unstaffed" for 12:00–14:00. The page never said that it had cut a block. Deleting the new block straight away leaves the same hole, and Undo mends it only by going back to before the block was added.

2. **A walk that going away cuts short is said to lead to a place that they never set off for.** It's only the wording, and the figures are right.
   - *Input:* In Pip's usual day, set Wander at Jetty to 10:00–10:15, and Wander at Square to 10:15–10:30. Add Away, 10:30–20:00, and open Pip's panel.
   - *Right answer:* "Walk to Jetty, 10:00–10:30". Pip is still on that walk at 10:30, and README.md says that going away drops the one that it was holding up.
   - *What it did:* It said "Walk to Square, 10:00–10:30", while the map had Pip "walking from Cottages to Jetty" at 10:00, 10:15 and 10:29.

### For the owner to decide

README.md names each of these gaps. I tried them, and they could hurt a designer.

- **"Always possible, within…" can be far too short when conditions change overnight.** Have Ann at Square 01:00–02:00 on an ordinary day and 22:00–23:00 in Rain, and Away otherwise. A 10-minute quest with her gets "Always possible, within 23 h 9 min". A player who comes at 01:51 on a dry day before a wet one waits 44 h 9 min.
- **A killed browser loses changes.** I added five people over 14 seconds, and killed it two seconds later. Four were gone.
- **A large town freezes the page.** With six conditions, an edit took 1.7 s for 100 people, 9 s for 300 and 41 s for 1,200 (an 880 KB file). The waits add up, so one second of a held arrow key (30 repeats) took 42 s with 100 people.
- **A download of over 1 MB can't be opened again.** The page warns of it, but the designer then has no backup that opens. I saw it with 3,000 people.
- **An older version of the page sets aside a town that has an Away block.** After one edit there, this version also opens on the edited sample, and gives no notice. The real town is only in the town's menu, as a download.
- **One minute of Away removes any walk.** End Bram's Sleep at 08:59, and add Away, 08:59–09:00. He gets from Cottages to Smithy in that minute, and not in 25, and the Smithy has "No gaps".
- **A missed block can go unlisted.** Split Bram's work into 09:00–09:05 and 09:05–17:00. He's on the road for all of the first, and Problems lists no missed block. It does still list the Smithy's gap.

## 2027-01-08, a second look, at 2cac116

I drove the page from `stet build` in Chromium, where the review above hadn't looked. The code is as it was then, so its bugs and gaps stand. I found no wrong window, wait or staffing figure.

- **The rest of the proved rules held.** On 210 random towns, all 2,691 entries of Problems and Set aside for flaws matched a model that I wrote separately. That covered 821 missed blocks, the reasons, the worst waits, and which days each summary picks out. So did who's where on the map, and "Can start now", at ten times of day in each town.
- **Some 5,300 random clicks, drags and keys caused no panic,** even with keys pressed during a drag. At 70 points along the way, a reload showed the same days and problems.
- **These were sound too:** Delete and Backspace in fields and dialogs, reordering conditions, casting among 86 people with some of one name, whole-day and one-minute blocks, a field that's changed from another tab, Back to a stale page, storage that throws, and dark mode. So were files in other encodings or with a repeated key, and odd names for a download. With 102 people, 48 quests and six conditions, the report opened in 4 s.

### Bugs

1. **After a second unreadable town, the menu downloads the first one in its place.** It should be rare, but the designer gets the wrong town with no warning, and the page has no way to the right one.
   - *Input:* In the browser's storage, set `town` to the sample, named "First" and with one block's activity as `"patrol"`, as a later version might save it. Load the page, and add a person. Do all that again with the name "Second". Then choose "Download the town that couldn't be read".
   - *Right answer:* Second, or both. The page has just said that it can be downloaded, and README.md says so of any saved town that's refused.
   - *What it did:* It gave Second until the person was added. After that it gave First, even after a reload. Second was still in storage, under `town.unread.2`.

2. **A click that changes nothing throws away all that could be redone.**
   - *Input:* In the sample, add three quests, and press Undo three times. Click Odile's usual Work at Tavern, and in its panel click Work, which is already chosen.
   - *Right answer:* Redo still brings back the three quests, since the designer has changed nothing.
   - *What it did:* Redo was disabled, and the quests were gone for good. Undo gained a step that does nothing visible. Pressing "Set times" with a block's times untouched adds such a step too.

3. **A long combination runs out of the Problems panel.** It's only the look.
   - *Input:* Add the conditions Snow, Bandit raid and Royal visit to the sample. Press "and 4 more" under The bribe's second problem, in a window 390 or 1,280 pixels wide.
   - *Right answer:* All of each combination can be seen, as in the report, which wraps them.
   - *What it did:* At 390, the last one ran off the screen at "Royal vis". At 1,280, two ran past the panel, and the side column scrolled sideways. With names of 30 letters, several were cut to the same words.

4. **The time on the ruler is cut off near midnight.** It's only the look, and 17:12 is whole.
   - *Input:* Move the ruler to 00:00 and to 23:59 in a window 390 pixels wide, and to 00:00 in one of 1,500.
   - *Right answer:* The whole time and its rounded label, as the ticket asks at 17:12.
   - *What it did:* At 390, the label lost its end and part of a digit, on either side. At 1,500, most of the hour was hidden behind "Everyone".

### For the owner to decide

README.md names each of these, and the review above didn't list them.

- **Switching a shop off and on again changes its hours, without a word.** The Bakery, open 06:00–14:00 and closed in Harvest fair, came back as 09:00–17:00 and never closed. Undo mends it.
- **A town with no places ignores a drag on a lane that says "Drag here to add a block".** That's where "Start an empty town" and adding a person lead. "+ Block" does say to add a place first.
- **A block can be listed as missed though its person works most of it.** Give Bram Wander at Square, 09:10–10:00, in Harvest fair. Problems says "Bram misses a block" for 09:00–09:10, while he works that block 10:17–17:00. No setting can set that aside while the day can happen.
