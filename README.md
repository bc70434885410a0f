# Townsfolk Daily Routines

This page is for the designers of an open-world game, who give each townsperson a looping day of sleeping, working and wandering. It puts in the walks between places. Then it shows when shops are really staffed, when each quest's encounter is possible, and the longest that a player could wait for it, under every combination of rain and story events.

## Start it

The page is written in Stet, and has no server. Run this in the project's folder, and open the address that it prints:

    stet run --watch

A first visit opens Wickerford, a sample town with a few flaws to mend. To get it back later, choose "Open the sample town" in the town's menu.

## Find a problem and mend it

1. **Read Problems,** below the map. One of its five entries says that “Sweethearts” is impossible "On every day with Harvest fair, but not Rain", since "The best chance lasts 29 min, and it needs 30 min". That quest needs Marta and Bram alone together.
2. **Click Marta** to unfold her usual day, and a lane for each condition.
3. **Click her Work at Square in the Harvest fair lane.** That opens its panel, and switches the fair on. Her row now shows the cause. She works until 18:00 and reaches the Orchard at 18:31, and Bram leaves it at 19:00.
4. **Change Until from 18:00 to 17:45, and press Set times.** Sweethearts leaves Problems, and the other four entries stay. Its row shows that at the fair it's possible 18:16–19:00, with a longest wait of 23 h 45 min.
5. **Open Every combination** to check the other days. The badge of Sweethearts says "Always possible, within 23 h 45 min".

If a flaw is intended, such as a shop that shuts for the fair, a [setting](#settings) moves it out of Problems. "How it works", at the top of the page, lists the drags and keys.

## The rules

### What must always hold

- Nobody gets from one place to another in less time than the walk takes.
- Nobody is counted at any place while they're walking or away.
- Days and waits wrap round midnight.
- An impossible encounter is reported with its combination, whatever is set.
- Under each combination, every flaw is either a problem or set aside for a true reason, never both and never neither.
- No setting changes anyone's day, or any window, wait or staffed time.
- Adding a block never cuts others, except at times that the designer chose.
- Older files and saved towns still open, even from before there were settings or Away blocks.

### Days and conditions

- A block is Sleep, Work, Wander or Away, and goes in any lane. An Away block has no place, and its person is off the map for all of it.
- A town can have six conditions, which make 64 combinations. A condition holds for the whole day. Its blocks replace just the time that they cover, and the condition that's lower in the list wins.
- In a gap, a person walks to the next block's place and waits there. A gap before an Away block is spent away.
- Someone is out of town on a day if they have no blocks then, or are away for all of it. Their row says which.

### Walks

- Every change of place takes a walk, which is a straight line on the map and lasts at least a minute. Each walk is rounded by itself, so going by way of a missed block's place can take a minute less than the straight line does.
- A person sets off when a block ends, so the walk eats into the next block. A walk is always finished, so one that's too long for its block makes the next one late.
- Time away hides as much walking as fits in it, and never ends or drops a walk. The walk to the next place starts as the time away does, or once an earlier walk is over. Coming back to the same place takes none. Only what isn't hidden is drawn, and counts as "On the road".
- Someone whose walks add up to more than a day never arrives anywhere, away or not.
- A block is missed if its person is on the road for all of it, so an Away block never is. Blocks that touch and have the same activity and place count as one, and the pieces that an override leaves count separately.
- What's drawn of a walk is named for the place that they're walking to in its last drawn minute. One that lasts all day is named for where their blocks have them at 23:59.
- The map has a road for each walk that any part of is drawn, so a walk that's all spent away has none. Someone who never arrives has a road for every walk.

### Shops and encounters

- A shop is staffed only by someone who's working there.
- An encounter needs its whole length without a break. Its cast has to be awake unless the quest says otherwise. Anyone else at the place spoils "alone", even asleep.
- A wait lasts until the encounter can start, so the longest begins a minute after a last chance to start.
- The map lists a quest under "Can start now" only if it's on offer, but does so even on a day that can't happen.

### Settings

Four settings say what's intended. They're saved, downloaded and undone with the town. The sample has none, and nor does an older town.

- **Which days can happen** is set under the pencil beside the conditions. A rule says that one condition comes "never with" another, which works both ways, or "only with" it, which works one way. A combination can happen if it breaks no rule. A repeated rule is refused, and so is one between a condition and itself.
- **When a quest is on offer** is set in its panel. Each condition is needed, ruled out or neither.
- **When a shop is closed** is set in its panel. It's closed all day when any of its chosen conditions holds, and people and encounters there carry on. A place that stops being a shop forgets this, and its hours.
- **The longest acceptable wait** is set in a quest's panel, from 0 to 1,439 minutes. It's typed as "22 h 7 min", "22:07" or a number of minutes, and a blank is no limit.

### Flaws and problems

- A flaw is an impossible encounter, a wait that's over its limit, an unstaffed shop or a missed block. A wait that equals its limit isn't one, and an impossible encounter isn't also a long wait.
- A flaw is set aside on a day that can't happen, or else where its quest isn't on offer or its shop is closed. It's then in a folded list under Problems, with that reason. Every other flaw is a problem. Only problems are red, or count in badges.
- A condition that holds on no day that can happen is a problem too, as is a quest that's on offer on no such day. Those are never set aside.
- A flaw is listed with its combinations, and a click on one shows that day. A problem's summary picks out just its combinations among those that can happen, and names no condition that it can do without.
- A quest's long waits have one entry in Problems, and one in Set aside for each reason. Each gives the worst wait of its own combinations.
- The timeline, under One day, and the report, under Every combination, keep all their rows and figures. They mark a row that's closed or not on offer. The report also marks one that can't happen, so a row there can have both marks, while the timeline says that once, above its rows.
- A quest's red badge counts the days on which it's impossible, and an amber one those with too long a wait. In the report they're out of the days that can happen and have it on offer, and "Always possible, within…" is said of those days too. That ends "with no wait" if none of them has one.

### Editing

- Drag a block to move it, an edge to resize it, or empty space to draw one. Drags and the arrow keys go by 15 minutes, and a block's panel takes exact times. A place is moved on the map by a drag or the arrow keys.
- A block that's dropped on others in its lane trims them. What the arrow keys take it over comes back as it moves on, unless something else was changed meanwhile.
- A new block is a Wander, so a town needs a place before any can be added. A block that's changed from Away gets the place that a new block would. A town with no places refuses that, and says why.
- "+ Block" adds a block in a lane's free time. In a full lane it only opens the new block's panel, which suggests 12:00–14:00. Set times lays the block down, as one step to undo. Leaving the panel first adds nothing, and the panel closes if its person, place or condition goes.
- A person or a place can't be deleted while a quest names it, nor a condition while a rule, a quest or a shop does. Each takes its own blocks along, so a place takes no Away block.
- Undo takes back the last 200 changes, until a reload or a change in another tab. Whatever leaves the town as it was adds no step, and keeps all that can be redone.

### What's shown

- The switches for the conditions choose the day that the timeline shows and the map plays out. A person's panel lists their day with its walks, and a quest's lists its windows.
- The list at the timeline's top left, or a person's panel, shows just that person, with the shops and encounters right below their lanes. Choosing Everyone goes back. The choice isn't saved. It passes to a person who's added, and ends if they're deleted or another town is opened.

### Saving and files

- The town is saved in the browser at each change. A name or a number is saved when you leave its field in any way, and times when you press Set times. If a save fails, the page says so, and the browser asks before you leave.
- A tab that has slept through another's change catches up at its next edit, and asks for that edit again.
- Download and Open use JSON files of up to 1 MB, and the page asks before a file replaces the town. A download is indented unless that would take it over the limit, and the page warns if it's over anyway.
- A town from a file or from the browser's storage is checked as it's read, and refused if it doesn't [hold together](#whats-proved). So is a file with a field that a town doesn't have. The page says which part of a file is wrong, and how. Someone who's named twice in a cast is read as being in it once.
- The latest saved town that was refused can be downloaded from the town's menu, to be mended by hand, even after an edit or a reload. Earlier ones stay in the browser's storage.

## What's proved

These hold for every town, under every combination of its conditions, so long as the same day repeats. The claims are in site/src/rules, in the files named in brackets.

- **Everyone in town has one day, and it follows their blocks,** with overrides and gaps as the rules say. Someone is out of town exactly when they have no blocks that day, or are away for all of it. (plan, day)
- **Nobody is anywhere while they're away.** They aren't on the road, staff no shop, are in no encounter, spoil nobody's "alone" and miss no block. Without Away blocks, nobody is ever away. (day, encounter, staffing)
- **Nobody outruns a walk, away or not.** Each change of place has its walk, which begins when the rules say and lasts as long as the straight line, to the nearest minute and at least one. The walker is at no place until it ends, even past midnight, and someone with over a day of walks never arrives. If their blocks name a third place on the way, this is proved of each walk, and not of the straight line. (day, walking)
- **Encounters, windows and waits are exact, across midnight too.** An encounter is called possible exactly when it could run its whole length in one place. Each window has the cast there throughout, is long enough, and is neither cut short nor listed twice. An encounter can start exactly when it fits in one, and is under "Can start now" exactly when it's also on offer. Some player waits the longest wait, and none waits longer. A quest's offer and limit change neither when it can start nor that wait. (encounter, marks, clock, survey)
- **A shop is staffed just while someone has arrived and is working there.** The rest of its opening hours are its gaps, with no minute listed twice. (staffing)
- **Every flaw is listed, under just the combinations that have it.** That goes for all four kinds, with missed blocks counted as the rules for walks say. The reason for an impossible encounter is true, and an entry's worst wait is the longest of its combinations'. No flaw, and no combination of one, is listed twice. (day, encounter, survey, findings, promises)
- **Every flaw is a problem or set aside, never both and never neither.** It's set aside exactly when the rules say, for a true reason, and a quest's or a shop's row in the report is marked the same way. A quest's badges count only its problems, and a town with no settings has nothing set aside. (intent, triage, promises)
- **Settings that leave no day for a condition or a quest are reported,** and no others are. The ordinary day can always happen. (intent)
- **A summary is exact.** One such as "On every day with Rain" fits just its problem's combinations, among the days that can happen, and names no condition that it could do without. (causes)
- **A town holds together.** No lane has two blocks at once, and no block, quest or setting names something that's gone. An Away block has no place, and every other block has one. (town)
- **A change loses nothing else.** A block that's laid down takes only the time under it in its lane, and a deletion takes only its own blocks along. Any other change to one part leaves the rest alone, and a refused change alters nothing. (town, painting)
- **Deleting something, or adding a rule or a block, is refused only for good reason.** That's exactly when the rules say, or when the town would no longer hold together. (town)
- **The times that "+ Block" picks cut no other block.** It finds some exactly when the lane isn't full. (defaults)
- **A real change is never taken for none.** Two towns count as the same only if they differ in nothing but the order of their blocks, or of the conditions that a shop or a quest names. (town, parts)
- **A dragged block starts on the nearest quarter of an hour, and keeps its length.** A dragged edge leaves the other where it was. It lands on the nearest quarter of an hour too, unless the block ends up 15 minutes or less, or a whole day. (reshaping)

The proofs are about the answers that the rules work out. None says that the page gives the rules the right town or the right drag, or that it draws and words their answers rightly.

Checking every combination, and sorting the flaws into problems and what's set aside, is proved to finish without a crash, given enough memory and stack. For the rest, such as summaries and edits, the proofs say that an answer is right, and not that there always is one.

## What's only tested

- **All that the page draws and does is only tested,** including saving, files old and new, Undo and the wait for Set times. Page tests read back its figures, lists, bars and map. They try drags, keys, forms, a second tab, a full store, unreadable towns, a phone's screen and the example above.
- **Some answers have tests and no proof.** They are a walk's name and road, how far along it a walker is, why someone is out of town, the totals on the road and unstaffed, the order of the problems, and the days that a report's badge is taken over.
- **So do some edits.** They are where a drag stops an edge or draws a block, what the arrow keys give back, the place of a block that stops being Away, what a new part starts as, reading and writing times, dropping a cast's repeats, and what a refusal says.
- **Settings are tested to change no day, window, wait or staffing,** by comparing random towns with and without them.
- **A problem is tested to be summed up whenever it can be,** on every set of days under three conditions.

A claim can be wrong too, so the rules are also compared with a slow model, in model.tests. It acts out three days a minute at a time, and calls none of their code. The two have to agree on every day, window, wait, reason, shift, flaw and badge, on random towns of up to four people and three conditions, with and without settings and Away blocks.

## Limits

- **A wait supposes that its combination goes on holding.** Nothing is worked out about a wait, a walk or an encounter that runs into a day with other conditions. A player who comes on a dry day and meets a wet one may wait longer than either day's figure, and longer than the quest's limit. The help says so, as does a line above the report if the town has any conditions.
- **A missed block can be hidden by a like one beside it.** Five minutes' work that's all spent on the road isn't listed if more work there follows. Staffing and encounters are right either way.
- **A large town is slow to edit.** Every change checks every combination again, and the page waits for it, so Problems never lags behind the town. With six conditions that's up to a second for 30 people and 15 quests, about 3.5 seconds for 100 and 50, and 9 for 300 and 100. With three conditions, the town of 100 takes 0.6.
- **A killed browser can lose up to a minute of changes,** since the town is in its ordinary storage.
- **An older version of the page knows neither the settings nor Away.** It refuses a file that this one downloads, and drops the settings from the browser's town when it next saves. If that town has an Away block, it shows the sample, and offers the town as one that couldn't be read.
- **A long combination runs out of Problems.** The report wraps it, and shows all of it.
- **The ruler's time is cut off near midnight.**
- **A drag on a lane does nothing in a town with no places.** "+ Block" does say to add one first.
- **The page has been tried only in Chromium,** and Stet's pages are experimental.

## Working on it

    stet test       # runs the tests, some of them in Chromium
    stet prove      # proves the claims
    stet release    # writes the site to site/dist

In site/src, rules/ works out the answers, state/ has what the page remembers, and views/, panels/ and map/ draw it. A behavior's tests sit beside the rule or the view that they read, and those of the keys, Undo, saving and files are in state/. The page tests share the helpers in pages.tests.

Of Stet's parts, the page uses the look, icons, tabs, menus, dialog, toasts, tooltips, shortcuts, MultiSelect, uploads' file button, extra/data_table, extra/undo, and extra/sortable with its `dragging`. These might have fitted, and were left:

- **extra/data_table** draws the report, but not the timeline. Those rows unfold into lanes, share a ruler and a playhead, and have nothing to sort.
- **widgets/range_slider** can't wrap round midnight, as a block has to.
- **extra/zoomable** isn't needed for a map that's always all in view, where a drag moves a place.
- **extra/panes** doesn't suit a side column that follows the window's width, and on a phone joins one scrolling column.
- **MultiSelect** picks a cast, but not a shop's closings or a quest's offer. There are six conditions at most, so they're all shown, and an offer has three choices for each.
- **avatar** picks its own color, and here a designer chooses one that the map shares.
