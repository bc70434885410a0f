# Townsfolk Daily Routines

An editor for the looping days of a game's townsfolk. It puts in the walks between places, and shows when shops are really staffed, when each quest's encounter is possible, and the longest that a player could wait for it, under every combination of rain and story events.

It's a web page with no server, written in Stet. Stet's pages are experimental, and this one has been tried only in Chromium.

    stet run --watch    # serves the page, and prints its address
    stet test           # runs the tests, some of them in Chromium
    stet prove          # proves the claims
    stet release        # writes the site to site/dist

## Limits

- **A killed browser can lose up to a minute of changes.** The town is in the browser's ordinary storage.
- **A large town is slow to edit.** Every change checks every combination again, and the page waits for it, so Problems never lags behind the town. With six conditions that's up to a second for 30 people and 15 quests, about 3.5 seconds for 100 and 50, and 9 for 300 and 100. With three conditions, the town of 100 takes 0.6.
- **A missed block can be hidden by a like one beside it.** Blocks that touch and have the same activity and place count as one. So five minutes' work that's all spent on the road isn't listed if more work there follows. Staffing and encounters are right either way.
- **A wait supposes that its combination goes on holding.** A player who comes on a dry day and meets a wet one may wait longer than either day's figure, and longer than the quest's limit. The help says so, as does a line above the report if the town has any conditions.
- **An older version of the page doesn't know the settings.** It refuses a file that this one downloads, and drops them from the browser's town when it next saves.
- **Nor does it know Away.** It refuses a file that has an Away block. If the browser's town has one, it shows the sample, and offers that town as one that couldn't be read.

## Using it

It opens on Wickerford, a sample town with a few flaws to mend.

- **Click a person** to unfold their usual day, and a lane for each condition. Drag a block to move it, an edge to resize it, or empty space to draw one. Drags and the arrow keys go by 15 minutes, and a block's panel takes exact times. A person's panel lists their day with its walks, and a quest's lists its windows.
- **"+ Block"** adds a block in a lane's free time. In a full lane it only opens the new block's panel. Set times lays it down, as one step to undo, and leaving the panel first adds nothing. Adding a block must never cut others except at times that the designer chose.
- **Switch conditions on** to see that kind of day, or open **Every combination** for them all.
- **Show just one person** with the list at the timeline's top left, or from their panel, to have the shops and encounters right below their lanes. Choose Everyone to go back.
- **Problems** lists impossible encounters, waits that are too long, unstaffed shops and blocks that are never reached, each with its combinations. Click one to see that day.
- **The map** plays the day out. Drag a place, or move it with the arrow keys, to change the walks to it.
- **The town is saved** in the browser at each change. A name or a number is saved when you leave its field in any way, and times when you press Set times. If a save fails, the page says so, and the browser asks before you leave.
- **Download and Open** use JSON files of up to 1 MB, and the page asks before a file replaces the town. A download is indented unless that would take it over the limit, and the page warns if it's over anyway. If a file is refused, the page says which part of it is wrong, and how.
- **Undo** takes back the last 200 changes, until a reload or a change in another tab. Whatever leaves the town as it was adds no step, and keeps all that can be redone. A tab that has slept through another's change catches up at its next edit, and asks for that edit again.

## Being away

A block is Sleep, Work, Wander or **Away**. Change one to Away in its panel. It goes in any lane, and is dragged, trimmed, overridden, saved and undone like the others.

- **An Away block has no place.** For all of its time its person is off the map, and can't staff a shop, be in an encounter or spoil "alone".
- **Time away holds only as much travelling as fits in it.** Every change of place takes its full walk, and going away never ends or drops one. The walk to the next place starts as the time away does, or once an earlier walk is over. Coming back to the same place takes none.
- **While they're away, no walk is drawn or counted.** What's left when they're back is drawn, on the map too, counts as "On the road", and can make them miss a block.
- **A gap before an Away block is spent away too.** A gap after one is spent at the next block's place.
- **Someone who's away for a whole day is out of town on it.**
- **It's never a missed block,** and deleting a place never takes it along.
- **A block that's changed from Away** gets the place that a new block would. A town with no places refuses that, and says why.
- **A file is refused** if an Away block has a place, or another block has none.

These must always hold:

- Nobody is counted at any place while they're away.
- Nobody gets from one place to another in less time than the walk takes.
- A town with no Away blocks opens as it did before there were any, with the same days, windows, waits, staffing and problems.

## Saying what's intended

There are four settings. They're part of the town, so they're saved, downloaded and undone with it. The sample has none, and nor has a town from before there were any.

- **Which days can happen,** under the pencil beside the conditions. A rule says that one condition comes "never with" another, which works both ways, or "only with" it, which works one way. A combination can happen if it breaks no rule. A repeated rule is refused, and so is one between a condition and itself.
- **When a quest is on offer,** in its panel. Each condition is needed, ruled out or neither. A quest that isn't on offer is never among those that "can start now".
- **When a shop is closed,** in its panel. It's closed all day when any of its chosen conditions holds. People and encounters there carry on.
- **The longest acceptable wait,** in a quest's panel, from 0 to 1,439 minutes. A longer wait is a flaw, and an equal one isn't. Nor is an impossible encounter also a long wait.

A flaw is **set aside** on a day that can't happen, or else where its quest isn't on offer or its shop is closed. Those are in a folded list under Problems, with their combinations and that reason. Only problems are red, or count in badges. A condition that holds on no day that can happen is a problem too, as is a quest that's on offer on no such day, and those are never set aside.

A problem's summary picks out just its combinations among those that can happen, and names no condition that it can do without. The timeline and the report keep all their rows and figures, and mark those that can't happen, aren't on offer or are closed. A condition can't be deleted while a rule, a quest or a shop names it.

These must always hold:

- Under each combination, every flaw is either a problem or set aside for a true reason, never both and never neither.
- An impossible encounter is reported with its combination, whatever is set.
- No setting changes anyone's day, or any window, wait or staffed time.

## What it decides where the brief is silent

- A person sets off when a block ends, so the walk eats into the next block. In a gap, they walk to the next block's place and wait there. Someone with no blocks on a day is out of town, and their row tells that apart from being away all day.
- A walk is a straight line on the map, of at least a minute. It's always finished, so one that's too long for its block makes the next one late. Someone whose walks add up to more than a day never arrives anywhere, away or not.
- Each walk is rounded by itself. So going by way of a missed block's place, which is two walks, can take a minute less than the straight line does.
- What's drawn of a walk is named for the place that they're walking to in its last drawn minute. One that lasts all day has no last minute, and is named for where their blocks have them at 23:59.
- The map has a road for each walk that any part of is drawn, and for every walk of someone who never arrives.
- A new block is a Wander, so a town needs a place before any can be added, even one that's to be Away. In a full lane its panel suggests 12:00–14:00, and closes if its person, place or condition goes.
- A block is missed if its person is on the road for all of it. For that, blocks that touch and have the same activity and place count as one, and the parts that an override leaves count separately.
- A condition holds for the whole day, and for the next while a player waits. Its blocks replace just the time that they cover, and the lower condition in the list wins.
- A block that's dropped on others in its lane trims them. What the arrow keys take it over comes back as it moves on, unless something else was changed meanwhile.
- Only someone who's working there staffs a shop.
- An encounter needs its whole length without a break. Its cast has to be awake unless the quest says otherwise. Anyone else at the place spoils "alone", even asleep.
- A wait lasts until the encounter can start, so the longest begins a minute after a last chance to start.
- A person or a place that a quest names can't be deleted until the quest is changed.
- There can be six conditions, which is 64 combinations.
- A quest's red badge counts the days on which it's impossible, and an amber one those with too long a wait. In the report they're out of the days that can happen and have it on offer, and "Always possible, within…" is said of those days too. That ends "with no wait" if none of them has one.
- A quest's long waits have one entry in Problems, and one in Set aside for each reason. Each gives the worst wait of its own combinations.
- A row that can't happen and is also closed, or not on offer, has both marks. A quest that's on offer "can start now" even on a day that can't happen.
- A wait's limit is typed as "22 h 7 min", "22:07" or a number of minutes. A blank one is no limit.
- A place that stops being a shop forgets when it was closed, as it does its hours.
- Showing just one person isn't saved. It passes to a person who's added, and ends if they're deleted or another town is opened.

## What's proved

These hold for every town, under every combination of its conditions. The claims are in site/src/rules, in the files named in brackets.

**They all suppose that the same day repeats.** Nothing is proved, or worked out, about a wait, a walk or an encounter that runs past midnight into a day with other conditions. A player can then wait longer than the page says.

- **Everyone in town has one day, and it follows their blocks.** A condition's block beats the usual day's, and of two conditions the one lower in the list wins. A gap is spent at the next block's place, or away if that block is Away. Someone is out of town exactly when they have no blocks that day, or are away for all of it. (plan, day)
- **Nobody is anywhere while they're away.** They aren't on the road, staff no shop, are in no encounter and spoil nobody's "alone". Time away is never a missed block. In a town with no Away blocks, nobody is ever away. (day, encounter, staffing)
- **A walk takes its full time, with the walker at neither end, away or not.** Every change of place takes a walk, which lasts as long as the straight line on the map, to the nearest minute and at least one. It's due as their blocks name the new place, or as a time away before that starts. It begins then, or when the walk before it is over. The walker is at no place until it ends, even past midnight. Someone who has more than a day of walks never arrives. (day, walking)
- **Nobody outruns a walk.** Someone who's at one place and later at another has had the whole walk's time in between. If their blocks name a third place meanwhile, that's proved of each walk on the way, and not of the straight line. (day)
- **Encounters and waits wrap at midnight.** An encounter is called possible exactly when it could run its whole length in one place. The longest wait is exact: some player waits that long, and none waits longer. (encounter, marks, clock)
- **Windows are whole.** Each is long enough, has the cast there throughout, and is neither cut short nor listed twice. An encounter can start exactly when it would fit in a window. It's listed under "Can start now" exactly when it can start and is on offer. (encounter, survey)
- **An impossible encounter is reported with its combination.** Every combination is checked. A quest is listed as impossible under just those in which it can never start, with a true reason. That's a problem if the day can happen and has the quest on offer, and otherwise it's set aside. (encounter, survey, promises)
- **Long waits are reported.** A quest has one exactly when it's possible and its longest wait is over its limit. Where one entry covers several combinations, its "worst" is the longest of their waits. (survey, promises)
- **A shop is staffed just while someone has arrived and is working there.** The rest of its opening hours are its gaps, with no minute listed twice. It's listed as unstaffed under just the combinations that leave a gap. (staffing, survey, promises)
- **A block is listed as missed exactly when its person is on the road for all of it, with two exceptions.** Blocks that touch and have the same activity and place count as one, so a short one can go unlisted. And each piece that an override leaves of a block counts by itself, so one piece can be listed though they get to another. (day, promises)
- **Every flaw is a problem or set aside, never both and never neither.** It's set aside exactly when its day breaks a rule, or else its quest isn't on offer or its shop is closed. That's the reason given, and the report marks its row the same way. A quest's badges count only its problems. A town with no settings has nothing set aside. (intent, triage, promises)
- **Settings that leave no day are reported.** A condition is reported exactly when no day with it can happen, and a quest exactly when no day that offers it can. The ordinary day can always happen. (intent)
- **A quest's settings don't change its encounter.** Its offer and its wait's limit change neither when it can start nor its longest wait. That no setting changes anyone's day is only tested. (encounter)
- **Nothing is listed twice.** That goes for problems, for what's set aside for each reason, and for the combinations of each. (findings, triage, promises)
- **A summary is exact.** One such as "On every day with Rain" fits just its problem's combinations, among the days that can happen, and names no condition that it could do without. (causes)
- **A town holds together.** No lane has two blocks at once, and no block, quest or setting names something that's gone. An Away block has no place, and every other block has one. (town)
- **A change loses nothing else.** A block that's laid down takes only the time under it in its lane. Deleting a person, a place or a condition takes only its own blocks along, so a place takes no Away block. Any other change to one part leaves the rest alone, and a refused change alters nothing. (town, painting)
- **The times that "+ Block" picks cut no other block.** It finds some exactly when the lane isn't full. That the page then waits for Set times is only tested. (defaults)
- **A real change is never taken for none.** Two towns count as the same only if they differ in nothing but the order of their blocks, or of the conditions that a shop or a quest names. That Undo then gains no step, and Redo loses none, is only tested. (town, parts)
- **These changes are refused only for good reason.** A person or a place can be deleted exactly when no quest names it, and a condition exactly when no rule, quest or shop does. A rule is refused exactly when it's a repeat, is about one condition or names one that's gone. A block is refused exactly when it names something that's gone, is Away and has a place, or isn't and has none. (town)
- **A dragged block starts on the nearest quarter of an hour, and keeps its length.** A dragged edge leaves the other edge where it was. It lands on the nearest quarter of an hour too, unless the block ends up 15 minutes or less, or a whole day. Where it stops in those cases, and when they arise, is only tested. (reshaping)

### Where the proofs stop

They're about the answers that the rules work out. None says that the page gives the rules the right town or the right drag, or that it draws and words their answers rightly. Saving, files and Undo aren't proved either.

Checking every combination, and sorting the flaws into problems and what's set aside, is proved to finish without a crash, given enough memory and stack. For the rest, such as summaries and edits, the proofs say that an answer is right, and not that there always is one.

## What's checked at run time

A town that's read from a file or from the browser's storage is checked against the rules of a town as it's read, and refused if it breaks one. So is a file with a field that a town doesn't have. Someone who's named twice in a cast is read as being in it once. The latest saved town that was refused can be downloaded from the town's menu, to be mended by hand, even after an edit or a reload. Earlier ones stay in the browser's storage.

## What's only tested

- That a problem is summed up whenever it can be. That's tried on every set of days under three conditions, whichever of them can happen.
- That a town with settings has just the days, windows, waits and staffing that it has without them. That's compared on random towns.
- That a file from before there were Away blocks opens as the same town, with the same problems.
- The place that a block gets when it stops being Away, what a walk is named, the total of "On the road", and that the map has no road for a walk that's all spent away.
- The words that say what's wrong with a file, and which settings are named when a condition can't be deleted.
- The number of days that a report's badge is out of, and which days its "within" is taken over.
- The order of the problems, a shop's total of unstaffed minutes, and how far along the road a walker is on the map.
- Where a drag stops an edge or draws a new block, that the arrow keys give back what they pass over, reading and writing times and lengths, dropping a cast's repeats, and what a new part starts as.
- All that the page draws and does. Page tests read back its figures, lists, bars and map, and try drags, keys, forms, settings, showing one person, adding to a full lane, files old and new, saving, towns that can't be read, Undo and its limit, edits that change nothing, a second tab that's awake or behind, a full store and a phone's screen.

A claim can be wrong too, so the rules are also compared with a slow model, which acts out three days a minute at a time and calls none of their code (model.tests). They have to agree on everyone's day, and on every window, wait, reason, shift, missed block, problem, badge and flaw that's set aside. The random towns have places anywhere on the map, blocks at any minute, and up to four people and three conditions, with and without settings and Away blocks.

## Stet's parts

It uses the look, icons, tabs, menus, dialog, toasts, tooltips, shortcuts, MultiSelect, uploads' file button, extra/data_table, extra/undo, and extra/sortable with its `dragging`. These might have fitted, and were left:

- **extra/data_table for the timeline.** Its rows unfold into lanes and share a ruler and a playhead, and have nothing to sort. The report's tables do use it.
- **widgets/range_slider for blocks.** Its range can't wrap round midnight.
- **extra/zoomable for the map.** The whole town is always in view, and a drag there moves a place.
- **extra/panes.** The side column follows the window's width, and on a phone joins one scrolling column.
- **MultiSelect for a shop's closings and a quest's offer.** There are six conditions at most, so they're all shown, and an offer has three choices for each.
- **avatar.** It picks its own color, and here a designer chooses one that the map shares.
