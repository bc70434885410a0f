# Townsfolk Daily Routines

An editor for the looping days of a game's townsfolk. It puts in the walks between places, and shows when shops are really staffed, when each quest's encounter is possible, and the longest that a player could wait for it, under every combination of rain and story events.

It's a web page with no server, written in Stet. Stet's pages are experimental, and this one has been tried only in Chromium.

    stet run --watch    # serves the page, and prints its address
    stet test           # runs the tests, some of them in Chromium
    stet prove          # proves the claims
    stet release        # writes the site to site/dist

## Using it

It opens on Wickerford, a sample town with a few flaws to mend.

- **Click a person** to unfold their usual day, and a lane for each condition. Drag a block to move it, an edge to resize it, or empty space to draw one. Drags and the arrow keys go by 15 minutes, and a block's panel takes exact times.
- **Switch conditions on** to see that kind of day, or open **Every combination** for them all.
- **Problems** lists impossible encounters, unstaffed shops and blocks that are never reached, each with its combinations. Click one to see that day.
- **The map** plays the day out. Drag a place to change the walks to it.
- The town is saved in the browser at each change, and can be downloaded and opened as JSON. Undo takes back the last 200 changes, until a reload or a change in another tab.

## What it decides where the brief is silent

- A person sets off when a block ends, so the walk eats into the next block. In a gap, they walk to the next block's place and wait there. Someone with no blocks on a day is out of town.
- A walk is a straight line on the map, of at least a minute. It's always finished, so one that's too long for its block makes the next one late.
- A condition holds for the whole day, and for the next while a player waits. Its blocks replace just the time that they cover, and the lower condition in the list wins.
- A block that's dropped on others in its lane trims them.
- Only someone who's working there staffs a shop.
- An encounter needs its whole length without a break. Its cast has to be awake unless the quest says otherwise. Anyone else at the place spoils "alone", even asleep.
- A wait lasts until the encounter can start, so the longest begins a minute after a last chance to start.
- A person or a place that a quest names can't be deleted until the quest is changed.
- There can be six conditions, which is 64 combinations. Every change checks them all again. With 64 of them, 30 people and 15 quests, that held up the page for about 0.6 seconds.

## What's proved

These hold for every town, of calls that return. The claims are in site/src/rules.

- **A walker is at neither end.** Every change of place has a walk, and the walker is at no place for all of its length, even past midnight. Nobody is at two different places in successive minutes. If their walks fit in a day, they're on the road for just as long as those add up to. (day, walking)
- **Encounters and waits wrap at midnight.** Given everyone's days, an encounter is called possible exactly when there's a minute at which it could start and run its whole length. No player waits longer than the longest wait, and one waits just that long. Each window is long enough and has the cast there throughout, and every possible start is in one. (encounter, marks, clock)
- **An impossible encounter is reported with its combination.** No combination is left out of the survey. One counts as a dead end exactly when the encounter can't start at any minute of that day, and each is in the list of problems. (survey, findings)
- **Staffing.** Given everyone's days, a shop is staffed at just the minutes when someone has arrived and is working there, and its gaps are the rest of its opening hours. (staffing)
- **A town holds together.** No lane has two blocks at once, and no block or quest names something that's gone. Laying a block down loses nothing but what's under it. (town, painting)

## What's only tested

- Building the days that those proofs start from: which blocks apply, the order of overrides, where free time is spent and how long a walk is. Generated routines are compared with a slow model that acts out four days a minute at a time, which also checks who counts as awake.
- The reason that's given for an impossible encounter, the sentence that sums up a problem's conditions, and which blocks are missed.
- All that the page draws and does. Page tests read back its figures, lists, bars and map, and try drags, keys, forms, files, a second tab and a phone's screen.

## Stet's parts

It uses the look, icons, tabs, menus, dialog, toasts, tooltips, shortcuts, MultiSelect, uploads' file button, extra/data_table, extra/undo, and extra/sortable with its `dragging`. These might have fitted, and were left:

- **extra/data_table for the timeline.** Its rows unfold into lanes and share a ruler and a playhead, and have nothing to sort. The report's tables do use it.
- **widgets/range_slider for blocks.** Its range can't wrap round midnight.
- **extra/zoomable for the map.** The whole town is always in view, and a drag there moves a place.
- **extra/panes.** The side column follows the window's width, and on a phone joins one scrolling column.
- **avatar.** It picks its own color, and here a designer chooses one that the map shares.
