# Geyser Watcher’s Notebook

This is a notebook for park volunteers who watch geysers. They note each eruption, and the hours when someone was there. The notebook sorts short eruptions from long ones, learns the wait that follows each, and works out which gaps probably hide one that nobody saw. It posts a window in which visitors can expect the next eruption, and keeps score of its earlier windows.

It's a web page with no server, so the notes stay in the browser. It's written in Stet, whose pages are experimental, and it has only been tried in Chromium.

## Get a first window

Run `stet run --watch` in this folder, and open http://127.0.0.1:8080. That needs Node 22.15 or later. A first visit has two made-up geysers to play with. A geyser of your own needs three watched waits before it has a window, so this example gives it three from yesterday.

1. Press **Start your own**, name the geyser Beehive, and press **Save**.
2. Press **Watch hours**. Say that you arrived yesterday at 9:00 AM and left yesterday at noon, and press **Save**.
3. Press **Eruption**, say that it began yesterday at 9:00 AM, and press **Save**. Do the same for 10:00 AM, 11:00 AM and noon. The board says "No window just now", since yesterday's is long gone.
4. Press **It’s erupting!**, wait a few seconds, and press **It has stopped**.

The board now has a window from 58 to 62 minutes after that eruption began, and says "Learned from 3 watched waits". If it began at 2:00 PM, the window is "2:58 PM – 3:02 PM".

At a real geyser, press **Start watching** when you arrive, time each eruption as in step 4, and press **End watch** when you leave. If a window opens and nothing plays, press **Still here**. **Days** shows what was seen and what was probably missed, **Waits** what's been learned, and **Score** how each window fared. You can correct or cross out an entry in the **Logbook**. **Visitor sign** shows only the boards, and follows what's noted in other tabs of the same browser.

## What is proved, and what is only tested

A wait runs from the start of one eruption to the start of the next. A minute is watched if a watch that isn't crossed out covers it. A live watch is one that was begun with **Start watching** and hasn't been ended.

**An interval that includes unwatched time is never used as a certain single wait.** It's proved that a wait is certain just when it lies between neighboring eruptions, was watched for every minute, and has times that can't be off by more than a quarter of it. For approximate times, the watch has to run from the earliest that the first could have been to the latest for the second. It's proved that each such wait counts once, and that a new window is worked out from them as the first two rules under "Windows" say. It's only tested that about nine in ten new waits fall in their window.

**A missed eruption is inferred only within unwatched time.** It's proved that each one is inside its gap at an unwatched minute, that two in a gap are at least three quarters of the shortest certain wait apart, and that no window counts from one. It's only tested that they're found at all, and that their number and times are sensible.

**Past predictions are scored using only the entries that existed when they were made.** It's proved that a notebook's lines are only ever added to, and that each window is saved on its line, from just the entries that stood at that moment. It's proved that each window that went up before it opened is on the scorecard once, that no wait is scored twice, and that "Hit", "Early" and "Late" mean what "The score" says. A window is proved to get one of those whenever it's certain, unless it was replaced before it opened or is a "Second window". That's only tested if its own eruption has since been corrected to a later time. So are the totals, and the reason that's given for not scoring any other window.

**A live watch grows only by a press. Unless someone says that they stayed, it never covers a window that passed in silence, or more than two silent hours.** It's proved that starting one makes no minute watched, that each press carries it on only as "Live watches" says, and that no press changes any other entry. It's proved that a watch can always be ended, even on a clock that has been set back. A lapsed watch is proved to stay lapsed until its end is moved, the clock is set back, or a backup continues the notebook with lines from before it lapsed. It's only tested that the desk asks, that a watch doesn't lapse too soon or grow by the clock or by a refused eruption, and what becomes of a window that leaves the board before it closes or goes up after it has.

**The board says that a geyser hasn't played yet only if someone has watched since it last did, and never that it played unseen while someone was there.** It's proved when the board says "Overdue", whether it otherwise has a rough time, what that time is, and which past eruptions it supposes. It's only tested that a rough time changes nothing else, and how it's worded.

**A few odd lengths should never make a geyser's short and long eruptions count as one kind.** This is only tested, on drawn notebooks and simulated seasons, and it has exceptions under "Limits". It's proved that the line between the kinds has at least three timed eruptions on each side, lies halfway between the nearest two, and depends on the lengths alone. An eruption's kind is proved to be its side of the line.

**Opening a backup loses none of our notes, and a press on one device never lengthens a watch that was started on another.** It's proved that every line of ours stays, that each real notebook in the backup either comes in with all its windows or is left for pooling, and that no watch becomes live, stops being live or has its last press moved. It's proved that a backup is refused just when a real geyser's stopwatch is running, and that nothing is downloaded then. It's only tested which geyser a backup's lines go to, that later backups bring the rest of a watch's hours, and that restoring one of their watches doesn't make it live.

**Pooling never counts a minute that nobody noted as watched, changes a posted window, or posts one in the past.** That's proved. It's also proved that pooling posts at most one window, from all the entries that then stand, and that it changes nothing if it's refused. It's proved that sorting accounts into eruptions loses none, takes two for one only if they're close, lets no two close ones stand, and has a better account give way only if it could also be the next eruption. The rest of "Pooling" and "Two accounts of one eruption" is only tested. That includes three promises:
- Someone's hours never come without the eruptions that they noted in them, unless those are crossed out.
- Two devices that have pooled each other's latest notes have the same eruptions and watched hours, and pooling them again changes nothing.
- Shortening an eruption never crosses out another that's then well apart from it.

It's also proved when an entry, a correction or an Undo is refused, and what a correction does to a live watch, as "Entries" gives them. That a geyser isn't removed without a yes is proved from Stet's experimental model of a page.

The proofs are about the functions in site/src/rules, for calls that return. It's only tested that the page gives them the right notebook and time, saves what they did, and draws what they say. So are the forms, the clock and the guard against second taps.

## The rules

### Entries

- Times are to the minute, on the device's clock.
- An eruption is accepted just when it's over, and isn't close to one that's already noted. Two are close if they overlap or begin within two minutes, allowing for any give or take. A watch's hours are accepted just when they're past, and no more than 24.
- A correction or an Undo is refused if its entry has been corrected, crossed out or restored in the meantime, as from another tab. Crossing out, which is how a new entry is undone, is always allowed, since it can be taken back.
- Correcting a live watch leaves its end alone, unless it's given another, which ends it. If it has ended in the meantime, neither the correction nor its Undo makes it live again. One that was crossed out while live is restored live, unless another has been started since.
- A timed eruption isn't an entry until its stopwatch is stopped. The board stops saying "Erupting now" after an hour, or twice the geyser's third longest eruption if that's more.
- Within one second, a second tap or click on the same spot doesn't press a different button, if either is on the desk, its two forms or the pooling question. The same spot is within 40 pixels each way. Keys aren't held back, and nor is a second tap on the same button.

### Windows

- A window counts from the last eruption that was seen, and comes from the last 60 certain waits after its kind. After an untimed eruption, it uses the waits of both kinds. There's a window just when there are three or more such waits.
- It spans their middle nine tenths, widened by any give or take, and by a margin that narrows as more are seen. Its best guess is the middle wait.
- A window changes only when an entry is written. One that has opened stays on the board until its own eruption is corrected, a later one is noted, or too few waits are left to support it. One that went up only after it had opened follows the entries.

### Missed eruptions

- Missed eruptions are put a believable wait apart. Where that can't be done, each unwatched stretch of two waits or more is still given its eruptions.
- A gap of more than about 25 waits gets no count of them.

### The score

- A posted window never changes, but its verdict follows today's entries. So crossing out a watch can take a miss off the score, and so can crossing out the window's own eruption and typing it in again a minute later.
- A window is scored only if it went up before it opened. It isn't scored if an approximate time straddles its edge, or if a correction replaced it before it opened.
- "Hit" means that the very next eruption came after the window went up, was watched for all the way, and certainly fell inside it. "Early" means the same of one that was certainly before it opened. "Late" means that it was watched from its own eruption to its end, and none came. All three count from the time that the window gave for its own eruption, even if that's been corrected since.
- A correction or a crossing out can give one wait several windows. The board shows the latest. The first that can be scored keeps its verdict, and any other that could be is listed as "Second window".
- A window is out of date, and isn't scored, if another eruption turns out to have come before it went up, or if it went up on a clock that was set back to before its own eruption. If its own eruption is moved to after it went up, the window belongs to the wait that this eruption ended.

### Live watches

- A live watch counts up to its last press. **Still here** and **I never left** carry it on to now, if it began within 24 hours.
- Unless it has lapsed, it's also carried on by **End watch**, by starting or stopping the stopwatch, and by typing in an eruption from its last press on, in its volunteer's name. It isn't carried on by **Missed the end**, a correction, an entry in another name, or a stopwatch that's merely running.
- It lapses after two silent hours, after 24 in all, or when a window closes with no press since it opened. The desk then asks whether its volunteer stayed, until someone answers. Eruptions can still be noted meanwhile.
- A window that has opened still counts if somebody else's entry brings it down. If its own eruption is corrected, the corrected window counts in its place. One that goes up after it has closed counts too, as when a stopwatch was left running through it.
- **End watch** asks too, if the window has opened with no press since. **I never left** then ends the watch now, and **End it there** ends it at its last press.

### After a window has closed

For these rules alone, a volunteer is taken to be there still until their live watch ends or lapses.

- The board says "Overdue" if someone has been there for every minute since the window's own eruption could have begun, unless the stopwatch is timing a later one.
- Otherwise it supposes that the geyser played at the best guess, and adds the usual wait to give a rough time, such as "Perhaps around 11:00 AM". The usual wait is the middle one of the last 60 certain waits of both kinds, or the longer of two in the middle.
- A rough time stays up for a quarter of the usual wait after it, in whole minutes rounded down. Then another usual wait is added, up to three in all. So with a best guess of 10:00 and a usual wait of an hour, it's 11:00 until 11:15, then 12:00 until 12:15, and then 1:00 until 1:15. The board lists every eruption that it supposes, and a time on another day has its date.
- The board says "No window just now" after the third, while the stopwatch is running, or if someone was there at the minute of any eruption that it would suppose.
- A rough time is worked out afresh from the entries and the clock. It's never written down, posted as a window, scored or learned from, and never makes a watch lapse.

### Short and long

- The line between short and long goes at the biggest jump in length that leaves two clear groups. Where that would take the edge off a bunch, and there's a bigger gap beside the bunch, it goes in the gap. A geyser whose lengths make one bunch has no line.
- Where there are more than two bunches, it goes between the two that hold the most eruptions, and a tie goes to the shorter. Two that are too close to tell apart count as one.
- Stray lengths beyond those two have no say in the line. They count as short or long by their side of it, and their waits are still learned from.
- Lengths that were rounded to 5, 10, 15 or 30 seconds are sorted as if each could be anywhere within its step, so the line goes where the fewest eruptions are. It takes two pairs of lengths that are a step apart to show rounding, so forty of 1:00 and forty of 1:30, with nothing else, are two kinds.
- Where lengths show rounding to the half minute, two peaks are two kinds, and the line goes at the dip between them. The lower peak needs five eruptions and a quarter as many as the tallest, and the dip may have three quarters as many as the lower. The peaks must differ by a quarter of the longer length. So eighteen of 1:00, seven of 1:30, fifteen of 2:00 and six of 2:30 have a line at 1:45. A line that the other rules found stays, unless it sets apart fewer eruptions than the lower peak has.

### Backups

- **Download a backup** keeps the notes, or carries them to another device. It's refused while a real geyser's stopwatch is running.
- **Open a backup** adds a geyser that's new to us, and brings a notebook up to date if theirs continues it. Both come line for line, with their score. Such a geyser is known by an eruption that both notebooks have, or else by its name.
- If two notebooks have the same name, ignoring capitals, and have gone different ways, the page shows what theirs would add and change. So it does if theirs changes our live watch. It offers **Pool the notes** or **Keep both**, and closing the question leaves that geyser alone.
- If there's nothing new, it doesn't ask. It still notes when their entries last changed, so that an older change can't undo them.
- A copy that **Keep both** made is brought up to date by later backups, so remove it to be asked again.
- Made-up geysers are never pooled. One isn't added if it's here already, by its name or its first line.
- However a backup comes in, and even if it's our own, its live watch arrives as hours up to its last press. Ours stays on the desk. If they've crossed ours out or given it another end, those hours are taken as they left them, and ours goes on as a new entry from its last press.

### Pooling

- Their eruptions and watch hours come in, with their observers and notes, and their windows don't. Watches that meet or overlap are unbroken, and a minute between them stays unwatched.
- Pooling is refused while any of their notes that would come in isn't over by this device's clock, or was last changed at a time still to come.
- The board is brought up to date once, and a new window is dated at the moment of pooling. Our stopwatch is left alone.
- An entry is the same entry on every device, and the later change to it wins, whole. Within one minute, the entry that has been changed more often wins, and then crossing out. A change always wins over the one that it was made to, even on a clock that has been set back.
- A press that makes a live watch grow is a change to it. Ending one at its last press isn't.
- Any tie that's left, here or between accounts, is settled arbitrarily, but in the same way on every device.

### Two accounts of one eruption

- Pooled accounts that are close count as one eruption. The one with the smaller give or take stands, then a timed one, then the earlier, then the shorter. The **Logbook** lists the rest as "Other account". For the score and a live watch, taking theirs counts as correcting ours.
- An account that's close to two eruptions goes with the earlier, and can't stand if it's close to the account that stands for the later. So if Ada's stopwatch ran from 7:59 for 70 minutes, and Bo timed 8:00 and 9:00, both of his stand.
- Crossing out an eruption crosses out its other accounts too. So does a correction, for any that would otherwise stand in its place, or that it's moved away from. They stay crossed out after an Undo.
- A correction that leaves the start as it was lets any account that's no longer close stand as its own eruption. An Undo makes it an other account again.
- A correction that both shortens an eruption and moves it counts as the one and then the other. So if Ada corrects her 65-minute 7:00 to 2:00 at 7:01, Bo's 8:00 stands. If she corrects her 8:00 to a slightly shorter one at 8:10, his 8:01 is crossed out, since it was the move that parted them.

## Limits

### Keeping watch

The page can't know who is really there. The first four of these can teach a false wait, which correcting the watch's hours in the **Logbook** puts right.

- **Anyone's press counts as the watcher's.** If Ada leaves without ending her watch, Bo's press carries it on unless it has lapsed, and an eruption that came in between goes unnoticed.
- **Only a window or two hours make a watch lapse.** So the two hours are all that's left if she pressed in the window and then went, or if there's no window on the board. One that goes up later takes no hours from her watch.
- **Answers and typed hours are believed,** whoever gives them. So are hours that an earlier version saved, and a watch that it put on the wrong desk.
- **A time that's typed in the hour that repeats,** when the clocks go back, is the first of the two. A watch that began in the second gains an hour, though the form shows how long it is.
- **A timed eruption is credited to the live watch's volunteer,** even if it has lapsed. End their watch and start your own first, or correct "Who was there".
- **A forgotten stopwatch teaches a false wait** if the next eruption is typed in, and **It has stopped** is then refused. Press **Missed the end**, which puts it right.
- **When It has stopped is refused, the stopwatch runs on,** so a later press notes too long a length. Read the length off it at once, and correct the entry afterward.
- **Where watches are little longer than a wait, windows close too soon, and Score doesn't show it.** A long wait seldom fits in a watch, so it's neither learned from nor scored. Watch for longer, or hand over with no break.

### Rough times

- **Each added wait makes a rough time less sure,** and where the two kinds have very different waits, even the first can be far out. Note the next eruption that anyone sees, which posts a window.
- **The sign can give a rough time when the geyser is just late,** if the watch lapsed as the window closed. Press **Still here** once the window has opened, or **I never left** when the desk asks.
- **There's no rough time if someone leaves after the best guess,** with the window still open, since they'd have seen it then. Stay until it plays if you can.

### The line between short and long

- **Lengths alone can't tell slips from a rare kind.** Forty of 4:00 and three that were stopped late, at 10:00, 11:00 and 12:00, have a line at 7:00. A bunch of slips also wins over a real kind that has fewer eruptions. Correct the slips in the **Logbook**, or leave their lengths blank.
- **A few late presses can move the line, or take it away.** It's rare, and mostly in notebooks of 50 eruptions or fewer. Ten of 2:00, ten of 3:30 and four of 4:00 have a line at 2:45, which those three slips move to 7:00. Correct them in the same way.
- **A handful of lengths may not show their bunch.** Some may be taken for strays, and a chance gap in one wide bunch may be taken for a line. Time more eruptions.
- **Coarse rounding can split one kind.** Whole minutes are taken as they're noted, so twenty of 1:00, thirty of 3:00 and thirty of 4:00 have their line at 3:30. A kind that's only ever noted as two lengths, such as 0:15 and 0:20, can be split too. Time them to the second.
- **Close kinds that are noted to the half minute need a clear dip,** and peaks a minute apart count only up to 3:00 and 4:00. In simulated notebooks of 46 eruptions, kinds of 1:00 and 2:00 had their line 92 times in 100 if they varied by 13 seconds, and 80 times if by 15. One kind that varied by 35 seconds got a line about 5 times in 100, and a broad shoulder beside one peak can pass for a rarer kind. Timing to the second doesn't help here. Look in **Waits**, and if there's no line, expect a wider window that covers both kinds.
- **Two peaks can get no line if only one pair of lengths is half a minute apart,** since that doesn't show rounding. Fourteen of 2:30, fourteen of 3:30 and five of 4:00 have none. Time them to the second.
- **Kinds as close as 0:10 and 0:25, noted to five seconds, often get a wrong line or none.** Timing them to the second helps a little, so do that, and check the line in **Waits**.

### Backups and pooling

Pooling can't be undone, so read its question first. Each entry can still be corrected in the **Logbook**.

- **Clocks that disagree** by more than an eruption's length, or two minutes, make two eruptions of one, and teach a false wait. They also shift watch hours, and can make the earlier of two changes win. Check both clocks first, or cross one of the two out.
- **Two people who each cross out the other's account lose the eruption.** Have one cross it out and the other pool that. If both are gone, **Restore** one.
- **Two eruptions can be taken for one,** if each was seen by just one volunteer and a time is vague or a stopwatch ran on. The wait across the lost one may then be learned. Correct the length or the give or take of the account that stands, or add the other again with a closer time.
- **The account that stands may be the worse,** since an exact time that's wrong beats an honest give or take. Correct it.
- **Someone who hasn't pooled yet changes only their own account,** so ours stands again if they cross theirs out or move it away. Pool before you correct.
- **A later change replaces all of an earlier one.** A note that's added to an old copy of a watch takes back the hours that it has gained since, and a later press takes back the note. Add notes once the watch has ended and been pooled.
- **Two notebooks that are alike from their first line are taken for copies** as far as they agree. If two people each add Beehive and start watching in the same minute, under one name or none, that's one watch, and crossing it out does so for both. Give your own name.
- **A backup that adds a geyser or continues a notebook isn't checked against the clock,** and nothing can tell if one was edited by hand. Check both clocks first, and correct or cross out any time that's still to come.
- **Pooling a lost phone's backup leaves its score behind.** Open the backup before you add that geyser on the new phone, or press **Keep both**.
- **A backup that an earlier version made during an eruption lacks that eruption.** Open a later one.

### The page

- **A browser has room for about 5,000 eruptions,** counting every account that's pooled. The page says so if it can't save. Download a backup before you close it.
- **Search doesn't find an entry or a window by its time,** and a date can match other days. Sort by time and turn the pages, or search the **Logbook** for a name or a note.

## The code

The rules are in site/src/rules, which has no vars or views. Read them in this order:

1. entries, spans and gaps say what's noted, and which waits are certain.
2. kinds finds the line between short and long, by way of rounding, bunches, cuts and peaks.
3. pattern, forecast and missed learn the waits, post a window and infer what went unseen.
4. notebook, live_watch and score keep the lines, and outlook and rough say what the board shows.
5. park lists the geysers, and intake opens a backup. versions, accounts, pool and news pool one, and corrections changes an entry.

site/src/saved.stet makes every change to what's saved, and the views are beside it. taps.stet drops second taps, since Stet's own guard against them lasts only half a second. The page's tests share their notebooks in fixtures.tests, their presses in steps.tests, and their ways to read the page in screen.tests.

    stet prove --thorough
    stet test --thorough --scripts
    stet release    # writes the site to site/dist, to be served from the top of a site

The page uses Stet's look, data table, tabs, dialogs, menus, toasts, tooltips, icons and file button. The charts are drawn by hand, since Stet has no part for them. The pooling question has plain lists, since they're only read, and have to fit a dialog on a phone. Four parts were left out:
- extra/undo rolls a value back, and here Undo has to add a line.
- widgets/relative_time gives a rounded phrase, and visitors need the exact minutes until a window.
- extra/diff_view compares texts, and pooling compares entries.
- extra/zoomable isn't needed, since the charts fit the page at every width.
