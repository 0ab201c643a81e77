# Geyser Watcher’s Notebook

A log of geyser eruptions for park volunteers. It sorts short eruptions from long ones, learns the wait that follows each, and works out which gaps probably hide one that nobody saw. It posts a window for visitors, and keeps score of its earlier windows.

It's a web page with no server, written in Stet, whose pages are experimental. It has only been tried in Chromium.

    stet run --watch    # serves it at http://127.0.0.1:8080, and needs Node 22.15 or later
    stet release        # writes the site to site/dist, to be served from the top of a site

## Using it

A first visit has two made-up geysers to play with. Add your own with **+**.

- At the geyser, press **Start watching**. Press **It’s erupting!** as it starts, and **It has stopped** as it ends. If a window opens and it doesn't play, press **Still here**. After three watched waits, the board posts a window.
- If a window goes by with nobody there, the board gives a rough time for a while, such as "Perhaps around 11:00 AM".
- Add earlier notes with **Eruption**, whose time may be approximate, and **Watch hours**.
- **Days** shows what was seen and what was probably missed, **Waits** what's been learned, and **Score** how each window fared. Correct or cross out an entry in the **Logbook**.
- **Visitor sign** shows only the boards, and follows what's noted in other tabs of the same browser.

Notes stay in the browser, which has room for about 5,000 eruptions, counting every account that's pooled. **Download a backup** to keep them, or to carry them to another device. That's refused while a real geyser's stopwatch is running, so stop it first. **Open a backup** from another volunteer's phone to pool their notes with yours.

## The rules that it keeps

A wait runs from the start of one eruption to the start of the next. "Watched" means that a watch in the notebook covers that minute, and nothing can check that its volunteer was really there. "Other limits", below, has what reviews have found that still holds.

**An interval that includes unwatched time is never used as a certain single wait.**
- Proved: every wait that's learned from, or called certain, lies between two neighboring eruptions, and every minute of it is covered by a watch that isn't crossed out. For approximate times, that's from the earliest that the first could have been to the latest for the second.
- Proved: every wait that was watched like that counts once, unless its times could be off by more than a quarter of it.
- Proved: a new window comes from the last 60 certain waits after its kind of eruption. It spans their middle nine tenths, widened by a margin and any give or take, and its best guess is the middle one. There's a window to post just when there are three or more such waits.
- Only tested: that about nine in ten new waits fall in their window.

**A live watch grows only by a press. Unless someone says that they stayed, it never covers a window that passed in silence, or more than two silent hours.**
- Proved: starting one makes no minute watched. **Still here** and **I never left** carry it on to now, if it began within 24 hours.
- Proved: noting an eruption, or pressing **End watch**, carries it on only if its last press was within two hours, and no window has opened and closed on the board since. **End watch** doesn't if the board's window has merely opened since, either. None of these presses changes any other entry.
- Proved: a watch that has lapsed stays so whatever is written later, until its end is moved, the clock is set back, or a backup continues the notebook with lines that were written before it lapsed.
- Proved: an entry that's typed in another name doesn't carry a watch on, and nor does **Missed the end**. The buttons have no such check, so anyone's press counts as the watcher's.
- Proved: a correction that leaves a live watch open doesn't move its end, or open it again if it has ended in the meantime. A watch's new hours are accepted just when they're past, and no more than 24. A watch can always be ended, even if the clock has been set back.
- Only tested: that each button does what its rule says, that the desk asks, that a window doesn't make a watch lapse too soon, that the clock alone does nothing, and that an eruption which is refused leaves the watch as it was. So is what happens to a window that leaves the board before it closes, or that goes up after it has. "Live watches", below, gives what the rule misses.

**A press on one device never lengthens a watch that was started on another.**
- Proved: however a backup comes in, none of its watches becomes live, and our own live watch stays open, with its last press where it was.
- Only tested: that restoring one of their watches doesn't make it live, and that their later backups bring the rest of its hours. Three devices keep watch and open each other's backups at random.
- A watch that an earlier version put on the wrong desk is still there, since nothing says where it began. Give it its true end in the **Logbook**.
- Two watches that are alike from a notebook's first line are taken for one, as "Pooling" says.

**Visitors are told that it hasn't played yet only if someone has watched since it last did.**
- Proved: once the window has closed, the board says "Overdue" only if every minute since the window's own eruption was watched, or comes after the last press on a live watch that hasn't lapsed. That's from the earliest that the eruption could have begun. It always does then if the stopwatch isn't running, and never while that's timing a later eruption.
- Only tested: that it otherwise gives a rough time, or says "No window just now".

**A missed eruption is inferred only within unwatched time.**
- Proved: each inferred eruption is inside its gap, at a minute that no watch covers. Two in a gap are at least three quarters of the shortest certain wait apart. A window always counts from the last eruption that was seen, and never from an inferred one.
- Proved: each eruption that a rough time supposes is in the past, at a minute that no watch covers, and that doesn't come after the last press on a live watch that hasn't lapsed.
- Only tested: that missed eruptions are found at all, that no long unwatched stretch is left empty, and that their number and times are sensible.

**A rough time is never posted as a window, scored or learned from, and never makes a watch lapse. Showing one writes nothing in the notebook.**
- Proved: there's one only after the board's window has closed, and never while the stopwatch is running. Unless the board says "Overdue", it follows "Rough times", below: whether there's one, what time it is, and which eruptions it supposes.
- Only tested: the rule itself, that the notebook, the score, what's learned and a live watch stay as they were. A rough time is worked out each time it's shown, and only the board reads it. Its words, its dates and how it fits a phone are only tested too.

**Past predictions are scored using only the entries that existed when they were made.**
- Proved: a notebook's lines are only ever added to, and a correction is a new line. A new window is worked out from just the entries that stand at that moment, and is saved on its line. It's the window that's frozen: its verdict follows today's entries, so a correction can change that.
- Proved: opening a backup loses no line of ours, and each real notebook in it is either here in full, with its windows and with any live watch as hours, or left for "Pooling", below.
- Proved: each window that went up before it opened is on the scorecard once, as its line has it.
- Proved: a hit means that the very next eruption after the window's own came after it went up, was watched for all the way, and certainly fell inside it. "Early" means the same of one that was certainly before it opened. "Late" means that it was watched from its own eruption to its end, and none came. All three count from the time that the window gave for its own eruption, even if that's been corrected since.
- Proved: whenever one of those is certain, the window gets that verdict, unless it was replaced before it opened, or is a "Second window". That leaves out a window whose own eruption has since been corrected to a later time, which is only tested.
- Proved: no wait is scored more than once. A "Second window" is one whose wait was already scored on an earlier window.
- Only tested: which reason is given for any other window that isn't scored, the totals, and which geyser a backup's lines go to.

**Two devices that have pooled each other's latest notes have the same eruptions and watched hours, and pooling them again changes nothing.**
- Only tested: three devices note, correct, cross out, restore and pool at random, from new backups and old ones. They're compared with a plain model after each step, and with each other after a swap.

**Pooling never counts a minute as watched that nobody noted as watched, or brings someone's hours without the eruptions that they noted in them, unless those are crossed out.**
- Proved: a minute becomes watched only if their notebook has it watched, and it's past. Pooling that's refused changes nothing.
- Proved: when accounts are sorted into eruptions, none is lost. Two are taken for one only if their times, with any give or take, overlap or are within two minutes, and no two that stand are that close. A better account gives way only if it could also be the next eruption.
- Proved: a backup is refused just when a real geyser's stopwatch is running, and the page downloads nothing unless one was allowed. One that an earlier version made during an eruption still lacks it, until a later backup brings it.
- The proofs about what comes in are of pooling alone. A backup that adds a geyser, or continues our notebook, is taken line for line, and its times aren't checked against our clock.
- Not proved: that their eruptions go on standing. A vague time or a stopwatch that ran on can swallow a real one, until that account is corrected.
- Only tested: that their entries do come in and are all given to that sorting, that an entry is known on every device, which change wins, and when pooling is refused. So is what the question shows, and that the stopwatch is left alone.

**Shortening an eruption never crosses out another that's then well apart from it.**
- Only tested: devices pool many overlapping accounts and correct them at random, and each account that's crossed out is checked. So is the Undo. Moving an eruption still crosses out the accounts that it's moved away from, even if it's shortened too.

**Pooling never changes a posted window, or posts one in the past.**
- Proved: the earlier lines stay as they were, and the new ones are dated at the moment of pooling. At most one window goes up. It's dated then too, and is worked out from all the entries that then stand.
- Only tested: that taking their account counts as a correction, for the score and for a live watch.

**A few odd lengths never make a geyser's ordinary short and long eruptions count as one kind.**
- Proved: the line between short and long has at least three timed eruptions on each side, lies halfway between the nearest two, and depends on the lengths alone. An eruption's kind is its side of the line.
- Only tested: that a line is found at all, and between the right bunches, which is the rule itself. The tests use drawn bunches with strays at both ends, drawn peaks at the half minute, drawn notebooks of mostly brief eruptions, and simulated seasons with late presses and rounded lengths. "Short and long", below, gives its limits.
- The rule doesn't always hold. In a few notebooks, one to three late presses move the line or take it away, as "Other limits" says.

**Within one second, a second tap on the same spot doesn't press a different button.**
- That's where either tap is on the desk, its two forms or the pooling question. The same spot is within 40 pixels each way, and a mouse counts too. Keys aren't held back, and nor is a second tap on the same button.
- Only tested, in Chromium: each button of the desk and the question is tapped twice on a phone's screen.

Three smaller rules are proved too.
- An eruption that's timed or typed in is accepted just when it's over and can't be one that's already noted.
- A correction, or its Undo, is refused if its entry has been changed in the meantime. That doesn't cover pooling, where the later change wins.
- A geyser isn't removed without a yes. This rests on Stet's experimental model of a page.

The proofs are about the functions in site/src/rules, for calls that return. It's only tested that the page gives them the right notebook and time, saves what they did, and draws what they say. So are the forms and the clock. Nothing can check that a backup wasn't edited by hand.

## Rough times

Once a window has closed and the geyser may have played unseen, the board and the **Visitor sign** suppose that it played at the best guess, and add a wait.

- **The usual wait** is the middle one of the last 60 watched waits, of both kinds together. Of two in the middle, it's the longer.
- **The rough time** is the closed window's best guess plus the usual wait. It stays up until a quarter of the usual wait has passed since that time, in whole minutes rounded down, and including that last minute. Then another usual wait is added, up to three in all. The board lists every eruption that the sum supposes, and a time on another day has its date.
- **Each added wait makes it less sure,** since every real wait is a little longer or shorter than the usual one, and the errors add up. Where short and long eruptions have very different waits, even the first can be far out.
- **There's none** while the stopwatch is running, even if it's been forgotten, or after the third has gone by. The board then says "No window just now".
- **Nor is there one if somebody was watching** at the minute of any eruption that it supposes. That includes the time since the last press on a live watch that hasn't lapsed. Say Ada watches from 10:30, and nothing plays. At 11:16 the board says "No window just now", and not that it "probably played unseen" at 11:00. As for "Overdue", she's taken to be there until her watch ends or lapses.
- **It follows the entries and the clock,** so a correction can change the usual wait, even while the window that closed stays as it was.

So with a best guess of 10:00 and a usual wait of an hour, it's 11:00 until 11:15, then 12:00 until 12:15, and then 1:00 until 1:15.

## Live watches

A live watch counts up to its last press: **Start watching**, **Still here**, **End watch**, starting or stopping the stopwatch, or an eruption that's typed in its volunteer's name. A correction isn't a press.

- **It lapses** when the window on the board closes with no press since it opened, or after two silent hours. No watch may pass 24 hours.
- **The desk then asks** whether they stayed, and goes on asking until someone answers, even if another window goes up. Eruptions are still noted meanwhile, and don't carry the watch on.
- **End watch asks too,** if the window has opened with no press since. **I never left** then ends the watch now, and **End it there** ends it at its last press.
- **A window that has opened still counts** if somebody else's entry brings it down, such as the eruption that it was for. If its own eruption is corrected, the corrected window counts in its place.
- **A window that goes up after it has closed counts too.** So stopping a stopwatch that was left running through the next window doesn't carry the watch on.
- **The stopwatch isn't a press while it runs.** If an early eruption plays right through its window, the desk asks.

The page can't know who is there, so it still misses these. Each can teach a false wait, which correcting the watch's hours in the **Logbook** puts right.
- **Someone leaves after a press in the window.** If Ada presses **Still here** as it opens and then goes, the next person's press within two hours carries her watch on.
- **Someone else presses before the window closes.** Bo's **It’s erupting!** or **Still here** is taken for Ada's, and so is his **End watch** before it opens. An eruption that came while nobody was there goes unnoticed.
- **There's no window on the board,** as before three waits are known, or while the last eruption is still on the stopwatch or on paper. Only the two hours apply then. A window that goes up later takes no hours from a watch.
- **An answer is believed,** whoever gives it. So are hours that are typed in, and those that were saved before this rule.

## Pooling

Where a backup has other notes on a geyser of the same name, ignoring capitals, the page shows what they'd add and change, and offers **Pool the notes** or **Keep both**. Closing the question leaves that geyser alone. If there's nothing new, it doesn't ask. It still notes when they last changed an entry that reads as ours does, so that an older change can't undo it.

- **What comes in** is their eruptions and watch hours, with their observers and notes. Watches that meet or overlap are unbroken, and a minute between them stays unwatched.
- **Notes that run past this device's clock** can't be pooled until it gets there. That's any of theirs that would come in, and either isn't over or was last changed at a time still to come.
- **The board** is brought up to date once, at the moment of pooling, and a new window is dated then. A window is never backdated. As with notes that are typed in late, it may already have opened or closed, and then it isn't scored. Their windows don't come in.
- **Made-up geysers** are never pooled. One isn't added if it's here already, by its name or its first line.

**One eruption, two accounts.** Accounts that would be refused as already noted count as one. The one with the smaller give or take stands, then a timed one, then the earlier, then the shorter. The **Logbook** lists the rest as "Other account". Taking theirs counts as correcting ours.
- Between accounts that are alike in all four, the choice is arbitrary, but the same on every device.
- Two accounts that are well apart are never taken for one, even if a third overlaps both. The third goes with the earlier eruption, and can't stand if it overlaps the account that stands for the later.
- So a better account gives way, to save an eruption. If Ada's stopwatch ran from 7:59 for 70 minutes, and Bo timed 8:00 and 9:00, both of his stand. Letting hers stand would bring his hours without his 9:00.
- Crossing out an eruption crosses out its other accounts too. So does a correction, for any that would otherwise stand in its place, or that it's moved away from. They stay crossed out after an Undo.
- A correction that leaves the start as it was lets any account that can no longer be the same eruption stand as its own. So does one that moves the start, for an account that only the old length had reached. An Undo makes it an other account again.
- A correction that both shortens an eruption and moves it counts as the one and then the other. So if Ada corrects her 65-minute 7:00 to 2:00 at 7:01, Bo's 8:00 stands. If she corrects her 8:00 to a slightly shorter one at 8:10, his 8:01 is crossed out, since it was the move that parted them.

**Corrections travel.** An entry is the same entry on every device, and the later change to it wins, whole. That goes by the minute when it was made.
- Within one minute, the entry that has been changed more often wins, then crossing out, and then an arbitrary choice that's the same on every device.
- A change always wins over the one that it was made to, even on a clock that has been set back.
- A press that makes a live watch grow is a change to it. Ending one at its last press isn't.

**Live watches.** Theirs comes in as hours up to its last press. Ours stays on the desk, with its last press where it was. If they've since crossed ours out or given it another end, those hours are taken as they left them, and ours goes on as a new entry from its last press.

Pooling can get these wrong, and the owner has accepted that. So read the question first. It can't be undone, but each entry can be corrected in the **Logbook**.
- **Clocks that disagree** by more than an eruption's length, or two minutes, make two eruptions of one, and teach a false wait of a few minutes. Cross one out. They also shift watch hours, which can close a real break or open a false one, and can make the earlier of two changes win.
- **Two eruptions can be taken for one,** if each was seen by just one volunteer and a time is vague or a stopwatch ran on. The wait across the lost one may then be learned. Correct the length or the give or take of the account that stands, or add the other again with a closer time.
- **The account that stands may be the worse,** since an exact time that's wrong beats an honest give or take.
- **Someone who hasn't pooled yet changes only their own account.** If they cross it out or move it away, ours stands again.
- **A later change replaces all of an earlier one.** A note that's added to an old copy of a watch takes back the hours that it has gained since, and a later press takes back the note.
- **Two notebooks that are alike from their first line are taken for copies** as far as they agree. If two people each add Beehive and press **Start watching** in the same minute, under one name or none, that's one watch, and crossing it out does so for both.

## Short and long

- The line between short and long goes at the biggest jump in length that leaves two clear groups of three or more. A geyser whose lengths make one bunch has no line.
- Where the line would take the edge off a bunch, and there's a bigger gap beside that bunch, it goes in the gap.
- Where there are more than two bunches, it goes between the two that hold the most eruptions. Of bunches that tie, the shorter lengths are taken. Two that are too close to tell apart count as one.
- Stray lengths beyond those two, bunched or scattered, neither move the line nor take it away. They count as short or long by their side of it, and their waits are still learned from.
- Lengths that were rounded to 5, 10, 15 or 30 seconds are sorted as if each could be anywhere within its step, so the line goes where the fewest eruptions are. It takes two pairs of lengths that are a step apart to show rounding. Forty of 1:00 and forty of 1:30, with nothing else, are two kinds.
- **Two peaks are two kinds,** where lengths show that they were rounded to the half minute. Count the eruptions at each half minute. If the count dips between the tallest peak and another, to three quarters of the lower one or less, the line goes at the dip. So eighteen of 1:00, seven of 1:30, fifteen of 2:00 and six of 2:30 have a line at 1:45. A line that's found as above stays, unless it sets apart fewer eruptions than that lower peak has.
- When the line moves, a window that was already posted stays on the scorecard as it was. The board changes only when an entry is written.

It has four limits.
- **Lengths alone can't tell slips from a rare kind.** With just two bunches, the line goes between them even if one has only three eruptions. So forty of 4:00 and three stopped late, at 10:00, 11:00 and 12:00, put it at 7:00. Likewise, a bunch of slips wins over a real kind that has fewer eruptions. Correct the slips in the **Logbook** to put that right.
- **A handful of lengths may not show their bunch.** While a kind has only a few, spread widely, some may be taken for strays, and chance gaps in one wide bunch may be taken for a line. Both get rarer as more are timed.
- **Coarse rounding can hide the bunches.** Whole minutes are taken as they're noted, so one kind that's noted as both 3:00 and 4:00 gets a line, which can take the place of the real one: twenty of 1:00, thirty of 3:00 and thirty of 4:00 put it at 3:30. So can a kind that's only ever noted as two lengths, such as 0:15 and 0:20, if nothing else shows rounding. Seconds aren't required, but timing to the second avoids this.
- **Close kinds need a clear dip.** The lower peak needs five eruptions, and a quarter as many as the tallest. The two must differ by a quarter of the longer length, so peaks a minute apart count only up to 3:00 and 4:00. With a shallower dip, or none, this rule gives no line. In simulated notebooks of 46 eruptions, kinds of 1:00 and 2:00 that vary by 13 seconds had their line 92 times in 100, and by 15 seconds, 80 times. One kind that varies by 35 seconds got a line by chance about 5 times in 100. One peak never gets a line by this rule, though a broad shoulder beside it can still be taken for a rarer kind's bunch.

## Other limits

REVIEWS.md has inputs that show each of these.

- **One to three late presses can move the line between short and long, or take it away.** It's rare, and mostly in notebooks of 50 eruptions or fewer. Correct those lengths in the **Logbook**, or leave them blank.
- **Two peaks can go without a line if only one pair of lengths is half a minute apart.** Fourteen of 2:30, fourteen of 3:30 and five of 4:00 have none. Time them to the second.
- **Kinds as close as 0:10 and 0:25, noted to five seconds, often get a wrong line or none.** Time them to the second.
- **Search doesn't find an entry or a window by its time,** and a date can match other days. Sort by time and turn the pages, or search the **Logbook** for a name or a note.
- **The sign can give a rough time when the geyser is just late,** if the watch lapsed as the window closed. Press **Still here** once the window has opened, or **I never left** when the desk asks.
- **There's no rough time if someone leaves after the best guess,** with the window still open, since they'd have seen it then. Stay until it plays if you can. The next eruption that's noted posts a window.
- **A forgotten stopwatch teaches a false wait** if the next eruption is typed in, and **It has stopped** is then refused. Press **Missed the end**, which puts it right.
- **When It has stopped is refused, the stopwatch runs on,** so a later press notes too long a length. Read the length off it at once, and correct the entry afterward.
- **A timed eruption is credited to whoever's watch is open,** even if that has lapsed. End their watch and start your own first, or correct "Who was there".
- **A backup that adds a geyser or continues a notebook isn't checked against the clock,** so it can bring times that are still to come. Check both clocks first, and correct or cross out any such entry.
- **Pooling a lost phone's backup leaves its score behind.** Open the backup before you add that geyser on the new phone, or press **Keep both**.
- **Two people who each cross out the other's account lose the eruption,** as when their clocks disagreed. Have one cross it out and the other pool that. If both are gone, **Restore** one.
- **Where watches are little longer than a wait, windows close too soon, and Score doesn't show it.** A long wait seldom fits in a watch, so it's neither learned from nor scored. Watch for longer, or hand over with no break.

## Where the brief was silent

- **What happened is judged by today's entries.** The brief's third rule is taken to freeze the window, since the eruption that settles it can only be entered later. So correcting, crossing out or retyping an entry can change a verdict, but never the window. Crossing out a watch takes a miss off the score, and so does crossing out the window's own eruption and typing it in again a minute later.
- **A window is scored** only if it went up before it opened, and someone watched from the previous eruption until it was settled. It isn't scored if an approximate time straddles its edge, or if a correction replaced it before it opened.
- **A wait is scored once.** Correcting an eruption after its window has opened posts another, and crossing one out joins two waits. Of the windows that would then be scored on one wait, the first keeps its verdict, and the others are listed as "Second window". If the first isn't scored, the next can be. The board shows the latest.
- **A window is out of date,** and isn't scored, if another eruption turns out to have come before it went up, or if it went up on a clock that was set back to before its own eruption. Correcting its own eruption's time doesn't make that another, unless it's moved to after the window went up. The window then belongs to the wait that this eruption ended.
- **A window that has opened stays on the board** until its own eruption is corrected, a later one is noted, or too few waits are left to support it. One that went up only after it had opened follows the entries.
- **A window** takes in the middle nine tenths of the last 60 waits of its kind, with a margin that narrows as more are seen. After an untimed eruption, it uses the waits of both kinds.
- **A stopwatch is taken to be forgotten** after an hour, or twice the geyser's third longest eruption if that's more. The board then stops saying "Erupting now". Its eruption isn't an entry until it's stopped, so until then it isn't learned from or scored.
- **Correcting a live watch** leaves its end alone, unless it's given another, which ends it. If it has ended in the meantime, neither the correction nor its Undo opens it again. One that's crossed out while it's open is restored open, unless another has been started since.
- **A correction or an Undo is refused** if its entry has been corrected, crossed out or restored in the meantime, as from another tab. Crossing out, which is how a new entry is undone, is always allowed, since it can be taken back.
- **An eruption is refused** if it may be one that's already noted, because the two overlap or are within two minutes.
- **Missed eruptions are put a believable wait apart.** Where that can't be done, as beside an unusually long wait that was watched, each unwatched stretch of two waits or more is still given its eruptions.
- **A gap of more than about 25 waits** gets no count of missed eruptions.
- **A backup** brings a notebook up to date if it continues it. That goes for a copy that **Keep both** made, so remove such a copy to be asked again. If the two have gone different ways, or the backup changes our live watch, they can be pooled or both kept. Whichever way it comes in, its live watch arrives as hours up to its last press, even if the backup is our own. A geyser is known by an eruption that both notebooks have, or else by its name. Only one of the same name is pooled.
- **A time that's typed in the hour that repeats,** when the clocks go back, is the first of the two. So a watch that began in the second gains an hour, though the form does show how long it is.
- Times are to the minute, on the device's clock.

## The code

The rules are in site/src/rules, which has no vars or views. Read spans, gaps, kinds, pattern, forecast, missed, notebook, shift and score in that order, then outlook and rough for the board, and versions, accounts, pool, corrections and news for pooling. site/src/saved.stet makes every change to what's saved, and the views are beside it. taps.stet drops second taps, since Stet's own guard against them lasts only half a second.

    stet prove --thorough
    stet test --thorough --scripts

It uses Stet's look, data table, tabs, dialogs, menus, toasts, tooltips, icons and file button. The charts are drawn by hand, since Stet has no part for them. The pooling question has plain lists, since they're only read, and have to fit a dialog on a phone. Four parts were left out:
- extra/undo, because it rolls a value back, and here Undo has to add a line.
- widgets/relative_time, because visitors need the exact minutes until a window, and not a rounded phrase.
- extra/diff_view, because pooling compares entries, and not texts.
- extra/zoomable, because the charts fit the page at every width.
