# Geyser Watcher’s Notebook

A log of geyser eruptions for park volunteers. It sorts short eruptions from long ones, learns the wait that follows each, and works out which gaps probably hide one that nobody saw. It posts a window for visitors, and keeps score of its earlier windows.

It's a web page with no server, written in Stet, whose pages are experimental. It has only been tried in Chromium.

    stet run --watch    # serves it at http://127.0.0.1:8080, and needs Node 22.15 or later
    stet release        # writes the site to site/dist, to be served from the top of a site

## Using it

A first visit has two made-up geysers to play with. Add your own with **+**.

- At the geyser, press **Start watching**. Press **It’s erupting!** as it starts, and **It has stopped** as it ends. After three watched waits, the board posts a window.
- Add earlier notes with **Eruption**, whose time may be approximate, and **Watch hours**.
- **Days** shows what was seen and what was probably missed, **Waits** what's been learned, and **Score** how each window fared. Correct or cross out an entry in the **Logbook**.
- **Visitor sign** shows only the boards, and follows what's noted in other tabs of the same browser.

Notes stay in the browser, which has room for about 5,000 eruptions. **Download a backup** to keep them, or to carry them to another device.

## The rules that it keeps

**An interval that includes unwatched time is never used as a certain single wait.**
- Proved: every wait that's learned from, or called certain, lies between two neighboring eruptions, and every minute of it is covered by a watch. For approximate times, that's from the earliest that the first could have been to the latest for the second.
- Proved: no such wait is left out of the certain ones, unless its times could be off by more than a quarter of it. A window's best guess is always one of those waits.

**A missed eruption is inferred only within unwatched time.**
- Proved: each inferred eruption is inside its gap, at a minute that no watch covers. A window always counts from the last eruption that was seen, and never from an inferred one.
- Only tested: that missed eruptions are found at all, and that their number and times are sensible.

**Past predictions are scored using only the entries that existed when they were made.**
- Proved: a notebook's lines are only ever added to, and a correction is a new line. A new window is worked out from just the entries that stand at that moment, and is saved on its line. The score reads each window from that line. Opening a backup loses no line.
- Proved: a hit means that the window went up before it opened, and that the next eruption was watched for and certainly fell inside it. "Early" means that one was seen before it opened, and "late" that it was watched to its end and none came.
- Only tested: that every window reaches the scorecard, and which ones are left unscored.

**A few odd lengths never make a geyser's ordinary short and long eruptions count as one kind.**
- Only tested, on drawn bunches with strays at both ends, and on simulated seasons with late presses. "Short and long", below, gives its limits.

It's also proved that a geyser isn't removed without a yes, which rests on Stet's experimental model of a page.

Everything else is only tested: how wide a window is, the live watch, the forms, and all that the page draws. Nothing can check that a volunteer was really there, or that a backup wasn't edited by hand.

## Short and long

- The line between short and long goes at the biggest jump in length that leaves two clear groups of three or more. A geyser whose lengths make one bunch has no line.
- Where there are more than two bunches, it goes between the two that hold the most eruptions. Of bunches that tie, the shorter lengths are taken. Two that are too close to tell apart count as one.
- Stray lengths beyond those two, bunched or scattered, neither move the line nor take it away. They count as short or long by their side of it, and their waits are still learned from.
- Lengths that were rounded to 10, 15 or 30 seconds are sorted as if each could be anywhere within its step, so the line goes where the fewest eruptions are. It takes two pairs of lengths that are a step apart to show rounding. Forty of 1:00 and forty of 1:30, with nothing else, are two kinds.
- When the line moves, a window that was already posted stays on the scorecard as it was. The board changes only when an entry is written.

It has three limits.
- **Lengths alone can't tell slips from a rare kind.** With just two bunches, the line goes between them even if one has only three eruptions. So forty of 4:00 and three stopped late, at 10:00, 11:00 and 12:00, put it at 7:00. Likewise, a bunch of slips wins over a real kind that has fewer eruptions. Correct the slips in the **Logbook** to put that right.
- **A handful of lengths may not show their bunch.** While a kind has only a few, spread widely, some may be taken for strays, and chance gaps in one wide bunch may be taken for a line. Both get rarer as more are timed.
- **Coarse rounding can hide the bunches.** Whole minutes are taken as they're noted, so one kind that's noted as both 3:00 and 4:00 gets a line, which can take the place of the real one. And two kinds that are only about a minute apart can run together when they're rounded to the half minute. Timing to the second avoids both.

## Where the brief was silent

- **What happened is judged by today's entries.** The third rule is taken to freeze the window, since the eruption that settles it can only be entered later. So correcting that eruption can change a verdict, but never the window.
- **A window is scored** only if it went up before it opened, and someone watched from the previous eruption until it was settled. It isn't scored if an approximate time straddles its edge, or if a correction replaced it before it opened.
- **A window is out of date,** and isn't scored, if another eruption turns out to have come before it went up, or if it went up on a clock that was set back to before its own eruption. Correcting its own eruption's time doesn't make that another, unless it's moved to after the window went up.
- **A window that has opened stays on the board** until its own eruption is corrected, a later one is noted, or too few waits are left to support it.
- **A window** takes in the middle nine tenths of the last 60 waits of its kind, with a margin that narrows as more are seen. After an untimed eruption, it uses the waits of both kinds.
- **A live watch** counts up to its volunteer's last press: **Still here**, **End watch** or an eruption. After two silent hours it asks whether they stayed, so a forgotten watch doesn't cover the night. No watch may pass 24 hours.
- **Correcting a live watch** leaves its end alone, unless it's given another, which ends it. If it has ended in the meantime, neither the correction nor its Undo opens it again. One that's crossed out while it's open is restored open, and of two open watches only the later grows.
- **An eruption is refused** if it may be one that's already noted, because the two overlap or are within two minutes.
- **A gap of more than about 25 waits** gets no count of missed eruptions.
- **A backup** brings a notebook up to date if it continues it. If the two have gone different ways, both are kept.
- Times are to the minute, on the device's clock.

## The code

The rules are in site/src/rules, which has no vars or views. Read spans, gaps, pattern, missed, notebook and score in that order. site/src/saved.stet makes every change to what's saved, and the views are beside it.

    stet prove --thorough
    stet test --thorough --scripts

It uses Stet's look, data table, tabs, dialogs, menus, toasts, tooltips, icons and file button. The charts are drawn by hand, since Stet has no part for them. Three parts were left out:
- extra/undo, because it rolls a value back, and here Undo has to add a line.
- widgets/relative_time, because visitors need the exact minutes until a window, and not a rounded phrase.
- extra/zoomable, because the charts fit the page at every width.
