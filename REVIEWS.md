# Reviews

## January 9, 2027, at 03eeddc

I tried the built page in Chromium, as a phone and as a desktop, and wrote page tests that aren't committed. They covered each step of a rough time, the sign, pressing twice, odd text in the forms, the hour that repeats, a full browser, removing a geyser and getting it back, handing over between two phones, and drawn lengths with slips among them. With 4,950 eruptions the page loads in about a second and each press takes under half of one, as does pooling 2,475 into 2,475.

I found two bugs, and none in the rough time's sum. "The hourly notebook" below is the ticket's: a watch from 5:00 to 9:02 AM, and eruptions of 2:00 at 5:00, 5:58, 7:00, 8:00 and 9:00.

### Bug 1. Correcting a stopwatch that ran on crosses out another volunteer's eruption

**Input.** Ada has a watch from 4:00 to 7:30 AM, eruptions of 2:00 at 4:00, 5:00 and 6:00, and one at 7:00 whose stopwatch ran for 65:00. Bo has a watch from 7:30 to 9:02, and eruptions of 2:00 at 8:00 and 9:00. At 9:02 Ada pools his backup. It takes her 7:00 and his 8:00 for one eruption, which is a limit that the owner has accepted. README.md's remedy is "Correct the account that stands", so at 9:05 she corrects her length to 2:00.

**Right answer.** Both eruptions stand, and the board says "9:58 AM – 10:02 AM", learned from 5 waits. They're now an hour apart, nobody chose to cross his out, and README.md offers this correction as the way to get it back.

**What it did.** It said only "Eruption corrected.", and crossed out Bo's 8:00. The gap from 7:00 to 9:00 is still "2 h, a certain wait", and the board still says "9:30 AM – 11:30 AM". When Bo pools her backup, it crosses out his 8:00 on his own phone too. Finding it in the Logbook and pressing **Restore** gives the right board.

README.md does say, under "One eruption, two accounts", that a correction crosses out any account that would stand beside it. That and the remedy can't both hold.

### Bug 2. One to three late presses can still make short and long eruptions one kind

The rule is "A few odd lengths never make a geyser's ordinary short and long eruptions count as one kind", and strays "neither move the line nor take it away". Both notebooks below have 20 short eruptions and 30 long ones, with a clear gap between, so they aren't the "handful" of README.md's limits.

**Input.** Under one watch that ends at 9:00 AM, the short ones come first, each with a wait of 20 minutes, and then the long ones, each with 30. Ada starts watching at 9:00, and times an eruption then and on each half hour. Lengths are in seconds.

- **(a) Timed to the second.** Short: 91, 93, 98, 99, 107, 107, 107, 108, 117, 125, 129, 131, 133, 134, 140, 141, 151, 165, 168, 169. Long: 202, 212, 215, 220, 223, 226, 231, 233, 236, 237, 244, 244, 245, 247, 250, 252, 253, 254, 255, 261, 265, 266, 274, 278, 280, 282, 284, 285, 293, 294. She stops three late, at 852, 879 and 1,027, and then times an ordinary one of 250.
- **(b) Rounded to ten seconds.** Short: six of 50, six of 60, five of 70 and three of 80. Long: six of 100, six of 110, nine of 120, seven of 130 and two of 140. She stops one late, at 720.

**Right answer.** The line stays where **Waits** had it before the slips, at 3:06 in (a) and 1:30 in (b). In (a) the last eruption is a long one, and the board says "10:58 AM – 11:02 AM". In (b) it says "9:28 AM – 9:32 AM".

**What it did.** In (a) the first slip moved the line to 2:21, the second took it away, and the third put it at 9:33, with "Still learning" on the board. The next eruption was then "a short one, lasting 4:10", with "10:48 AM – 11:02 AM". In (b) the line went, and the board said "9:18 AM – 9:32 AM", until the next eruption brought it back.

It's rare. Of about 32,500 drawn notebooks that had a right line, one to three late presses made one kind of the two in 25. All of those had 25 or 50 eruptions, and none had 125.

### For the owner to decide

I saw each of these. README.md allows them or is silent, but they could hurt.

1. **A backup can put a live watch on another phone, where ending it adds hours that nobody watched.** In the hourly notebook, Ada starts watching at 9:02. Bo has no Beehive, and opens her backup at 9:05. She ends her watch at 9:10. He arrives at 9:50, and has to press **End watch** to start his own, which asks nothing. Her watch then runs to 9:50, and the wait from 9:00 to his eruption at 10:00 is "certain". Her next backup has the true end, but he's told "Everything in that backup is here already." If she pools his, it replaces her 9:10 with 9:50. Should a live watch always come in as hours, as it does in pooling?
2. **The sign can send visitors away when the geyser is just late.** Ada is on watch, and last pressed **Still here** at 9:55. At 10:05 her watch lapses, and the board says "Perhaps around 11:00 AM" and "It probably played unseen at about 10:00 AM", while she's standing there and it's due. Should a rough time wait until the desk's question is answered?
3. **There's no rough time if someone leaves for lunch late in the window.** Ada presses **Still here** at 9:57 and **End watch** at 10:01. At 10:30 the board says "No window just now", where the ticket's sum gives 11:00. This comes under README.md's open question, whose example has only a later watch.
4. **A second tap on a phone can stop the stopwatch.** At 360 by 740 pixels, or at 390 by 844 while there's a rough time, tap the lower part of **It’s erupting!** twice, half a second apart. The page has moved, so the second tap lands on **It has stopped**. The eruption is noted as untimed, and the board stops saying "Erupting now". A quicker double tap does no harm.
5. **A forgotten stopwatch teaches a false wait until it's stopped.** Ada is on watch, starts it at 10:00, and types in the next eruption, at 11:00. A wait of two hours is learned, the window is "Late", and the board says "11:33 AM – 1:25 PM". **It has stopped** is refused. **Missed the end** puts it all right, but nothing says so.
6. **An eruption is credited to a volunteer whose watch has lapsed.** If Ada's last press was at 9:02, one that somebody times at 2:00 PM is in her name.
7. **A backup that continues the notebook isn't checked against the clock.** At 9:02 it brought in a watch and an eruption that ran to 11:02, and the board said "Last seen at 11:00 AM". Pooling would have refused them.
8. **Pooling a lost phone's backup leaves its score behind.** If Beehive has been added on the new phone and a watch started, **Pool the notes** brings the entries and no windows. The question doesn't say so.

Two limits that the owner has accepted behave as README.md says. Pressing **Still here** at 9:56 and leaving gives "Overdue" at 10:50, and then a false wait of two hours. Pooling one account from a clock that's three minutes out turned "9:58 AM – 10:02 AM" into "9:01 AM – 10:23 AM".

## January 9, 2027, at 4f2d0d8

I looked where the review above didn't. In Chromium, I tried searching the tables, a stopwatch that's refused, handing over during an eruption, second taps on the other buttons, damaged storage, two tabs in a full browser, the days when clocks change in three zones, four other languages, a geyser that rests 16 hours, and crossing out among 2,400 pooled pairs. Through the rules, I tried brief eruptions, lengths rounded to five seconds, and simulated seasons whose unseen eruptions were known.

I found two more bugs, and the second is small. The numbers go on from those above, and "the hourly notebook" is the same.

### Bug 3. Lengths noted to five seconds can make a 20-second eruption and a 4-minute one the same kind

**Input.** One watch runs from noon yesterday to 9:00 AM. It begins with 24 brief eruptions, each with a wait of 30 minutes: four of 0:10, twelve of 0:15 and eight of 0:20. Then come six with a wait of 90 minutes, lasting 3:50, 3:55, 4:00, 4:05, 4:10 and 4:15. At 9:05, add one at 9:00 that lasted 4:00.

**Right answer.** The line falls between 0:20 and 3:50, and the board says "10:28 AM – 10:32 AM". The brief has the page sort short from long and learn the wait after each, and these two could hardly be further apart. It gives just that answer when the 24 are timed to the second, from 0:09 to 0:22. None of README.md's four limits covers this: there are no slips, and it warns only of whole minutes and of close kinds.

**What it did.** **Waits** put the line at 0:18, with a usual wait of 30 minutes after both kinds. The board said "9:21 AM – 10:39 AM", with a best guess of 9:30, which is an hour early. With the last length corrected to 0:20, it said "a long one, lasting 0:20", and gave the same window.

More notes don't cure it. I drew geysers where 85 in 100 eruptions last 20 seconds, varying by 4, and the rest about 4:00. Noted to five seconds, the line was misplaced in 88 of 200 notebooks of 50 eruptions, and in 71 of 200 with 1,000. Timed to the second, that was 2 and none. It's much rarer when 70 in 100 are brief, at 12 and 1.

### Bug 4. The Logbook's search doesn't find an entry by its time

**Input.** In the hourly notebook, open the **Logbook** and search for "5:58".

**Right answer.** The row that reads "Mar 1, 5:58 AM". The page itself names an entry by its time when it sends someone to the Logbook to correct it.

**What it did.** It said "No results", as it did for "7:00" and "9:00 AM". **Score** doesn't find a window by the time when it was posted either. A date can match the wrong rows: in the example on March 1, 2027, "Feb 27" gave a first page that was all February 28.

### For the owner to decide

I saw each of these. README.md allows them or is silent, but they could hurt.

9. **When It has stopped is refused, the stopwatch runs on and the true length is lost.** In the hourly notebook, Ada adds a visitor's eruption at noon, give or take 60 minutes, and starts watching at 12:30. She times one from 1:00 to 1:02. The page refuses it, and tells her to correct the noon entry. She narrows that to 15 minutes, and presses again at 1:05. Her eruption is noted as lasting 5:01, and nothing says that it's wrong. Should the first press hold the length?
10. **A backup that's made during an eruption carries the hours and not the eruption.** Ada watches from 9:02, presses **It’s erupting!** at 10:00, and ends her watch at 10:01. Bo starts his then, and pools her backup. At 10:30 his board says "Overdue" and "it hasn’t played yet". After he times 11:00, the gap from 9:00 is "2 h, a certain wait", the window is "Late", and the board says "11:33 AM – 1:25 PM". A new phone that takes her backup whole drops the stopwatch too. Neither downloading nor opening it mentions the stopwatch. Does the rule against bringing "someone's hours without the eruptions that they noted in them" cover this?
11. **Two people who each follow "Cross one out" can lose the eruption.** Ada has it at 10:00 and Bo at 10:03, as with clocks that disagree. They swap, and each crosses out the other's. When she next pools his backup, both are gone, a wait of two hours is certain, and "11:56 AM – 12:04 PM" becomes "11:33 AM – 1:25 PM". The question does list the crossing out, but it reads like the removal of a duplicate.
12. **A second tap, half a second later, lands on the button that has taken the first one's place.** This is item 4 again, elsewhere on a phone of 390 by 844 pixels. A quick double tap does no harm.
    - On **End watch**, it starts a new watch in Ada's name as she leaves. She left at 10:10, somebody timed 11:00, and the 50 minutes between counted as watched, in "a certain wait".
    - On **Start watching**, it ends the watch.
    - On **Pool the notes**, with two geysers to ask about, it pools the second unread, which can't be undone.
13. **Where watches are little longer than a wait, windows close too soon, and Score hides it.** A long wait seldom fits in a watch, so it's neither learned from nor scored. I simulated 20 months of a geyser that rests 105 minutes, varying by 15, with watches of two hours and breaks of half an hour. In each month's second half, 78 in 100 waits fell in their window and nearly all the rest were late, while the score was 88 in 100. With all-day watches both were about 90, which is what README.md expects. This follows from the brief's first rule, so it may only need saying.
