# Reviews

## 2027-01-09, at 0567427

I read the rules and the views, and played the built page in Chromium. I tried whole days by hand and
with each choice of "When there's a decision", held waves and a held or slow closing vehicle, double
clicks, held keys, keys behind a dialog, odd bibs, a missing list that shrinks under its last page,
"93 missing" at ten sizes of screen, reloads, two tabs, and broken or full storage. In 331 stops of
random play over eight days, the tally balanced, the reminders and offers agreed with Streets, and no
offered street showed a runner. In 27 mild, warm and hot days on the console's advice, no table that was
estimated to last ran dry with too little warning for a van.

The cases have the first field of runners (seed 1), unless they name another.

### Bugs

1. **After a spell of "Decide for me", "Wait for me" runs past new advice.**
   - Input: on the hot morning, with "Wait for me", take all the advice at each stop. At the 09:28 stop,
     "Brewery runs dry by 10:39", choose "Decide for me", which sends that van. Choose "Wait for me"
     again by 09:35, and go on taking the advice at each stop.
   - Right answer: the clock stops at 10:18 for "Brewery runs dry by 10:59", as it does if the 09:28 van
     is sent by hand. README.md says that the clock stops when there's something to decide, and this
     director never passed any advice over.
   - It did: the clock ran on from 10:08 to 10:45, with that advice showing and two vans at the depot.
     Played on to the review, with the switch made and undone at 09:28, tables turned runners away
     2,741 times, against 628 with that van sent by hand.
   - Searches too: on the mild morning, take all the advice, but make the same switch at the 12:25 stop.
     The clock should stop at 13:38 for "Search 30–35 km", since "once a team has been sent, where the
     next should go is a new question". It ran from 13:10 to 14:05.

2. **A reload while the clock runs takes back a gun that has gone.** This one is small: no order is lost.
   - Input: on the hot morning, run on from 08:10 with "Keep running", and reload at 08:18 without
     pausing. Waves shows Blue as "08:15 gone" just before.
   - Right answer: Blue has still gone. README.md says that a rehearsal is kept across a reload, and
     that only going back or starting over undoes a gun.
   - It did: the page came back at 08:10, with Blue's gun "in 5 min".

### For the owner to decide

- **What stopped the clock can be out of sight.** On the hot morning with no orders, at 1440 by 900,
  press Run at 11:44. The clock stops at 11:45 for North Bridge's reminder, which is fifth, behind
  "Show 4 more". The two items in view are old, nothing says which is new, and Run passes it over unseen.
- **The A key can take advice that's out of sight.** On the mild morning, with the closing vehicle on
  hold from the start, at 10:30 the box shows two reminders without buttons. A sends a team to
  Start–5 km, from behind "Show 1 more". README.md says both that the key goes on to the next item, and
  that only advice on the screen can be taken.
- **Vans a minute apart still look like one on the timeline.** In a day that ends at 17:00, vans sent to
  Guildhall at 10:00, 10:01 and 10:02 make what looks like one dot, with no count. One sent to Chapel at
  08:10 and two at 08:11 look like one dot marked "×2". The ticket asked only about the same minute.
- **A double click gives two different orders.** On the hot morning at 08:10, one on "Send van" sends vans
  to Ropery and Chapel. At 11:40, one on "Reopen street" reopens Harbor Parade and Ropewalk.
- **An idle tab can replace a rehearsal without asking,** as README.md allows. Open two tabs, give orders
  in one, and then only press "Mild" in the other. Once both are closed, the orders are gone.
- **A runner whom no mat has read is never missing.** On the hot morning with seed 181, bib 5067 is missed
  by the start mat and sits down at 4.3 km at 09:17. Their card says "Not seen at any mat", and they
  aren't a starter, so nothing prompts a search for them. It follows from README.md's meaning of a
  starter. One field in the 400 that I tried had such a runner at 09:20.
- **A time can be past midnight.** Hold the closing vehicle at the start, and set it to Slow at 16:55.
  Streets and High Street's reminder say "at 24:44", though the rehearsal ends at 17:00.

## 2027-01-09, a second look, at 4924de1

The code is as it was for the review above, so I didn't try its findings again. In Chromium, I tried the
scorching morning, the sorting of the missing list and the review's tables, paging and slow clicks while
the clock runs, a held Enter, double clicks and taps where a dialog's "Go back" opens over the log's,
scrolling by touch over the map, short and sideways screens, the browser's Back button, and a processor
six times slower. I went back 17 times in two days, and each time the console matched a fresh load of
that moment. Played on, both days gave the same review again. Apart from the page, I compared the
estimates with the real runners over some 90 days, with held waves and a brisk or held closing vehicle.

The cases have the first field of runners (seed 1).

### Bugs

I found no new one, beyond a slip of grammar. On the warm morning at 10:00 with no orders, Streets says
"overtakes about 1 runner, who have to withdraw".

### For the owner to decide

- **Passing one table over hides the next table's need until it's too late.** On the hot morning, with
  "Wait for me", take all the advice but Brewery's. Brewery is the only van advised from 09:28, though a
  van is free. The clock first stops for Observatory at 11:02: it "runs dry by 11:09", and a van "arrives
  at 11:34". The help does say that one van is advised at a time.
- **The count that the closing vehicle will overtake can be far out, and nothing says so.** With no
  orders, at 10:00 Streets says "about 1 runner" on the warm morning, and the vehicle takes 237. On the
  hot one it says 33, and takes 474. It can be too high as well: on the warm morning, with the advice
  taken and Brisk chosen at 08:10, the estimate is 614, and it takes 412.
- **A search can be advised that can't find anyone.** Leave the scorching morning to "Decide for me". At
  13:21 the advice is "Search 25–30 km", with the closing vehicle at 29.2 km, so the leg is cleared before
  the team gets there. That team is out for 40 minutes and finds nobody, while those on the two legs ahead
  come back full. It follows README.md's rule. Most of the days that I played on the advice had such a
  search.
- **"Not found" can mark someone who is sitting by the road.** In that same day, bib 2931 passes the
  30 km mat unread, and sits down at 34.4 km at 11:44. At 12:48 their card says "Not found", after a
  search of 25–30 km. From then on they count toward no leg's advice, and they wait until 14:09.
- **The chart says "Nobody is on the course." while runners sit beside it.** On the hot morning, hold the
  closing vehicle at the start. At 16:40 it says so, with 218 listed as missing, of whom 169 are sitting.
- **"Try different runners" can't be undone.** Its question says only that the orders will be lost. But
  the page never shows which field it has, and has no way back to the last one, or to the first.
- **The keys stop working after a choice of "When there's a decision".** The focus stays on that list, and
  P, A and the keys for speed do nothing until it's moved. The help doesn't say so.
- **On a touch screen 320 wide, the page scrolls sideways,** and the help button is off its edge.
