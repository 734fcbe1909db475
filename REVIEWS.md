# Reviews

## 2027-01-09, at 0567427

I read the rules and the views, and played the built page in Chromium. I tried whole days by hand and
with each choice of "When there's a decision", held waves and a held or slow closing vehicle, double
clicks, held keys, keys behind a dialog, odd bibs, a missing list that shrinks under its last page,
"93 missing" at ten sizes of screen, reloads, two tabs, and broken or full storage. In 331 stops of
random play over eight days, the tally balanced, the reminders and offers agreed with Streets, and no
offered street showed a runner. In 27 mild, warm and hot days on the console's advice, no table that was
estimated to last ran dry with too little warning for a van.

The cases have the first field of runners (seed 1), unless they name another.

### Bugs

1. **After a spell of "Decide for me", "Wait for me" runs past new advice.**
   - Input: on the hot morning, with "Wait for me", take all the advice at each stop. At the 09:28 stop,
     "Brewery runs dry by 10:39", choose "Decide for me", which sends that van. Choose "Wait for me"
     again by 09:35, and go on taking the advice at each stop.
   - Right answer: the clock stops at 10:18 for "Brewery runs dry by 10:59", as it does if the 09:28 van
     is sent by hand. README.md says that the clock stops when there's something to decide, and this
     director never passed any advice over.
   - It did: the clock ran on from 10:08 to 10:45, with that advice showing and two vans at the depot.
     Played on to the review, with the switch made and undone at 09:28, tables turned runners away
     2,741 times, against 628 with that van sent by hand.
   - Searches too: on the mild morning, take all the advice, but make the same switch at the 12:25 stop.
     The clock should stop at 13:38 for "Search 30–35 km", since "once a team has been sent, where the
     next should go is a new question". It ran from 13:10 to 14:05.

2. **A reload while the clock runs takes back a gun that has gone.** This one is small: no order is lost.
   - Input: on the hot morning, run on from 08:10 with "Keep running", and reload at 08:18 without
     pausing. Waves shows Blue as "08:15 gone" just before.
   - Right answer: Blue has still gone. README.md says that a rehearsal is kept across a reload, and
     that only going back or starting over undoes a gun.
   - It did: the page came back at 08:10, with Blue's gun "in 5 min".

### For the owner to decide

- **What stopped the clock can be out of sight.** On the hot morning with no orders, at 1440 by 900,
  press Run at 11:44. The clock stops at 11:45 for North Bridge's reminder, which is fifth, behind
  "Show 4 more". The two items in view are old, nothing says which is new, and Run passes it over unseen.
- **The A key can take advice that's out of sight.** On the mild morning, with the closing vehicle on
  hold from the start, at 10:30 the box shows two reminders without buttons. A sends a team to
  Start–5 km, from behind "Show 1 more". README.md says both that the key goes on to the next item, and
  that only advice on the screen can be taken.
- **Vans a minute apart still look like one on the timeline.** In a day that ends at 17:00, vans sent to
  Guildhall at 10:00, 10:01 and 10:02 make what looks like one dot, with no count. One sent to Chapel at
  08:10 and two at 08:11 look like one dot marked "×2". The ticket asked only about the same minute.
- **A double click gives two different orders.** On the hot morning at 08:10, one on "Send van" sends vans
  to Ropery and Chapel. At 11:40, one on "Reopen street" reopens Harbor Parade and Ropewalk.
- **An idle tab can replace a rehearsal without asking,** as README.md allows. Open two tabs, give orders
  in one, and then only press "Mild" in the other. Once both are closed, the orders are gone.
- **A runner whom no mat has read is never missing.** On the hot morning with seed 181, bib 5067 is missed
  by the start mat and sits down at 4.3 km at 09:17. Their card says "Not seen at any mat", and they
  aren't a starter, so nothing prompts a search for them. It follows from README.md's meaning of a
  starter. One field in the 400 that I tried had such a runner at 09:20.
- **A time can be past midnight.** Hold the closing vehicle at the start, and set it to Slow at 16:55.
  Streets and High Street's reminder say "at 24:44", though the rehearsal ends at 17:00.
