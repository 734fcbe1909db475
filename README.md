# Race Day Course Control

This page lets a marathon's director rehearse a morning that turns hot. Six thousand simulated
runners start in four waves, slow down, drop out and now and then cross a timing mat unread. From
the mats, the console estimates where they are and when each water table will run dry. You hold
waves, send three vans and three aid teams, and set the speed of the closing vehicle, behind which
the streets reopen. Then you review the shortages, the waits by the road, and how long each street
was closed.

The runners, the weather and the city are made up, and the model isn't fitted to any real race.

## A first rehearsal

The page has no server. It's written in Stet, whose pages are experimental, and has been tried only
in Chromium. In this folder, run:

    stet run --watch

1. Open http://127.0.0.1:8080. If you've been there before, use a private window, since the page
   keeps your last rehearsal.
2. Leave "Hot" chosen, and press "Begin the rehearsal". The clock runs from 07:50 and pauses at
   08:10. The Decisions box says "Heat warning: 31 °C by noon" and "Ropery runs dry by 09:13".
3. Press "Send van". In Water, the first van now reads "Ropery" and "ready 09:28", and the advice
   moves on to "Chapel runs dry by 09:42".
4. In the Decisions box, change "Wait for me" to "Decide for me". Press "20 min/s", and then "Run".
5. In about half a minute the clock reaches 15:19, and the review opens. Its headline is "628
   runners found a table dry, but every street reopened on time."

| The review's figure | Yours | Shown under it |
|-|-|-|
| Times a table turned a runner away | 628 | 12,080 if you'd given no orders |
| Streets on time | 9 of 9 | 9 reopened by 15:19 |
| Finishers, of 5,818 starters | 5,492 | 4,705 if you'd given no orders |
| Known withdrawals | 306 | 25 by the closing vehicle |
| Not accounted for | 20 | 20 went home without a word |
| Sat down by the road | 58 | 56 picked up by aid teams, 2 by the closing vehicle, and 0 never reached |
| Longest wait | 2 h 12 | 3 h 53 without your searches |
| Waited over an hour | 20 | 52 without your searches |

So the advice alone leaves hundreds without water. Press "Rehearse again", and see whether you can
get that to nobody. Press `?` for help and the keys, and give your own orders from these panels:

- **Water** has each table's estimated stock, and sends vans.
- **Waves** holds a wave and those behind it. That buys the vans time, but keeps streets closed.
- **Streets** sets the closing vehicle's speed, and reopens streets behind it.
- **Runners** sends aid teams, lists who is missing, and follows any bib from mat to mat.
- **Log** goes back to just before any order, so that you can decide differently.

## Limits

- The count that the closing vehicle will overtake is a rough guess. It can't foresee who will stop,
  or slow down after a dry table. On the warm morning with no orders it's about 1 at 10:00, and the
  vehicle takes 237.
- Only one van is advised at a time, even if you've passed it over. Watch Water for the other
  tables.
- A runner whom no mat has read is never missing, so nothing prompts a search for them.
- "Not found" can mark someone who is sitting by the road, if they passed a mat unread and sat down
  farther on.
- "Nobody is on the course." leaves out the missing, who may be sitting beside it.
- An estimated time can be after the 17:00 end, or even past midnight, when it reads like "24:44".
- Vans a minute or two apart can look like one on the review's timeline.
- A double click on advice can give two orders, since the next item takes the first one's place.
- The keys do nothing while the "When there's a decision" list has the focus.
- "Try different runners" has no way back to the last field.
- On a touch screen 320 pixels wide, the page scrolls sideways.

## What is proved, and what is only tested

Each rule is given once below, under the way that it's checked. A proved rule holds for every field
of runners and any orders, while a tested one has only been tried on examples. The proofs go only so
far:

- They cover the figures and the advice, but not how those are drawn, or whether the clock stops for
  them. All that the page draws is only tested.
- They cover a rehearsal while its page stays open, and not reloads or other tabs.
- They don't cover estimated times, such as when a runner is due at a mat, or the closing vehicle at
  a street's end. So they don't say that anyone is listed as missing before the closing vehicle is
  in.
- They take the distances, the promised times and the vans' driving times from course.stet as given,
  and don't say how far a runner goes in a minute.
- They say nothing of code that stops with an error.

### Runners

**Proved** in survey.stet, race.stet, ledger.stet, review.stet and projection.stet:

- A runner seen at a later mat is never listed as missing at an earlier one, in the list or on their
  card. A mat's read reaches the console in the minute that it's made. Everyone who is unaccounted
  for is either placed on the course or missing, just once, as their card says. Once the closing
  vehicle is in, they're all missing.
- Starters equal finishers, known withdrawals and runners not yet accounted for. A starter is anyone
  whom a mat has read or who was reported as withdrawn, so a runner with neither is in no count or
  list. Nobody is counted as finished or withdrawn who isn't. Once the closing vehicle is in, every
  finisher and every reported withdrawal is counted, and only those who went home without a word are
  unaccounted for.
- Once two mats have read a runner, their projected pace doesn't depend on their entry form.

**Only tested:**

- Runners slow, drink and drop out, and mats time them and miss a few. A marshal reports a dropout
  late, and a few dropouts tell nobody. A finisher whom the mat missed is reported by hand 20
  minutes later.
- A runner is missing at the mat after their last read, once they're overdue by 3 minutes plus a
  fifth of that leg's expected time. Pressing the tally's count of the missing goes to the top of
  that list, on its first page.
- In the races that are tested, nine runners in ten are placed within 250 meters.

### Water and waves

**Proved** in waves.stet, fleet.stet, water_table.stet and race.stet:

- Waves keep their order, go at least 15 minutes apart and are at most an hour late.
- No van sets off again before it has had time to drive out and back, and the depot never sends more
  loads than it has. A table's real cups are always its opening stock and the loads that have
  reached it, less those poured.

**Only tested:**

- The console estimates each table's cups, when it will run dry, and where a van should go. In the
  races that are tested, a dry time that's given an hour ahead is right to five minutes. The cups
  can be several hundred off, since a runner who withdraws isn't counted at any table beyond their
  last read.
- A van takes time to unload and to load, and a table radios when it's dry.
- A table that's packed up shows no figure for its cups, and its ring on the map is empty, since the
  estimate can creep upward.

### Streets and reminders

**Proved** in desk.stet, field.stet, race.stet, closure.stet, advice.stet, survey.stet and
traffic.stet:

- The closing vehicle leaves by itself 10 minutes after the last gun, and moves at the speed that's
  set. It picks up everyone still on the road whom it has overtaken, and nobody else.
- A street is offered for reopening exactly when the closing vehicle has driven all of it and it's
  still closed. No other street can be reopened, and no advice offers one. Once it's offered, no
  simulated runner is waiting to start, or on the road anywhere before that street's end, and the
  estimate counts nobody on it.
- A street has a reminder exactly from 10 minutes before its promised time until it reopens. That
  replaces any other advice about the street.
- The count of streets that will reopen late is of just those that are still closed, and can't
  reopen by their promised time at the closing vehicle's present speed.

**Only tested:**

- A street's offer has no warning about missing runners.
- A reminder counts down to the promised minute in amber, and then says in red how late the street
  is.
- It has its "Reopen street" button only once the street is on offer. Until then it says when the
  street will be clear, and "Decide for me" and the A key go on to the next item.

### Aid teams

Some runners who drop out sit by the road until they're picked up. A team fetches them by searching
a leg, which is the road from one mat up to, but not including, the next. A missing runner's leg
ends at the mat where they're missing.

**Proved** in teams.stet, desk.stet, race.stet, field.stet, marks.stet and advice.stet:

- A team can be sent to a leg exactly when one is free, no search of that leg is still going, the
  closing vehicle hasn't driven the whole leg, and the rehearsal isn't over.
- It reaches the first mat 10 minutes after it's sent, and then rides 250 meters a minute. Only a
  team whose four seats are full stops short of the next mat. It's free 10 minutes after its search
  ends.
- At each minute's end it picks up only runners who are really sitting on that minute's stretch,
  nearest first and then by bib, and leaves none of them while it has a seat free. Each takes one
  seat and is a known withdrawal at once, and nobody is picked up twice.
- As the teams ride, they change no table, no street, no runner who isn't sitting, and not the
  closing vehicle.
- A missing runner has one mark at most, and no mark takes them off the list. It's "Not found" if a
  team that was sent at or after their due time has finished their leg with a seat to spare.
  Otherwise it's "Likely stopped" once they're 45 minutes overdue.
- The advice is to search the leg with the most runners marked "Likely stopped", of those that have
  any, that a team could be sent to now, and that it would finish in time. The earlier leg wins a
  tie. In time means that, riding all of the leg, the team would reach the far mat in an earlier
  minute than the closing vehicle at its present speed. A vehicle on hold never gets there. You can
  still send a team by hand to a leg that it wouldn't finish in time.

**Only tested:**

- The free team with the lowest number goes. Until it reaches its leg, it's drawn hollow at the
  first mat.
- A team stops in the very minute that it's full. If the closing vehicle gets to a runner in the
  same minute as a team, the vehicle takes them.
- With the other orders the same, searches change nobody's finish, no table's real water and no
  street's offer.
- A leg's "last search" is the last that has ended. Its "Likely stopped" count stays after the
  closing vehicle has driven it.

### Decisions and the clock

**Proved** in advice.stet, desk.stet and race.stet:

- In the advice, a van comes first, then the streets in course order, and then a search. Nothing
  comes twice.
- An order does what it says and nothing else, and one that's refused changes nothing. Short of
  going back or starting over, nothing undoes a reopening or its time, a gun, a van's trip, a
  search, a read or a withdrawal. Without an order, from you or from "Decide for me", no wave is
  held, no van or team is sent, no street reopens, and the closing vehicle keeps its speed.

**Only tested:**

- The clock stops for advice, unless you choose "Keep running" or "Decide for me". With "Wait for
  me", it never leaves a minute that has advice that you haven't passed over. You pass over all
  that's in the box by pressing Run, or by telling a waiting clock not to wait.
- Once a van or a team has gone, whoever sent it, where the next should go is a new question.
- A street stops the clock once when it's first offered, and once when its reminder begins, even if
  you passed over whichever came first. A reminder that's been passed over stays in the box.
- With "Wait for me", the heat warning pauses the clock at 08:10. The help and a reload always pause
  it. Nothing is marked "New" during a pause. Until the warning, the forecast on the screen doesn't
  give the morning away.
- The Decisions box has room for two items, and has a button when there are more. On a phone it
  shows them all.
- While the clock waits, each item that it's waiting for is marked "New", and the box scrolls to
  show the first of them in full. The items keep their order. Where the whole page scrolls, as on a
  phone, it's brought to that item as the clock stops. Once the clock goes on, nothing is marked,
  and the box is back at its top.
- The A key takes the first item that has an order. If the box cuts that item off, A brings it into
  view and gives no order. A key that's held down acts once.
- No advice can be taken or passed over during the briefing, and changing the morning keeps the
  orders.

### The review

**Proved** in review.stet and fleet.stet:

- Those who sat down equal those picked up by teams, those picked up by the closing vehicle and
  those never reached.
- The count of the vans that reached a table in each minute is right.

**Only tested:**

- The review comes when the last street reopens, or at 17:00, with the figures that the first
  rehearsal shows. Where several vans reached a table in the same minute, its timeline says how
  many.
- A wait runs from the first clock minute that finds a runner sitting until their pickup, or the
  rehearsal's end. A runner who sits down in the very minute that they're picked up counts as having
  sat down, with a wait of no minutes.
- The longest wait, and the number over an hour, are shown beside those of the same rehearsal with
  its searches left out. A wait of exactly an hour isn't over an hour.

### Saving and going back

**Proved** in app.stet:

- The page starts over or goes back only after it has asked, and been told yes.

**Only tested:**

- Going back undoes an order and all that followed it.
- A rehearsal is kept in the browser, and no list of rehearsals is. A reload brings it back paused,
  at the minute that it was showing.
- If several tabs are open, each runs and keeps its own. A new tab begins from the last to move, so
  that's the only one left once they're all closed.
- A save from the first release comes back with the same tally, estimated cups and streets.

### What the console may know

No estimate sees a real runner or counts a table's cups. Besides the mats, estimates use the
forecast, your own orders, reported withdrawals, and the time on a runner's entry form.

**Checked by the compiler,** from package.stet and app.stet:

- The estimates, marks and advice can't reach the page's race, play one of their own, or run the
  simulated runners.
- Only the review and the switch "Compare with the real runners" look at the real runners or a
  table's real cups.
- Only a table's shown status asks whether it has radioed that it's dry, so the radio prompts no
  advice.
- Your orders and those of "Decide for me" all go by one function.
- The page makes a new race only when it loads, starts over, goes back or changes the morning, and
  for the review's comparisons.

Those don't cover race.stet itself, which holds both the truth and the desk, and could hand either
to anyone.

**Only tested:**

- No estimate gets round the rule on the radio by comparing all of it with `==`.
- The real crowd is drawn only while the switch is on.

## Working on the code

    stet test       # runs the tests, some of them in Chromium
    stet prove      # proves the claims
    stet release    # does both, and writes the site to site/dist

- site/src/rules has the rules and their claims, and no vars or views. `Field` is the truth, `Desk`
  is what the console has heard, and `Race` passes news from one to the other. The estimates take
  only a `Desk`.
- site/src/rehearsal.stet holds the page's state and runs the clock, and saving.stet keeps it.
- site/src/views draws it. A view can reach the `Field` only by `Race.truth`, and site/src/app.stet
  lists those that may.
- Each file's tests are beside it, and `open_at` in site/src/helpers.tests opens a rehearsal for
  them. Searches, the clock's stops and two open tabs are also played at random against plain
  models.

The page uses Stet's look, icons, data tables, zoomable frame, tabs, dialogs and shortcuts. It
leaves out extra/panes, since the two columns have to become one on a phone. It has no toasts, since
a decision has to stay until it's made, and no tooltips, since the map's labels are always shown.
