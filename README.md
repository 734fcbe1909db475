# Race Day Course Control

You direct a city marathon on a morning that turns hot. Six thousand simulated runners start in four
waves, slow down, drop out and now and then cross a timing mat unread. From the mats, the console
estimates where they are and when each water table will run dry. You hold waves, send three vans and
three aid teams, and set the closing vehicle's speed. Then you review the shortages, the waits by the
road, and how long each street was closed.

It's a web page with no server, written in Stet. Stet's pages are experimental, and this one has been
tried only in Chromium.

    stet run --watch    # serves it at http://127.0.0.1:8080
    stet test
    stet prove
    stet release        # writes the site to site/dist

## Using it

Choose a morning and begin. The clock stops when there's something to decide, unless you tell it to
keep running or to decide for you. The Decisions box has room for two items, and has a button when
there are more. On a phone it shows them all. Press `?` for help and the keys.

- **Water** has each table's estimated stock, and sends vans.
- **Waves** holds a wave and those behind it. That buys the vans time, but keeps streets closed.
- **Streets** sets the closing vehicle's speed, and reopens streets behind it. The vehicle picks up
  everyone whom it overtakes.
- **Runners** sends aid teams, lists who is missing, and follows any bib from mat to mat. Press the
  tally's count of the missing to go to the top of that list, on its first page.
- **Log** goes back to just before any order, so that you can decide differently.

The review comes when the last street reopens, or at 17:00. On a hot morning, the console's advice
alone leaves hundreds of runners without water. See whether you can get that to nobody. Where several
vans reached a table in the same minute, the review's timeline says how many.

A rehearsal is kept in the browser. A reload brings it back paused, at the minute that it was showing.
If several tabs are open, each runs and keeps its own. A new tab begins from the last to move, so that's
the only one left once they're all closed.

## When the clock waits

- With "Wait for me", the clock never leaves a minute that has advice that you haven't passed over.
  You pass over all that's in the box by pressing Run, or by telling a waiting clock not to wait.
- Once a van or a team has gone, whoever sent it, where the next should go is a new question.
- While the clock waits, each item that it's waiting for is marked "New", and the box scrolls to show
  the first of them in full. The items keep their order. Where the whole page scrolls, as on a phone,
  it's brought to that item as the clock stops. Once the clock goes on, nothing is marked, and the box
  is back at its top.
- The heat warning at 08:10 pauses the clock, as the help and a reload do, and nothing is marked then.
- The A key takes the first item that has an order. If the box cuts that item off, A brings it into
  view and gives no order.

## Reminders

From 10 minutes before its promised time until it reopens, a street has a reminder in Decisions.

- It counts down to the promised minute in amber, and then says in red how late the street is.
- It replaces any other advice about that street. Streets are in course order, after a van's advice and
  before a search.
- With "Wait for me", the clock stops when a reminder begins, even if that street was passed over
  before. A reminder that's been run past stays, and doesn't stop the clock again.
- **It has its "Reopen street" button only once the closing vehicle has driven the whole street.** Until
  then it says when the street will be clear, and "Decide for me" and the key for advice go on to the
  next item. The clock still stops when a street is first offered, even under a reminder that's been
  run past, since that's the first chance to reopen it.

## Aid teams

Some runners who drop out sit by the road until they're picked up. Three aid teams can fetch them.

- **A search** covers a leg: the road from one mat up to, but not including, the next. The team reaches
  the first mat 10 minutes after it's sent, and then rides 250 meters a minute. At each minute's end it
  picks up those sitting on that minute's stretch, nearest first and then by bib, unless the closing
  vehicle gets to them in the same minute. Each is a known withdrawal at once.
- The search ends when the team's four seats are full or it reaches the next mat, and the team is free
  10 minutes later. A search is refused if no team is free, another search of that leg hasn't ended, or
  the closing vehicle has driven the whole leg.
- **A missing runner has one mark at most.** It's "Not found" if a team that was sent at or after their
  due time has finished their leg with a seat to spare. Their leg ends at the mat where they're missing.
  Otherwise it's "Likely stopped" once they're 45 minutes overdue.
- **The advice** is to search the leg with the most runners marked "Likely stopped", of those that a
  team could be sent to now and would finish in time. In time means that, riding all of the leg, it
  would reach the far mat in an earlier minute than the closing vehicle at its present speed. A vehicle
  on hold never gets there. The earlier leg wins a tie. It comes after the other advice, and stops the
  clock as a van's does. A team can still be sent by hand to a leg that it wouldn't finish in time.
- **The review** counts those who sat down, and who picked them up. A wait runs from the first clock
  minute that finds a runner sitting until their pickup, or the rehearsal's end. The longest wait, and
  the number over an hour, are shown beside those of the same rehearsal with its searches left out.

## Limits

- **The count that the closing vehicle will overtake is a rough guess.** It can't foresee who will stop,
  or slow down after a dry table. On the warm morning with no orders it's about 1 at 10:00, and the
  vehicle takes 237.
- **Only one van is advised at a time,** even if you've passed it over. Watch Water for the other tables.
- **A runner whom no mat has read is never missing,** so nothing prompts a search for them.
- **"Not found" can mark someone who is sitting by the road,** if they passed a mat unread and sat down
  farther on.
- **"Nobody is on the course." leaves out the missing,** who may be sitting beside it.
- **An estimated time can be after the 17:00 end,** or even past midnight, when it reads like "24:44".
- **Vans a minute or two apart can look like one** on the review's timeline.
- **A double click on advice can give two orders,** since the next item takes the first one's place.
- **The keys do nothing while the "When there's a decision" list has the focus.**
- **"Try different runners" has no way back to the last field.**
- **On a touch screen 320 pixels wide, the page scrolls sideways.**

## The rules that it keeps

### Proved

These hold for every field of runners and any orders. The files are in site/src/rules.

- **A runner seen at a later mat is never listed as missing at an earlier one,** in the list or on
  their card. A mat's read reaches the console in the minute that it's made. Everyone who is unaccounted
  for is either placed on the course or missing, just once, as their card says. Once the closing vehicle
  is in, they're all missing. (survey.stet, race.stet)
- **A street is offered for reopening exactly when the closing vehicle has driven all of it** and it's
  still closed, and no other street can be reopened. No simulated runner is then waiting to start, or on
  the road anywhere before that street's end, and the estimate counts nobody on it. (closure.stet,
  race.stet, survey.stet)
- **Starters equal finishers, known withdrawals and runners not yet accounted for.** A starter is anyone
  whom a mat has read or who was reported as withdrawn, so a runner with neither is in no count or list.
  Nobody is counted as finished or withdrawn who isn't. Once the closing vehicle is in, every finisher
  and every reported withdrawal is counted, and only those who went home without a word are unaccounted
  for. (ledger.stet, race.stet, review.stet)
- **A street has a reminder exactly from 10 minutes before its promised time until it reopens,** and no
  street is in the advice twice. A van comes first, then the streets in course order, and then a search.
  No advice offers to reopen a street that the closing vehicle hasn't driven. (advice.stet)
- The closing vehicle leaves 10 minutes after the last gun, and moves at the speed that's set. It picks
  up everyone still on the road whom it has overtaken, and nobody else. (desk.stet, field.stet, race.stet)
- **A team picks up only runners who are really sitting where it has just ridden,** and leaves none of
  them while it has a seat free. It takes the nearest first, and then goes by bib. Each takes one seat
  and is a known withdrawal in that minute, and nobody is picked up twice. (race.stet, field.stet)
- A team can be sent to a leg exactly when one is free, no search of that leg is still going, the closing
  vehicle hasn't driven the whole leg, and the rehearsal isn't over. Only a team with four aboard stops
  short of the next mat. No team is sent within 10 minutes of its last search's end. (teams.stet,
  desk.stet)
- As the teams ride, they change no table, no street, no runner who isn't sitting, and not the closing
  vehicle. That the rest of the day then comes out the same is only tested. (race.stet)
- A missing runner has just the mark that "Aid teams" gives above, and no mark takes anyone off the
  missing list. (marks.stet)
- **No search is advised for a leg that the closing vehicle, at its present speed, would finish before
  the team or in the same minute.** One is advised whenever a team could go to any other leg with a
  runner marked "Likely stopped", and for the one of those with the most. (advice.stet)
- Those who sat down equal those picked up by teams, those picked up by the closing vehicle and those
  never reached. (review.stet)
- An order does what it says and nothing else, and one that's refused changes nothing. Short of going
  back or starting over, nothing undoes a reopening or its time, a gun, a van's trip, a search, a read
  or a withdrawal. Without an order, from you or from "Decide for me", no wave is held, no van or team
  is sent, no street reopens, and the closing vehicle keeps its speed. (desk.stet, race.stet)
- The page starts over or goes back only after it has asked, and been told yes. (site/src/app.stet)
- The count of streets that will reopen late is of just those that are still closed, and can't reopen
  by their promised time at the closing vehicle's present speed. (traffic.stet)
- Waves keep their order, go at least 15 minutes apart and are at most an hour late. (waves.stet)
- No van sets off again before it has had time to drive out and back, and the depot never sends more
  loads than it has. A table's real cups are always its opening stock and the loads that have reached
  it, less those poured. The cups on the console are an estimate, which is only tested. The count of
  the vans that reached a table in each minute is right. (fleet.stet, water_table.stet, race.stet)
- Once two mats have read a runner, their projected pace doesn't depend on their entry form.
  (projection.stet)

The proofs leave these out:

- **The screen and the clock.** They cover the figures and the advice, but not how those are drawn, or
  whether the clock stops for them.
- **Reloads and other tabs.** They cover a rehearsal while its page stays open.
- **Estimated times,** such as when a runner is due at a mat, or the closing vehicle at a street's end.
  So they don't say that anyone is listed as missing before the closing vehicle is in.
- **The course and the runners' speeds.** They take the distances, the promised times and the vans'
  driving times from course.stet as given, and don't say how far a runner goes in a minute.
- **Crashes.** They say nothing of code that stops with an error.

### Checked by the compiler

- Only the review and the switch "Compare with the real runners" look at the real runners or a table's
  real cups. (site/src/app.stet)
- Only a table's shown status asks whether it has radioed that it's dry. (site/src/app.stet)
- The estimates, marks and advice can't reach the page's race, play one of their own, or run the
  simulated runners. (package.stet)
- Your orders and those of "Decide for me" all go by one function. (site/src/app.stet)
- The page makes a new race only when it loads, starts over, goes back or changes the morning, and for
  the review's comparisons. (site/src/app.stet)

Those don't cover race.stet itself, which holds both the truth and the desk, and could hand either to
anyone. Nor do they stop an estimate from comparing the whole radio with `==`, which is only tested.

### Only tested

- The simulation: how runners slow, drink and drop out, how often a mat misses one, the time on a read,
  how late a marshal's report is, when a table radios, and a van's time to unload and load.
- The estimates: where a runner is, when they count as overdue, when a table runs dry and where a van
  should go. In the races that are tested, nine runners in ten are placed within 250 meters, and a dry
  time that's given an hour ahead is right to five minutes. A table's estimated cups can be several
  hundred off: a runner who withdraws isn't counted at any table beyond their last read.
- That with the other orders the same, searches change nobody's finish, no table's real water and no
  street's offer. Random days are played with and without them, and each search's pickups are compared
  with a plain model. That the closing vehicle wins a tie, that a full team stops in that very minute,
  and the review's waits are only tested too.
- That the review waits for the end, that the real crowd is drawn only while the switch is on, and that
  the forecast on the screen doesn't give the morning away.
- When a rehearsal ends, the review's other figures, going back, and saving, also with two tabs open.
  At each speed, the save is compared with the screen after every frame. One test keeps a save from the
  first release, and fails if a change to the simulation alters its tally, its estimated cups or its
  streets.
- A reminder's words, its color and its button, and that "Decide for me" goes past one with no button.
- When the clock waits. Random directors switch between its choices and give orders by hand, and each
  minute is compared with a model that remembers what they passed over, as is each "New". That the first
  new item is in view, and that A takes nothing that's cut off, are tried at four sizes of screen.
- That no advice can be taken or passed over during the briefing, that a held key acts once, and that
  changing the morning keeps the orders.
- All that the page draws. The offers are read back for every street, and the missing list and the
  cards late in a race. The way to the missing list is tried at four sizes of screen.

The runners, the weather and the city are made up, and the model isn't fitted to any real race.

## Where the brief was silent

- "From the mats alone" means that no estimate sees a real runner or counts a table's cups. Estimates do
  use the forecast, the director's own orders, reported withdrawals, and the time on a runner's entry
  form until two mats have read them. A table radios when it's dry, which is shown but isn't used in
  any estimate.
- A runner is missing at the mat after their last read, once they're overdue by 3 minutes plus a fifth
  of that leg's expected time, or once the closing vehicle is in.
- A finisher whom the mat missed is reported by hand 20 minutes later. A few dropouts tell nobody, and
  stay unaccounted for to the end.
- The closing vehicle leaves by itself, 10 minutes after the last gun.
- The free team with the lowest number goes. Until it reaches its leg, it's drawn hollow at the first mat.
- A leg's "last search" is the last that has ended. Its "Likely stopped" count stays after the closing
  vehicle has driven it.
- A runner who sits down in the very minute that they're picked up counts as having sat down, with a wait
  of no minutes. A wait of exactly an hour isn't over an hour.

The owner has since settled these. No list of rehearsals is kept. The radio prompts no advice. Estimates
may use entry forms and the forecast. A street's offer has no warning about missing runners. A table
that's packed up shows no figure for its cups, and its ring on the map is empty, since the estimate can
creep upward. The choices above for the aid teams stand, and so does the rule for a reminder's
button.

## The code

- site/src/rules has no vars or views. `Field` is the truth, `Desk` is what the console has heard, and
  `Race` passes news from one to the other. The estimates take only a `Desk`.
- site/src/rehearsal.stet holds the page's state and runs the clock, and saving.stet keeps it.
- site/src/views draws it. A view can reach the `Field` only by `Race.truth`, and app.stet lists those
  that may.

The page uses Stet's look, icons, data tables, zoomable frame, tabs, dialogs and shortcuts. It leaves
out extra/panes, since the two columns have to become one on a phone. It has no toasts, since a
decision has to stay until it's made, and no tooltips, since the map's labels are always shown.
