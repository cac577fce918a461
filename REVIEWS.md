# Reviews

Bugs 1 to 4 have since been fixed, and so has the follow-up that a corrected timing hid from the week. The other points stand.

## 2027-01-09, of ea8b48f

I read the rules, the store and the views, and drove the built page in Chromium. I found three bugs, and each needs two tabs. I found none with one tab.

Each example starts with a series that has Publicity, 14 days before the event, and under it Posters, 2 days before. Ada is on March 18, 2027, and no day is closed.

### Bugs, worst first

**1. Remove, in a checklist task's form, erases a note and a date that another tab has just saved.**

- Input: give Ada a one-off task, Banner. In tab A, click Banner. In tab B, set Banner's date by hand to March 10, add the note "Order no. 4471", and save. In A, where the form still shows a calculated date and no note, click Remove.
- Right answer: it's refused. README.md says "A form is refused if another tab has changed its task, event or name since it was opened." Save in this same form is refused here, and so are Remove in a master task's form and Delete in an event's.
- What it did: it said only "Removed “Banner”." The task, its date and its note went from both tabs and from the next backup. B's Undo was disabled, so only A's Undo could bring them back. A note is lost in the same way on a ticked task that has left the master.

**2. A form says that a done task stays on its day, and then Save moves it.**

- Input: in tab A, click Ada's Publicity and type the date February 20. In tab B, tick Publicity. A's form now has only the note, and says "This is done, so it stays on Thu Mar 4. Untick it to change that." Click Save.
- Right answer: Publicity stays on March 4, as the form says. README.md also says "A ticked task keeps the deadline that it had". If the typed date is meant to count, the form has to go on showing it.
- What it did: Publicity moved to Sat Feb 20, and Posters from March 2 to February 18.
- "Not needed this time" is hidden and saved in the same way. Publicity then shows just "Done", while Posters, which nobody has done, becomes "Part of a task that isn't needed", and Ada's card says "1 of 1 done".

**3. A new task is saved into another event, or under another parent, once its own has been undone.**

- Input: in tab B, add an event, Cy. In tab A, open Cy's checklist, click "Add a one-off task", and type "Cy's taxi". In B, click Undo, and add an event Di on August 1. In A, click Save.
- Right answer: "That event is no longer there.", which is what README.md gives for a form whose event another tab has taken away.
- What it did: the form's subtitle changed to "For Di only", and Save put "Cy's taxi" on Di's checklist, due July 25.
- The master does it too. B adds Room, and A begins a task Chairs that hangs from Room. B undoes Room and adds Food. A's Save gives "Chairs, 7 days before “Food”".

### For the owner to decide

These look deliberate, or README.md names them, but each could hurt a user.

- **A follow-up can be due before its event.** With Sundays and Mondays closed and an event on Sunday, March 14, "Thank the author", 1 day after, is due on Saturday the 13th. It says "Moved from Mon Mar 15: closed", but not that it now comes first.
- **Start my own drops the closed days.** I closed July 4 every year while the example was showing, and then started my own. The closure went. The form warns of "all its events and ticks", and the only way to keep closed days also keeps the example's master. Undo is offered.
- **Going back a version loses yearly closures without a word.** I served the version before them, ticked a task, and served this one again. The closure had gone. An old tab that was merely left open did no such harm: it showed deadlines on the closed day, and said that it couldn't save.
- **Two tabs that save at the same instant lose one change, silently.** I saw that with two ticks timed for the same millisecond, and not with ticks 20 ms apart or more. One person is unlikely to meet it.

### What I tried that held

- 720 exported deadlines matched a separate model. They used random closed weekdays and overlapping yearly closures around New Year and February 29, timings up to 365 days each way, and events in 2000, 2027, 2028, 2100 and 2199. A year with only February 29 open worked too.
- Half-typed and impossible dates, odd numbers of days, double clicks, and Ctrl+Z inside forms.
- Five time zones and browser languages, from UTC−11 to UTC+14.
- Emoji, markup, Hebrew, both spellings of "Café", and "END:VEVENT" in a note, through the calendar file and a backup.
- Backups that were cut short, empty, reformatted, from before several series, restored twice or added to their own library. Storage that was full or damaged, which the page reported each time.
- Eight series of 260 events and 40 tasks, and one of 120 events and 200 tasks. No tick, save or change of screen took over 0.4 s.

I didn't try dragging, another browser or a calendar app.

## 2027-01-09, of f990412

A second review of the same code, in Chromium, of what the one above left out. I found one more bug, which is rare. The three above are still open, and I didn't try them again.

The examples start from the same series as above.

### Bug

**4. The form for a task's date, skip and note turns into another task's, or another event's, and Save writes there.**

This is like bug 3, but it's in the form for an existing task, and it can happen in one tab.

- Input: in tab A, give Ada a one-off task, Banner, and download a backup. Undo, and add a one-off task, Chairs. Click Chairs, and type the date March 16 and the note "40 chairs". In tab B, restore the backup. In A, click Save.
- Right answer: README.md says that if another tab takes away a form's task or event, Save says "That task is no longer there." or "That event is no longer there." It does say so if the backup has neither Banner nor Chairs.
- What it did: the form's title changed to "Banner", and it kept what was typed. Save moved Banner from March 11 to March 16, and gave it the note "40 chairs".
- With events: add Bo on April 15, download a backup, undo, and add Cy on August 1. Click Cy's Publicity, and tick "Not needed this time". B restores the backup, and A saves. Bo's Publicity and Posters are now skipped.
- With no backup: B adds Chairs, and A opens it and types a note. The browser freezes A in the background, which I did through DevTools. B undoes Chairs and adds Banner. Back in A, Save puts the note on Banner.
- In one tab: make the backup and add Chairs, as at first. Restore the backup, click Banner and type a note. Click the toast's "Undo that", which works while the form is open, and then Save. The note is on Chairs.

### For the owner to decide

These look deliberate, or README.md names them, but each could hurt a user.

- **Postponing an event leaves behind the unfinished subtasks of a ticked task.** Confirm is 35 days before Ada, and Remind is 33 days after Confirm. I ticked Confirm and moved Ada to June 17. Remind stayed on March 16, with no remark. The form says "Its deadlines follow it, unless they're done or set by hand", and Remind is neither.
- **Adding a master task and then removing it deletes an event's one-off task of that name.** Ada had a one-off Banner, 7 days before. I added Banner to the master with that timing, and neither the form nor a notice said that it replaced hers. Removing it from the master left Ada with no Banner.
- **Removing a one-off task takes its subtasks without saying so.** Banner had two, and the notice was just "Removed “Banner”." The master's notice does mention subtasks. Undo is offered.
- **A follow-up that's still to come can be missing from the week.** On January 9, with an event on January 7, I added Pay to the master at the form's default of 7 days before, and then corrected it to 7 days after. It's due on January 14, but stays "Added after this event", and that week says "Nothing due". Put away also hides a follow-up that isn't due yet, from the week and the calendar file.
- **A rename can be refused for a task that's hard to find.** Renaming a master task to Banner gave "There's already a task with that name in the same place." The master had none. It was a one-off task of an event in 2025, which the message doesn't name.

### What I tried that held

- 81 random drags with a mouse and 22 with a finger matched a separate model, in a master with hidden removed and one-off tasks. A tick, a date and a note outlasted them. Moving by the keys worked, and was refused beside a task of the same name.
- Printing to PDF left out no task of a master of 300, or of a checklist or a week of 100. Dates printed all its events and closures, and dark mode printed light.
- 936 dates of monthly repeats matched a separate model, from starts that included January 31, February 29 and a fifth Thursday.
- A page left open overnight moved on to the new day and week. A tab that was frozen, or left and reached again by Back, kept the other tab's ticks and couldn't undo them.
- With storage full, the backup that the page asks for had the unsaved ticks. With storage blocked, the page worked and said that it couldn't save.
- An earlier version's series with "&", "#" and "%" in its name had working links. No screen overflowed at 320 pixels wide.
- One-off tasks by the hundred. With 260 events of three each, a tick in Week took 0.3 s, and with 520 it took 1.3 s. Merging 260 of one name into the master took 0.8 s.

I didn't try another browser, a real phone or a calendar app.
