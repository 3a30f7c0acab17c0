# Reviews

## 9 January 2027, of 1e0901f

I found four bugs, all in the page, and each takes an unusual order of steps. I found no wrong forecast, plan or warning, no lost session, and no hidden session in a reply.

What I tried:
- **Scenes:** two and three members on one sheet, with late requests, lost replies and a hidden tab. The session's form with links, reloads, two tabs, a changing sheet and midnight. Odd swells, addresses and searches. Invitations across ranks, a member who's disabled with a screen open, a new time zone, and a German browser in Los Angeles. I looked at the plan and the sheet at a phone's width.
- **The built server, with 36,000 sessions:** a stranger, values at and past the limits, the same session four times at once, three saves of a sheet at once, a kill and a restart, and a new ADMIN_EMAIL. The slowest reply was a search, at 0.3 s.

### Bugs, worst first

Each starts at noon on 2 March 2027, from `club_with_sheet()` and `wait(16h)`. The sheet has low at 06:10, high at 12:20 and low at 18:40, with 1.5 m and a westerly from 5 am, and 1.8 m and a north-easterly from 11 am. I saw the first two in Chromium as well as in the simulated browser.

**1. Once another tab has taken or discarded a session's form, the first tab stops following the sheet, and saves another hour's conditions.**
- Input: Bo opens /log, and enters 2.5 m, a southerly and mid tide. He opens /log in a second tab, presses "Continue here", and logs that session. The first tab has now started over, with noon's 1.8 m, north-easterly and high tide. There he sets the time to 06:00, chooses Reef and 2 stars, and logs it.
- Right answer: at 06:00 the form has 1.5 m, a westerly and low tide, and says that they're from the sheet. NOTES.md says that what's filled in follows the date and time. Bo never chose the noon conditions, and no link or unsaved form supplied them.
- What it did: the form kept 1.8 m, north-easterly and high tide, with no word about the sheet, and the 6 am session was saved with those. The form sticks in the same way if he presses "Discard" in the second tab.

**2. A member's Save isn't stopped if the sheet was changed and put back while they were typing.**
- Input: Bo opens /sheets/2027-03-02, and changes the first line's swell to 1.2. Ann saves the sheet with one line, of 2.0 m and a southerly. Ten seconds later the captain saves it as it first was. Ten seconds after that, Bo presses "Save sheet" once.
- Right answer: the Save is stopped and Bo is told. NOTES.md says "If someone has saved or removed a sheet since I opened it, my next Save or Remove is stopped", and that an out-of-date screen never silently undoes a save.
- What it did: it saved 1.2 m over the captain's 1.5 m, with no warning. It does the same if Ann removes the sheet and the captain enters it again. Bo is rightly stopped if he presses Remove, or if he only begins to type after the two saves.

**3. A session's form that was changed and changed back doesn't follow a corrected sheet.**
- Input: Bo opens /log, sets the time to 06:00, and sets it back to 12:00. Ann corrects the sheet to 2.0 m and a southerly all day.
- Right answer: the form has 2.0 m and a southerly. NOTES.md says "If the sheet is corrected while my form is open, what it filled in follows."
- What it did: it kept 1.8 m and a north-easterly, and still said "Filled in from the day sheet". They only changed once Bo chose his stars. Changing the date or the break and then changing it back does the same.

**4. A forecast's dialog that has gone opens again by itself.**
- Input: Bo opens /plan and chooses his best bet. Ann corrects the sheet to 2.0 m and a southerly all day, and the dialog goes with its forecast. Ten minutes later she puts the sheet back.
- Right answer: the plan changes, and no dialog opens, since Bo hasn't chosen anything.
- What it did: the dialog opened over the plan.

### For the owner to decide

The program does each of these today. None is counted as a bug, since README.md or NOTES.md names the gap or leaves it open.

- **A session that's logged with the filled-in conditions ends the warning.** Ann logs 1.0 m and a southerly for 07:15, and the plan warns. Bo logs 07:30, and leaves the conditions as the sheet filled them in. The line now says that the sea had 1.5 m and a westerly, and the warning goes. The form doesn't say that the sheet may be out. Should it, or should such a session not count as evidence for the sheet?
- **A session at a break that's locked to me never warns me.** Ann's 3.0 m southerly at The Point changed nothing in Bo's plan. That's the open question in NOTES.md.
- **The time that a reply takes gives away roughly how many sessions a locked break has.** On one machine, the middle time of 101 requests for its report was 1.5 ms with one session, 1.6 ms with 100, 2.0 ms with 1,000 and 4.4 ms with 5,000. NOTES.md says that a member learns no count. It would be hard to use over the internet, and it tells nothing of ratings.
- **A break can be read and left with no sign.** Log a made-up session and read the break. Then change its date to 364 days ago, and delete it after midnight. Nobody is listed under "Sessions taken back". You've settled this for a session that's logged with the old date, and it also works by a correction.
- **A form that's come back keeps the sheet's conditions for the wrong hour.** At noon Bo chooses a break, looks at Breaks, returns by "Log a surf", and sets the time to 06:00. The form keeps noon's swell, wind and tide. That's the rule that you settled, but it only takes a look at another screen, and no reload.
- **"Went out? Log it" pairs one window's conditions with another's time.** At noon, from the best bet for 5 to 7 pm, the form has 12:00 with low tide, though the sheet says high. Nothing says that they differ.
- **A half-entered sheet doesn't last through a reload or Back,** once a row has been added or removed. The form starts over, and only quotes the typed times and swells. NOTES.md promises to keep only a session's form.
- **Two members who correct different lines of a sheet can't both be kept.** The second is told, and has "Keep mine" or "Use theirs" for all the lines together. "Keep mine" for line 2 put back line 1's old swell and wind.
- **Moving the club west can leave the latest session in the future.** After a move from Sydney to Perth at noon, it's 9 am, and today's line and its warning go by a session at 11:45 am.

## 9 January 2027, a second review, of a2cae2c

I looked where the first review didn't, and found two more bugs, both in the session's form. I found no wrong forecast, no lost saved session, and nothing hidden in a reply. The code hasn't changed since the first review, so its four bugs stand.

What I tried:
- **Scenes:** sign-ins that end, and two members on one browser. Invitations that are repeated or disabled, or whose reply is lost. Correcting and deleting a session offline, from two devices and at a retired break. The form after a refusal, an outage and a restart, and with two unsaved forms. Two captains on the Club screen, Adelaide's half hour, and the end of daylight saving.
- **The built server:** an upgrade from 3605c0a with names that now clash, and going back to that release, which is refused once there's a sheet. A journal that's cut short or missing, two servers on one folder, a missing disk, two admins demoting each other at once, the mail settings, and 50 open screens over 36,000 sessions.
- **Chromium:** the tables with odd addresses and a slow network, markup and emoji in notes, dark mode, the form at 320 pixels, and an open screen's traffic as hidden sessions are logged.
- **Not tried:** `stet release`, the Dockerfile and out/backup.

### Bugs, worst first

**1. An unsaved session's form is erased when a sign-in runs out, though the member never signed out.**
- Input: start from `club_with_sheet()` and `wait(719h)`, which is an hour before Bo's sign-in turns 30 days old. He opens /log, chooses Reef and 4 stars, types the note "Best in years", and closes the tab. Two hours later he opens /log in the same browser, and signs in again.
- Right answer: he's offered what he entered, as he is if he comes back after half an hour. NOTES.md says "What I've entered in a session's form stays on my device until I save it, discard it or sign out", and he did none of those. Every sign-in ends after 30 days, however often it's used.
- What it did: the form was blank, and the note was nowhere to be copied. The page only said "Your last change may not have been saved before you left. Please check." The same happens if he changes his password on another device, which I saw in Chromium too, and to an unsaved correction. The form does last if its tab stays open and he signs in there without a reload.

**2. In a form that was opened from a forecast, a cleared swell isn't filled in again.**
- Input: start from `club_with_sheet()` and `wait(16h)`. Bo opens /plan, chooses his best bet, and follows "Went out? Log it". He clears the swell, and sets the time to 06:00.
- Right answer: the swell is the sheet's 1.5 m, as it is in a form that's opened by "Log a surf". NOTES.md says "A swell that I've cleared is filled in again when I next change the date or time." The link's swell has gone, so nothing would be replaced.
- What it did: the swell stayed empty, and changing the date didn't fill it either. He has to type it, so nothing wrong is saved.

### For the owner to decide

- **A member can hide who took a session back by changing their name.** Bo logs a made-up session at The Point, reads the break, renames himself "A visitor" and deletes it. Its contributors see only "A visitor", and he can change back after 30 days. NOTES.md says "by my present name", so it's the rule. Only captains and admins can see whose address goes with that name.
- **Inviting someone again can lower their role without a word.** An admin invites Dee as a captain, and later enters her name and address again to send a new link. The form starts at "member", so she's now a member, and the message only says that the invitation is on its way.
- **A mistyped year at a retired break can't be put right.** Ann corrects her only session at Reef to 2026 in place of 2027, and agrees that the break will close. She's then refused the true date, since it's later. Only a captain can help, by bringing the break back. The warning doesn't say that it can't be undone.
- **Open screens keep a small server busy, even when nothing changes.** With 36,000 sessions, one first screen that showed a forecast took 5% of a core, and 50 took 1.8 cores. Held to one core, with those 50 open, a forecast took up to 3.5 s, against 0.05 s on the idle server with all its cores. The 50 were a script that sent the page's requests. README.md doesn't say how big a server to get.
