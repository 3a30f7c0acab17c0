# Days Like Today

A web app for an Australian surf club. Members rate their sessions at the club's breaks. Before heading out, they enter today's swell, wind and tide, and get their breaks ranked by how the three most similar sessions went. A break's ratings are open only to members who have logged a session of their own there in the past year. NOTES.md has the rules.

Any member can also enter a *day sheet*, with the turns of the tide and the swell and wind through the day. Everyone then gets their own plan from it, with a best bet, and a new session's form fills in its conditions. Today's plan also says what the latest session had, among those that its member may see, and warns if that disagrees with the sheet. A form that's dated today has that warning too, and any new session's form says when its conditions differ from the sheet's.

**The plan's tide is a rule of thumb.** An hour counts as high or low if it starts within two hours of that turn, and as mid otherwise. That suits a coast whose tide turns about every six hours. It knows nothing of heights, so a neap high and a king tide are the same to it. Where the tide turns only twice a day, as it often does near Perth, it says mid while the water is still near its high or low. It also goes by the sheet alone, so the hours round a turn that was left out are taken for mid. If it's wrong for a day, type in the conditions, and choose the tide yourself when you log.

The app takes a member's word for a session, and can't tell a made-up one from a real one. A member who closes a break by deleting or changing a session is shown to its contributors for 30 days. One who leaves a made-up session in place, or lets its year run out, isn't.

## Starting it

    ADMIN_EMAIL=you@example.com ADMIN_PASSWORD=a-long-password stet run --watch

Open http://127.0.0.1:8081 and sign in. Under **Club**, add the breaks, check the time zone, and invite the members and a captain. `stet run` prints each invitation in place of mailing it. The server also starts with no settings, but then nobody can sign in. It needs Node 22.15 or later.

Captains keep the list of breaks, and invite and disable members. Admins can also give roles, and demote or disable each other. Neither sees any more ratings than a member would.

## What's proved

`stet prove` shows these for every input, and whatever rows are saved. They're all about the server. **Nothing about the page is proved,** so what a form sends and what a screen shows are only tested.

A break is *open* to a member who has a session there from the past year, *lapsed* if they've only older ones, and *locked* if they've none. A member *takes a session back* if they delete or change it, and so close a break that was open to them.

Who sees what:
- A member may see all of their own sessions, and other members' just at the breaks that are open to them. The server looks up exactly those at a break, each once and as it was saved. For a logbook, it looks up all of the member's own, and nobody else's.
- Every session in a forecast, a table or the latest sessions is one that the member may see, with its own details and author. Which of those a table or the latest sessions show, and in what order, is only tested.
- What's sent for a break's page is the same however many sessions are logged, changed, moved, deleted or taken back, so long as they're hidden from the member. That goes for its ratings, table, sessions taken back and refusals. For the other screens, it's only tested.
- A member is rightly told whether a break is open, lapsed or locked. The server works out "open through" as the last day that their sessions keep it open, and "last surfed" as the day of their latest. That it sends those dates, and lists every break, is only tested.
- A break's sessions taken back are only sent to a member to whom it's open. The list has the present name and the date for just those who took one back less than 30 days ago, and haven't opened it again. That each comes once, and their order, are only tested.
- A session is from the past year through the day before its anniversary, which makes 365 or 366 days.

The forecasts that a member is sent:
- Each break that's in use is listed once, under its own name, and rightly marked if it's locked or lapsed. No retired one is listed.
- A break is ranked just if the member has logged a session there and may see one with today's wind and tide.
- A forecast shows three such sessions from its own break, or all of them if there are fewer, and none twice. None that's left out is closer in swell, or as close and newer. Its stars and its widest gap in swell come from just those sessions. Their order under the forecast, and rounding the average, are only tested.
- No break is above one with a higher average. In a tie, the one with more sessions comes first, and then the one with closer swells.

The plan that a member is sent, which cuts the day into *windows* of hours with the same conditions:
- It has just the forecasts that they'd get at that moment by typing in each window's conditions, with the same sessions.
- Each hour from 5 am to 7 pm that's under way or still to come is in exactly one window, and no window has ended. Each hour of a window has that window's conditions, by the sheet's lines and the tide's rule of thumb.
- The server cuts a day only where its conditions change. That the plan and the session's form are sent those same windows is only tested.
- A forecast is *sound* if it has three sessions, each less than a metre from the window's swell. The best bet is the best sound forecast, if there is one. The long shot is the best of the others, and is left out just if there's none, or the best bet's average is at least as high. Forecasts compare as in the ranking, and then the earlier window wins.
- Breaks are listed and marked as they are for forecasts. They go in the order of their best forecasts, and those with none come last.
- Today's plan has a line about today's sessions just if the member may see one, and no other day's plan has it. It counts just those that they may see, at retired breaks too, and gives the newest one's time, swell and wind.
- That line has a warning just if the session started from 5 am and before 7 pm, and the sheet for that hour has another wind, or a swell that's half a metre or more away. The warning gives the sheet's swell and wind for that hour. It changes no forecast, best bet or long shot.

Who changes what:
- Only its author can log, change or delete a session. Nobody can add one to a retired or missing break, or date one later than the club's clock. A new time zone can still put the clock behind a session.
- A session at a retired break can't be given a later date, and no correction keeps that break open for longer.
- Logging, correcting or deleting a session touches no other, and never gives a member two that start together. Logging saves just what was sent, and a correction keeps the time that it was logged. That a correction saves what was sent is only tested.
- A correction or a deletion is recorded as taking a session back just if it closes the break. The record has the club's date, unless they already have a later one there. Nobody can erase or backdate a record, or make one for someone else.
- If the page asks the server to keep the member's breaks open, a correction or a deletion closes none. The server has a warning for a deletion just if it would close one. That the page asks for this until it has warned the member, and the warning's words, are only tested.
- No break can be deleted. Only a captain or an admin can change the breaks or the time zone.
- Only the sheets for today and the next six days can change, and nobody can save one in someone else's name.
- Saving or removing a sheet touches no other sheet and no session, and opens or closes no break. Logging a session, or changing the time zone, changes no sheet.
- A sheet is only saved or removed if it's still the version that the page names, and hasn't been removed since. That's just the server's part in keeping one member from undoing another's save. That each save makes a new version, that the page names the one that the member knows of, and that what they entered is what's saved, are only tested.

Where the proofs stop:
- They trust Stet's store, and that its server passes on the real caller and time and sends the reply as it was made. They're about calls that don't panic.
- Signing in, and who is given which role, are only tested.
- The claims rely on the same code as the server for the club's date and time (`club_time.at`), and for an hour's distance from a turn of the tide (`ms_away`). Both are only tested.
- A server that refused every change would meet the claims, so accepting valid ones is only tested.
- Where nothing else separates two breaks, they go by name. That's only tested.
- They cover what a reply says, and not how long it takes. A member who timed many replies could tell roughly how many sessions a locked break has, and perhaps that someone had just saved something.
- The compiler checks that only the functions listed in src/main.stet can look inside a session, or list who has taken one back. But a new query could still count sessions, or find one's author, break or start by an index, and only the tests would notice.

## What's checked at run time

- Only a captain can set someone else's name. This is checked at each change.
- No break is given another's name. This is checked at each change too.
- No member is given "You", a blank name or another account's, unless it's a respelling of their own or they're an admin whom the server's settings add. This is also checked at each change.
- The store refuses a second session with the same author and start.
- A sheet's turns and lines are checked as it's saved. That a refusal names the right field is only tested.
- The limits on swell, ratings, dates, names and notes are checked as each request is read.

## What's only tested

`stet test --scripts` covers the rest.

- That no reply gives away a hidden session, not even by a count. Tests play the same scene with and without one being logged, changed, moved or deleted, or moved between a locked break and an open one, or taken back, and compare the replies. They ask for today's plan and tomorrow's, and for forecasts with every wind and tide. Another compares a member's forecasts for all 5,427 conditions, before and after someone logs hidden sessions. Another checks that an open screen is sent nothing as hidden sessions change. None compares how long a reply takes.
- Three members' forecasts, plans, logbooks, standings, warnings and lists of sessions taken back, against a plain list, after each step of random histories. Those have changes, refusals, lapses, retired breaks, day sheets, passing hours and crashes.
- The built server's forecasts and plans for four members, against a plain version, over 20,000 sessions. That meets open, lapsed, locked and retired breaks, changed and deleted sessions, forecasts from one, two and three, and the line about today's sessions.
- The figures, tables, bars and dates on each screen, against answers that were worked out by hand.
- That a session's form lasts through a reload, Back or a closed tab, that its choices work from the keyboard, and that each of a member's screens fits a phone.
- Which forecasts the plan marks as a rough guide, how it words today's line and its warning, and that an open plan keeps up with sessions, the sheet and midnight.
- Which day the first screen leads to.
- That a member is stopped once, with their typing kept, just when someone has saved or removed the sheet since they opened it, over random histories.
- What a session's form fills in from the sheet, what it leaves alone and when it says that they differ. That's against a plain version, as entries are made and undone, the sheet changes, the page is reloaded and a second tab takes or discards the form.
- That the form warns just when its member's plan does, over random sessions and sheets. It asks the server for that same plan.
- Which names are accepted, against a plain list, over random renames and invitations in any spelling. That a refused invitation sends no mail, and that the server starts on names that already clash.
- Searches, signing in, roles, duplicate names, old screens, lost replies, races and crashes.

## Known limits

- A session that's logged with the sheet's conditions ends the warning that the sheet may be out, even if its member never checked them.
- In a form that's opened by "Went out? Log it", a cleared swell isn't filled in again.
- If a forecast's dialog goes because the sheet changed, it opens again by itself if the sheet is put back.
- A half-entered sheet doesn't last through a reload or Back once a row has been added or removed. Its typed times and swells are only quoted.
- Two members' corrections to different lines of a sheet can't both be kept. The second chooses between all of their own lines and all of the other's.
- After the club moves west, today's line and its warning may go by a session that's now in the future.
- A member can leave no sign under "Sessions taken back" by correcting a session to almost a year ago, and deleting it once that year has run out. They can also hide there behind a new name.
- Inviting someone again gives them the role that's in the form, which may lower theirs without a word.
- A date that's made too early by mistake at a retired break can only be put right if a captain brings the break back. The warning doesn't say so.
- Open screens keep the server busy, even when nothing changes. With 36,000 sessions, one that showed a forecast took 5% of a core, and 50 took 1.8 cores. An open plan, or a session's form that's dated today, does that kind of work too.

## Where things are

- src/ is the server. Start with state.stet (the data and its rules), sharing.stet and access.stet (who sees what), matching.stet and forecasts.stet (forecasts), and sheets.stet, windows.stet, plans.stet and so_far.stet (plans). The three files that end in _rules.stet, and secrecy.stet, are only for proofs. The code calls a break a *spot*, since `break` is a keyword.
- site/ is the page, which starts in site/src/app.stet. share/ has what both sides use.
- After changing a saved type, run `stet accept` and commit saved/.

The page uses Stet's look, data table, dialogs, menus, tabs, toasts, avatars and icons. It leaves out the combobox, since a club has few enough breaks for a plain select, which is quicker on a phone. The sessions taken back are a plain list, since they've one fixed order and nothing to search. The plan isn't a data table either. It has one fixed order and up to a dozen windows, which on a phone would scroll sideways or take a line each, so its cells wrap. Stet has no part for charts, so the swell bars are plain CSS.

## Putting it online
Stet's pages are experimental, and `stet doc KNOWN.pages` lists their known bugs.

For a hosting service, run `stet release --verify --target x86_64-linux-gnu` and then `stet deploy docker`, which adds a Dockerfile and out/backup. Ship everything in out/, and give it these settings. `stet doc DEPLOY BACKUPS` has the rest.
- HOST=0.0.0.0 serves other machines, and PORT is 8080 by default. HOSTS lists the names that people call it by, separated by commas, such as notes.example.com or a router's nas.lan or nas.fritz.box. The server refuses any other, apart from an address or a local name such as localhost.
- STET_BEHIND_PROXY=https says that a proxy in front of it handles TLS. With no proxy, as on a local network, set it to `none`. Passwords and cookies then travel unencrypted.
- DATA is the folder that it saves in, which has to be on a disk that lasts. After the first start, set DATA_THERE=1, so that it won't start empty if that disk is missing. Back it up with `out/backup --from FOLDER --to NEW_FOLDER`, and never with cp.
- ADMIN_EMAIL and ADMIN_PASSWORD add an admin. Use an address that's yours, since its mail can reset the password. If no admin can sign in, a new address adds another.
- SMTP is the mail relay's HOST:PORT, and SMTP_LOGIN is user:password@HOST if it needs a login. MAIL_FROM is the sender's address, and SITE_URL is where a mail's links lead.
