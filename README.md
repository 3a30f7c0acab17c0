# Days Like Today

A web app for an Australian surf club. Members rate their sessions at the club's breaks. Before heading out, they enter today's swell, wind and tide, and get their breaks ranked by how the three most similar sessions went. A break's ratings are open only to members who have logged a session of their own there in the past year. NOTES.md has the rules, and the questions that are still open.

Any member can also enter a *day sheet*, with the turns of the tide and the swell and wind through the day. Everyone then gets their own plan from it, with a best bet, and a new session's form fills in its conditions. Today's plan also says what the latest session had, among those that its member may see, and warns if that disagrees with the sheet.

**The plan's tide is a rule of thumb.** An hour counts as high or low if it starts within two hours of that turn, and as mid otherwise. That suits a coast whose tide turns about every six hours. It knows nothing of heights, so a neap high and a king tide are the same to it. Where the tide turns only twice a day, as it often does near Perth, it says mid while the water is still near its high or low. It also goes by the sheet alone, so the hours round a turn that was left out are taken for mid. If it's wrong for a day, type in the conditions, and choose the tide yourself when you log.

The app takes a member's word for a session, and can't tell a made-up one from a real one. A member who closes a break by deleting or changing a session is shown to its contributors for 30 days. One who leaves a made-up session in place, or lets its year run out, isn't.

## Starting it

    ADMIN_EMAIL=you@example.com ADMIN_PASSWORD=a-long-password stet run --watch

Open http://127.0.0.1:8081 and sign in. Under **Club**, add the breaks, check the time zone, and invite the members and a captain. `stet run` prints each invitation in place of mailing it. The server also starts with no settings, but then nobody can sign in. It needs Node 22.15 or later.

Captains keep the list of breaks, and invite and disable members. Admins can also give roles, and demote or disable each other. Neither sees any more ratings than a member would.

## What's proved

`stet prove` shows these for every input, and whatever rows are saved.

Who sees what:
- At a break, a member's queries are given all of their own sessions, and the others' just if one of their own there is from the past year. Each comes once and as it was saved, and none is from another break. The list that their logbook starts from has all of their own sessions, and nobody else's.
- Every session in a forecast, a table or the latest sessions is one that the member may see, with its own details and author. Which of those a table or the latest sessions show, and in what order, is only tested.
- Logging, changing, moving or deleting sessions that are hidden from a member makes no difference to what they're given at any break, or to the ratings, table, sessions taken back and refusals on a break's page. Nor does a take-back at a break that isn't open to that member. For the other screens' replies, that's only tested.
- A member is told that a break is locked just if they've no session there, and that it's open just if they've one from the past year. The "open through" date is the last day that their sessions so far keep it open, and "last surfed" is their latest. That those two dates reach the reply, and that the list of breaks leaves none out, are only tested.
- A member is sent a break's sessions taken back only while it's open to them. There's then a line, with the present name and the recorded date, for just those members who took one back less than 30 days ago and to whom it isn't open again. That each comes only once in the reply, and their order, are only tested.
- A session is from the past year until the day before its anniversary, which is 365 or 366 days.

The forecasts that a member is sent:
- Each break that's in use is listed once, under its own name, as ranked, unmatched or locked. No retired one is listed.
- A break is ranked just if the member has logged a session there and may see one with today's wind and tide. It's marked as lapsed just if their year there has run out.
- A forecast shows three such sessions from its own break, or all of them if there are fewer, and none twice. None that's left out is closer in swell, or as close and newer. Its stars and its widest gap in swell come from just those sessions. Their order under the forecast, and rounding the average, are only tested.
- No break is above one with a higher average. In a tie, the one with more sessions comes first, and then the one with closer swells. That the rest go by name is only tested.

The plan that a member is sent:
- It has just the forecasts that they'd get at that moment by typing in each window's conditions, with the same sessions.
- Each hour from 5 am to 7 pm that's under way or still to come is in exactly one window, and no window has ended. Each hour of a window has that window's conditions, by the sheet's lines and the rule of thumb.
- A sheet's windows end only where its conditions change. That the plan and the session's form are sent those same windows is only tested.
- There's a best bet just if a forecast is sound, and no sound one beats it. The long shot is the best that isn't sound, and is left out just if there's none, or a best bet has as high an average.
- Each break that's in use is listed once, and rightly marked as locked or lapsed. No retired one is listed. None is above a break with a better best forecast, and those with no forecast come last. That ties, and those last ones, go by name is only tested.
- Today's plan has a line about today's sessions just if the member may see one, and no other day's plan has it. It counts each of those once, at retired breaks too, and no hidden one. Its time, swell and wind are from one of them that none is newer than.
- The line comes with a warning just if that session started from 5 am and before 7 pm, and the sheet for that hour has another wind, or a swell that's half a metre or more away. The warning has the sheet's swell and wind for that hour. All of the above holds with or without it.

Who changes what:
- No mutation lets anyone but its author log, change or delete a session, adds one to a retired or missing break, or dates one later than the club's clock. A new time zone can still put the clock behind a session.
- No mutation gives a session at a retired break a later date. From that session's day on, a correction leaves a retired break open only when it would have been anyway.
- Logging, correcting or deleting a session touches no other. Logging saves just what was sent, and a correction keeps the time that it was logged. That a correction saves what was sent is only tested. Neither gives a session the start of another of its author's.
- No mutation closes a break by deleting or changing a session without recording that member's take-back, and none erases or backdates a take-back, or records someone else's. A correction or a deletion records one just if it closes the break. Its date is the club's, unless the member already has a later one there.
- A correction or a deletion that asks to keep the member's breaks open closes none, and the server has a warning for a deletion just if it would close one. That the page asks for that until it has warned them, and what the warning says, are only tested.
- No mutation deletes a break, or lets anyone but a captain or an admin change the breaks or the time zone.
- No mutation changes a sheet outside today and the next six days, or saves one in someone else's name. None changes a sheet along with a session or the time zone.
- Saving or removing a sheet touches no other sheet and no session, and opens or closes no break. It only succeeds if the sheet is still the version that the page sent. That each save makes a new version, that the page sends the one that the member knows of, and that what they entered is what's saved, are only tested.

Where the proofs stop:
- They trust Stet's store, and that its server passes on the real caller and time and sends the reply as it was made. They're about calls that don't panic.
- The code and the claims both get the club's date and time from `club_time.at`, and an hour's distance from a turn from `ms_away`, which are only tested.
- A mutation that refused everything would meet its claims, so accepting valid changes is only tested.
- The compiler checks that only the functions listed in src/main.stet can look inside a session, or list who has taken one back. But any query could count sessions, or find one's author, break or start by an index. Only the tests would notice a new one that did.
- Nothing about the page is proved.

## What's checked at run time

- Only a captain can set someone else's name. This is checked at each change.
- No break is given another's name. This is checked at each change too.
- No member is given "You", a blank name or another account's, unless it's a respelling of their own or they're an admin whom the server's settings add. This is also checked at each change.
- The store refuses a second session with the same author and start.
- A sheet's turns and lines are checked as it's saved. That a refusal names the right field is only tested.
- The limits on swell, ratings, dates, names and notes are checked as each request is read.

## What's only tested

`stet test --scripts` covers the rest.

- That no reply gives away a hidden session, not even by a count. Tests play the same scene with and without one being logged, changed, moved or deleted, or moved between a locked break and an open one, or taken back, and compare the replies. They ask for today's plan and tomorrow's, and for forecasts with every wind and tide. Another compares a member's forecasts for all 5,427 conditions, before and after someone logs hidden sessions. Another checks that an open screen is sent nothing as hidden sessions change. None compares how long a reply takes, and a member who timed replies might tell that someone had just saved something.
- Three members' forecasts, plans, logbooks, standings, warnings and lists of sessions taken back, against a plain list, after each step of random histories. Those have changes, refusals, lapses, retired breaks, day sheets, passing hours and crashes.
- The built server's forecasts and plans for four members, against a plain version, over 20,000 sessions. That meets open, lapsed, locked and retired breaks, changed and deleted sessions, forecasts from one, two and three, and the line about today's sessions.
- The figures, tables, bars and dates on each screen, against answers that were worked out by hand.
- That a session's form lasts through a reload, Back or a closed tab, that its choices work from the keyboard, and that each of a member's screens fits a phone.
- Which forecasts the plan marks as a rough guide, how it words today's line and its warning, and that an open plan keeps up with sessions, the sheet and midnight.
- Which day the first screen leads to, and that a member on an older screen is told of someone else's sheet.
- What a session's form fills in from the sheet and what it leaves alone, against a plain version, and after a reload, Back or a closed tab.
- Which names are accepted, against a plain list, over random renames and invitations in any spelling. That a refused invitation sends no mail, and that the server starts on names that already clash.
- Searches, signing in, roles, duplicate names, old screens, lost replies, races and crashes.

## Where things are

- src/ is the server. Start with state.stet (the data and its rules), sharing.stet and access.stet (who sees what), matching.stet and forecasts.stet (forecasts), and sheets.stet, windows.stet, plans.stet and so_far.stet (plans). The three files that end in _rules.stet, and secrecy.stet, are only for proofs. The code calls a break a *spot*, since `break` is a keyword.
- site/ is the page, which starts in site/src/app.stet. share/ has what both sides use.
- After changing a saved type, run `stet accept` and commit saved/.

The page uses Stet's look, data table, dialogs, menus, tabs, toasts, avatars and icons. It leaves out the combobox, since a club has few enough breaks for a plain select, which is quicker on a phone. The sessions taken back are a plain list, since they've one fixed order and nothing to search. The plan isn't a data table either. It has one fixed order and up to a dozen windows, which on a phone would scroll sideways or take a line each, so its cells wrap. Stet has no part for charts, so the swell bars are plain CSS.

## Putting it online
Stet's pages are experimental, and `stet doc KNOWN.pages` lists their known bugs.

For a hosting service, run `stet release --verify --target x86_64-linux-gnu` and then `stet deploy docker`, which adds a Dockerfile and out/backup. Ship everything in out/, and give it these settings. `stet doc DEPLOY BACKUPS` has the rest.
- HOST=0.0.0.0 serves other machines, and PORT is 8080 by default. HOSTS lists the names that people call it by, separated by commas, such as notes.example.com or a router's nas.lan or nas.fritz.box. The server refuses any other, apart from an address or a local name such as localhost.
- STET_BEHIND_PROXY=https says that a proxy in front of it handles TLS. With no proxy, as on a local network, set it to `none`. Passwords and cookies then travel unencrypted.
- DATA is the folder that it saves in, which has to be on a disk that lasts. After the first start, set DATA_THERE=1, so that it won't start empty if that disk is missing. Back it up with `out/backup --from FOLDER --to NEW_FOLDER`, and never with cp.
- ADMIN_EMAIL and ADMIN_PASSWORD add an admin. Use an address that's yours, since its mail can reset the password. If no admin can sign in, a new address adds another.
- SMTP is the mail relay's HOST:PORT, and SMTP_LOGIN is user:password@HOST if it needs a login. MAIL_FROM is the sender's address, and SITE_URL is where a mail's links lead.
