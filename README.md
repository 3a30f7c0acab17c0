# Days Like Today

Days Like Today is a web app that helps the members of an Australian surf club decide where to surf. They rate their sessions at the club's breaks, noting the swell, wind and tide. Before heading out, a member enters today's conditions, and the app ranks their breaks by how the three most similar sessions at each one went.

A member sees the others' ratings at a break only while it's *open* to them, which takes a session of their own there from the past year. Otherwise it's *lapsed* if they have only older ones, and *locked* if they have none.

Any member can also enter, correct or remove a *day sheet*, with a day's tides, swell and wind. Everyone then gets their own *plan* from it, which has a forecast for each part of the day and picks a best bet. The sheet also fills in the conditions when a member logs a session. NOTES.md has the detailed rules.

## Getting a first forecast

You need Stet, and Node 22.15 or later. Start the server from this folder. It saves the club in data/, and the two settings make you its admin.

    ADMIN_EMAIL=you@example.com ADMIN_PASSWORD=a-long-password stet run

1. When it prints `ready 8080`, open http://127.0.0.1:8080, and sign in with that address and password.
2. Choose **Club** and then **Add a break**. Name it The Point, and press **Save**.
3. Choose **Log a surf**, and pick The Point. Leave the date and time as they are. Enter a swell of 1.5, choose **Mid** tide, wind from **W** and four stars, and press **Log session**.
4. Choose **Today**. Enter a swell of 1.4, and choose **W** and **Mid** again.

The forecast appears at once, with today's date in place of this one:

    Days like today
    1.4 m, westerly, mid tide

    1  The Point                        Really good 4.0 ★
       1.5 m          You, 1 Mar 2027               ★★★★☆
       0.1 m bigger
       Only 1 match                      Went out? Log it

Nobody can join without an invitation. To bring in the rest of the club, check the time zone under **Club**, and then choose **Members** to invite them. `stet run` prints each invitation in place of mailing it. Captains keep the list of breaks, and invite and disable members. Admins can also give roles, and demote or disable each other. Neither sees any more ratings than a member would.

## What's proved, and what's only tested

In short, three things are proved about the server. It shows a member only the sessions that they may see. Their forecasts and plans come from the right sessions, in the right order. Only a session's author can change it, and only a captain or an admin can change the breaks.

**Nothing about the page is proved,** so what a form sends and what a screen shows are only tested. Signing in and roles are only tested too. `stet prove` checks the proofs, which cover every input and whatever is saved, and `stet test --scripts` runs the tests.

### Proved

Who sees what:
- Every session in a forecast or a list is one that the member may see, with its own details and author. Each break is rightly marked as open, lapsed or locked.
- What's sent for a break's page is the same whatever happens to the sessions that are hidden from the member. For the other screens, that's only tested.
- A member who closes a break by deleting or changing a session is recorded as *taking that session back*, and nobody can erase or backdate that. For 30 days, while the break stays closed to them, they're listed to just those to whom it's open.

Forecasts and plans:
- A break that's in use is ranked just if the member has surfed it, and may see a session there with that wind and tide.
- Its forecast comes from the three such sessions that are closest in swell, or from all of them if there are fewer. The newer wins a tie, and those are the sessions that it's sent with.
- No break ranks above one with a higher average. Ties go to more sessions, and then to closer swells.
- A plan covers each remaining hour from 5 am to 7 pm once, with the sheet's conditions for that hour. Its forecasts are just those that the member would get by typing them in. Its best bet and long shot are picked as NOTES.md says.
- Today's plan counts just today's sessions that the member may see, and warns just if the latest disagrees with the sheet.

Who changes what:
- Only its author can log, change or delete a session. Nobody can log one in the future, at a retired break, or with the same start as another of theirs. No correction keeps a retired break open for longer.
- Only a captain or an admin can change the breaks or the time zone, and no break can be deleted.
- Only the sheets for today and the next six days can change, and a sheet never changes a session or opens a break.
- A sheet is only saved or removed if it's still the version that the page names. That each save makes a new version, and that the page names the right one, are only tested.

The proofs trust Stet's store, and that its server passes on the real caller and time. They're about calls that don't panic. They share two helpers with the server, which give the club's date and time and an hour's distance from a turn of the tide, and those are only tested. A server that refused every change would meet them, so accepting valid ones is only tested too.

### Checked as it runs

The server checks on every change that each new name for a break or a member follows the rules in NOTES.md, and that only a captain or an admin sets someone else's. It also checks each sheet's turns and lines, and the limits on swells, ratings, dates, names and notes.

### Only tested

- Tests check that no other reply gives away a hidden session, even by a count. They play a scene with and without it, and compare what outsiders are sent. A new query that counted hidden sessions would be noticed only by these.
- Plain versions of the rules are compared with the server over random histories, and with the built server over 20,000 sessions. That covers what the proofs leave out, such as the order of lists, ties that go by name, and that a correction saves what was sent.
- Another plain version checks what a new session's form fills in, through edits, new sheets, reloads and second tabs.
- The screens' figures, dates and words are compared with answers that were worked out by hand, and so is the example above. Other tests cover searches, phones, old screens, lost replies, races and crashes.

## Known limits

- The app takes a member's word for a session, and can't tell a made-up one from a real one.
- The plan's tide is a rule of thumb, which knows only the turns on the sheet and nothing of heights. It suits a tide that turns about every six hours. Where it turns only twice a day, as it often does near Perth, the plan says mid while the water is still near its high or low. On such a day, type in the conditions and choose the tide yourself.
- A session that's logged with the sheet's conditions ends the warning that the sheet may be out, even if its member never checked them.
- In a form that's opened by "Went out? Log it", a cleared swell isn't filled in again.
- If a forecast's dialog goes because the sheet changed, it opens again by itself if the sheet is put back.
- A half-entered sheet doesn't last through a reload or Back once a row has been added or removed. Its typed times and swells are only quoted.
- Two members' corrections to different lines of a sheet can't both be kept. The second chooses between all of their own lines and all of the other's.
- After the club moves west, what the plan says of today's sessions may go by a session that's now in the future.
- A member can leave no sign under "Sessions taken back" by correcting a session to almost a year ago, and deleting it once that year has run out. They can also hide there behind a new name.
- Inviting someone again gives them the role that's in the form, which may lower theirs without a word.
- A date that's made too early by mistake at a retired break can only be put right if a captain brings the break back. The warning doesn't say so.
- A member who timed many replies could tell roughly how many sessions a locked break has, and perhaps that someone had just saved something.
- Open screens keep the server busy, even when nothing changes. With 36,000 sessions, one that showed a forecast took 5% of a core, and 50 took 1.8 cores. An open plan, or a session's form that's dated today, does that kind of work too.

## Where things are

- src/ is the server. Start with state.stet and rules.stet for the data and its rules, access.stet for who sees what, and then forecasts.stet and plans.stet. The files that end in _rules.stet, and secrecy.stet, are only for proofs. The code calls a break a *spot*, since `break` is a keyword.
- site/ is the page, which starts in site/src/app.stet, and share/ has what both sides use.
- The tests are the .tests files in src/, and src/testing/ has the club and the helpers that they share.

The page uses Stet's look, data table, dialogs, menus, tabs, toasts, avatars and icons. It leaves out the combobox, since a club has few enough breaks for a plain select, which is quicker on a phone. The plan and the sessions taken back aren't data tables, since each has one fixed order and nothing to search, and the plan's cells have to wrap on a phone. Stet has no part for charts, so the swell bars are plain CSS.

## Putting it online
Stet's pages are experimental, and `stet doc KNOWN.pages` lists their known bugs.

For a hosting service, run `stet release --verify --target x86_64-linux-gnu` and then `stet deploy docker`, which adds a Dockerfile and out/backup. Ship everything in out/, and give it these settings. `stet doc DEPLOY BACKUPS` has the rest.
- HOST=0.0.0.0 serves other machines, and PORT is 8080 by default. HOSTS lists the names that people call it by, separated by commas, such as notes.example.com or a router's nas.lan or nas.fritz.box. The server refuses any other, apart from an address or a local name such as localhost.
- STET_BEHIND_PROXY=https says that a proxy in front of it handles TLS. With no proxy, as on a local network, set it to `none`. Passwords and cookies then travel unencrypted.
- DATA is the folder that it saves in, which has to be on a disk that lasts. After the first start, set DATA_THERE=1, so that it won't start empty if that disk is missing. Back it up with `out/backup --from FOLDER --to NEW_FOLDER`, and never with cp.
- ADMIN_EMAIL and ADMIN_PASSWORD add an admin. Use an address that's yours, since its mail can reset the password. If no admin can sign in, a new address adds another.
- SMTP is the mail relay's HOST:PORT, and SMTP_LOGIN is user:password@HOST if it needs a login. MAIL_FROM is the sender's address, and SITE_URL is where a mail's links lead.
