# Days Like Today

A web app for an Australian surf club. Members rate their sessions at the club's breaks. Before heading out, they enter today's swell, wind and tide, and get their breaks ranked by how the three most similar sessions went. A break's ratings are open only to members who have logged a session of their own there in the past year. NOTES.md has the rules, and the questions that the brief left open.

## Starting it

    ADMIN_EMAIL=you@example.com ADMIN_PASSWORD=a-long-password stet run --watch

Open http://127.0.0.1:8081 and sign in. Under **Club**, add the breaks, check the time zone, and invite the members and a captain. `stet run` prints each invitation in place of mailing it. The server also starts with no settings, but then nobody can sign in. It needs Node 22.15 or later.

Captains keep the list of breaks, and invite and disable members. Admins can also give roles, and demote or disable each other. Neither sees any more ratings than a member would.

## What's proved

`stet prove` shows these for every input.

- A member is given someone else's session only if they have their own at that break from the past year. The compiler checks that a query has no other way to another member's session. That each query passes on the real caller and time, and that the club's date is right, is only tested.
- Of the sessions found at a break, none is withheld from its author, or from a member with a recent one there. Finding them in the store is only tested.
- A session counts as being from the past year for at least 365 days, and at most 366. Which of the two is only tested.
- A forecast uses three of the sessions that it's given with today's wind and tide, or all of them if there are fewer, and none twice. None that's left out is closer in swell, or as close and surfed later. Its total of stars comes from just those sessions.
- Ranking drops no forecast, and puts none above one with a higher average. The order of ties, and turning the ranking into what the page shows, are only tested.
- No mutation lets anyone but its author log, change or delete a session, adds one to a retired or missing break, or dates one later than the club's clock.
- No mutation deletes a break, or lets anyone but a captain or an admin change the breaks or the time zone.

## What's only tested

`stet test --scripts` covers the rest. Nothing about the page is proved.

- That a locked break gives nothing away, not even a count. A test plays the same scene with and without a hidden session, and compares the replies. It doesn't compare how long they take.
- The figures, tables, bars and dates on each screen, against answers that were worked out by hand.
- Signing in, roles, duplicate names and sessions, old screens, lost replies, races and crashes.
- The built server's forecasts, against a plain version, over 20,000 sessions.

## Where things are

- src/ is the server. Start with state.stet (the data and its rules), sharing.stet and access.stet (who sees what), and matching.stet (forecasts). The code calls a break a *spot*, since `break` is a keyword.
- site/ is the page, which starts in site/src/app.stet. share/ has what both sides use.
- After changing a saved type, run `stet accept` and commit saved/.

The page uses Stet's look, data table, dialogs, menus, toasts, avatars and icons. It leaves out the combobox, since a club has few enough breaks for a plain select, which is quicker on a phone. Stet has no part for charts, so the swell bars are plain CSS.

## Putting it online
Stet's pages are experimental, and `stet doc KNOWN.pages` lists their known bugs.

For a hosting service, run `stet release --verify --target x86_64-linux-gnu` and then `stet deploy docker`, which adds a Dockerfile and out/backup. Ship everything in out/, and give it these settings. `stet doc DEPLOY BACKUPS` has the rest.
- HOST=0.0.0.0 serves other machines, and PORT is 8080 by default. HOSTS lists the names that people call it by, separated by commas, such as notes.example.com or a router's nas.lan or nas.fritz.box. The server refuses any other, apart from an address or a local name such as localhost.
- STET_BEHIND_PROXY=https says that a proxy in front of it handles TLS. With no proxy, as on a local network, set it to `none`. Passwords and cookies then travel unencrypted.
- DATA is the folder that it saves in, which has to be on a disk that lasts. After the first start, set DATA_THERE=1, so that it won't start empty if that disk is missing. Back it up with `out/backup --from FOLDER --to NEW_FOLDER`, and never with cp.
- ADMIN_EMAIL and ADMIN_PASSWORD add an admin. Use an address that's yours, since its mail can reset the password. If no admin can sign in, a new address adds another.
- SMTP is the mail relay's HOST:PORT, and SMTP_LOGIN is user:password@HOST if it needs a login. MAIL_FROM is the sender's address, and SITE_URL is where a mail's links lead.
