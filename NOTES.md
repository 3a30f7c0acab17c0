# Notes

## Open questions
Each says what the app does today.

- **Should a session that's dated almost a year ago leave a sign?** It leaves none. Someone can make
  one up on its last open day, read the break's ratings, and delete it the next day, once the year
  has run out by itself. Their name is on it until then.
- **Should names that only look alike be refused?** Names are compared as breaks' are, so "Ann" with
  a Cyrillic А counts as a different name, and so does one that's typed backwards behind U+202E.
- **May an old "You", or one of two old "Ann"s, be respelled?** Yes. Anyone may change the capitals
  or spacing of their own name, even if it would be refused as a new one.

## Rules that must always hold
Who sees what:
- I see other members' sessions at a break only while I have a session of my own there from the past
  year. Until then I learn nothing of them: no rating, note, average or count, no forecast that
  they've shaped, and not even that one was taken back. That goes for captains and admins too.
- If I close a break by taking a session back, its contributors can see that for 30 days, unless
  it's open to me again.
- I can always see my own sessions.
- Someone who isn't signed in sees nothing of the club.

Who does what:
- Only I can log, change or delete a session of mine.
- Only a captain or an admin adds, edits or retires a break, or sets the club's time zone.
- A break is never deleted, so nobody loses their sessions there.
- Nobody logs a session that hasn't started yet, or adds one to a retired break.
- Nothing that I do at a retired break keeps it open to me for longer.
- I can't have two sessions that start at the same time, so the same surf isn't counted twice.

Forecasts:
- I get a forecast only for the breaks where I've logged a session.
- A forecast uses the three sessions closest to today's swell, among those that I may see with
  today's wind and tide. Of two that are equally close, it takes the newer.
- The sessions shown under a forecast are the ones that it was worked out from.
- A break never ranks below one with a lower forecast.

## Other rules
- The past year goes by the day that I surfed, and not the day that I logged it. A session on
  9 January keeps its break open through the next 8 January, and one on 29 February through the next
  28 February.
- Deleting a session, or moving it to another break or date, takes away the access that it gave.
- I take a session back when I delete it, or change its break or date, and so close a break that was
  open to me. A year that runs out by itself doesn't count.
- For 30 days, counting that day as the first, the break's page lists me under "Sessions taken
  back", by my present name and the club's date, with nothing of the session. Each member comes
  once, with their latest date. The newest is first, and ties go by name. With nobody to list,
  there's no heading.
- I'm left off that list while the break is open to me again, and back on it if my year there runs
  out within the 30 days.
- Before I take a session back, the page says which break will close, and that its contributors will
  see my name for 30 days. I can go ahead or back out.
- Old sessions still count in forecasts, and so do those of members who have left or lapsed.
- Dates and times are the club's, wherever I am. The time zone is Sydney's until a captain changes it.
- Swell is the open-water height in metres, from 0 to 20 in tenths. Wind is one of eight compass
  points that it blows from, or calm. Tide is low, mid or high. A rating is one to five stars.
- What I've entered in a session's form stays on my device until I save it, discard it or sign out.
- A session's date is in 1950 or later, which catches a mistyped year.
- Newer means surfed later, by date and then time. If those are the same, it means logged later.
- A forecast is the plain average of its sessions' ratings. Of two breaks with the same forecast,
  the one with more sessions behind it comes first, then the one whose swells were closer, and then
  they go by name.
- A break can't be given another's name, whatever its capitals, spacing or unseen characters, or a
  name with nothing to see. Two that already share one stay as they are until a captain renames one.
- A rename or an invitation can't give "You", a name with nothing to see, or the name of another
  account, even an invited or disabled one. Names are compared as breaks' are. A refused invitation
  sends no mail and adds nobody.
- I may change the capitals or spacing of my own name, and someone who hasn't accepted can be
  invited again under theirs. Names that are already saved stay until their owners change them. An
  admin from the server's settings is always added, as "Admin".
- A table's search looks in the notes, and in the names that it lists: the breaks' in my logbook, and
  the surfers' at a break. There my own sessions go by my name, though they say "You".
- A retired break gets no forecast. Its sessions can still be read under the same rule, and their
  authors can still delete or correct them, but not to a later date there. A captain can bring it
  back.

The owner has settled these:
- There's no limit on a member's sessions.
- A member whose year has run out at a break still gets a forecast there, from their own sessions
  alone, and it says so.
- If only one or two sessions match, the forecast uses those, and says so. With none, the break
  isn't ranked. Wind and tide are never stretched to find more.
- The closest swell is used even if it isn't close. The forecast warns when one of its sessions is a
  metre or more from today's swell.
- A member is whoever a captain or an admin has invited.
- Moving the club west just after midnight takes its date back a day. A session on the later date
  then opens nothing until that date comes again, within three hours. If it's the member's only
  recent one there, they're shown as lapsed.
