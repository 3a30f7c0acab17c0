# Notes

## Rules that must always hold
Who sees what:
- I see other members' sessions at a break only while I have a session of my own there from the past
  year. Until then I learn nothing of them from any screen: no rating, note, average or count, no
  forecast or warning that they've shaped, and not even that one was taken back. That goes for
  captains and admins too.
- If I close a break by taking a session back, its contributors can see that for 30 days, unless
  it's open to me again.
- I can always see my own sessions.
- Someone who isn't signed in sees nothing of the club.

Who does what:
- Only I can log, change or delete a session of mine.
- Only a captain or an admin adds, edits or retires a break, or sets the club's time zone.
- A break is never deleted, so nobody loses their sessions there.
- Nobody logs a session that hasn't started yet, or adds one to a retired break.
- Nothing that I do at a retired break keeps it open to me for longer.
- I can't have two sessions that start at the same time, so the same surf isn't counted twice.

Forecasts:
- I get a forecast only for the breaks where I've logged a session.
- A forecast uses the three sessions closest to the swell that it's for, among those that I may see
  with that wind and tide. Of two that are equally close, it takes the newer.
- The sessions shown under a forecast are the ones that it was worked out from.
- A break never ranks below one with a lower forecast.

Day sheets and plans:
- Every forecast in my plan is the one I'd get now by typing in that window's conditions.
- Each hour still to come in a planned day is in exactly one window, and no sound forecast there
  beats my best bet.
- A day sheet never changes a saved session or opens a break, and logging a session never changes a
  sheet.
- Only the sheets for today and the next six days can be entered, corrected or removed.
- An out-of-date screen never silently undoes someone's save of a sheet.
- The warning that the sheet may be out shows just when the latest session that my plan tells of
  disagrees with the sheet for its own time. It changes no forecast, best bet or long shot.

A new session's form:
- Whatever it says is filled in from the sheet is what the sheet now has for its date and time.
- It never replaces conditions that I chose, that a link supplied, or that an unsaved form had when
  it was put back, as after a reload. The last include those that the sheet had filled in.
- It tells me nothing about other members' sessions that my plan doesn't.

## Other rules
Sessions:
- Swell is the open-water height in metres, from 0 to 20 in tenths. Wind is one of eight compass
  points that it blows from, or calm. Tide is low, mid or high. A rating is one to five stars.
- A session's date is in 1950 or later, which catches a mistyped year. I can log any number.
- Dates and times are the club's, wherever I am. The time zone is Sydney's until a captain changes it.
- What I've entered in a session's form stays on my device until I save it, discard it or sign out.
  It may also be erased when my sign-in ends by itself, since the device may be the clubhouse's.
- A table's search looks in the notes, and in the names that it lists: the breaks' in my logbook, and
  the surfers' at a break. There my own sessions go by my name, though they say "You".

The past year:
- It goes by the day that I surfed, and not the day that I logged it, as a new session's form says.
  A session on 9 January keeps its break open through the next 8 January, and one on 29 February
  through the next 28 February.
- Moving the club west just after midnight takes its date back a day. A session on the later date
  then opens nothing until that date comes again, within three hours. If it's my only recent one
  there, I'm shown as lapsed.
- A retired break gets no forecast. Its sessions can still be read while it's open to me, and their
  authors can delete or correct them, but not to a later date there. A captain can bring it back.

Taking a session back:
- Deleting a session, or changing its break or date, takes away the access that it gave. If that
  closes a break that was open to me, I've taken it back. A year that runs out by itself doesn't
  count, and nor does deleting a session after that, even one that I made up on its last open day.
- The page first says which break will close, and that its contributors will see my name for 30
  days. I can go ahead or back out.
- For 30 days, counting that day as the first, the break's page lists me under "Sessions taken
  back", by my present name and the club's date, with nothing of the session. I'm left off while the
  break is open to me again, and back on if my year there runs out within those days.
- Each member comes once, with their latest date. The newest is first, and ties go by name. With
  nobody to list, there's no heading.

Forecasts:
- A forecast is the plain average of its sessions' ratings. Of two breaks with the same forecast,
  the one with more sessions behind it comes first, then the one whose swells were closer, and then
  they go by name.
- Newer means surfed later, by date and then time. If those are the same, it means logged later.
- Old sessions count, and so do those of members who have left or lapsed.
- Where my year has run out, I get a forecast from my own sessions alone, and it says so.
- If only one or two sessions match, the forecast uses those, and says so. With none, the break
  isn't ranked. Wind and tide are never stretched to find more.
- The closest swell is used even if it isn't close. The forecast warns when one of its sessions is a
  metre or more out.

Names:
- Two names are the same if they differ only in capitals, spacing or unseen characters. Those that
  only look alike differ, such as "Ann" with a Cyrillic А, or one typed backwards behind U+202E.
- A break can't be given another's name, or one with nothing to see.
- A rename or an invitation can't give "You", a name with nothing to see, or the name of another
  account, even an invited or disabled one. A refused invitation sends no mail and adds nobody.
- A break or a member can keep a saved name, and change its capitals or spacing, even if it would be
  refused as a new one. Someone who hasn't accepted can be invited again under theirs.
- An admin from the server's settings is always added, as "Admin".

Day sheets:
- The club shares one sheet for each date. It shows who last saved it, by their present name.
- It has one to four turns of the tide, at rising club times, alternating high and low. It has one
  to six lines of swell and wind, each from a later whole hour and lasting until the next. The first
  is from 5 am, and none is after 6 pm. Anything else is refused, with the reason beside it.
- If anyone has saved or removed a sheet since I opened it, whatever it now says, my next Save or
  Remove is stopped once, and I'm told. My typing is kept.
- Once I've begun to type, my form only takes in their change as I'm told of it. The tides, or the
  lines, become theirs if I haven't changed any, so a removal empties those.
- After a reload or Back, my typing only goes back in the form if nobody has saved or removed the
  sheet since I opened it. Otherwise the form has the latest sheet, and my typing is quoted.

The plan:
- It covers 5 am to 7 pm. Each hour takes the conditions at its start. Its tide is the nearest
  turn's if that's within two hours, inclusive, and otherwise mid. Of two equally near, it takes the
  earlier.
- Neighbouring hours with the same conditions make one window. One that has ended is left off, and
  one that's under way keeps its start.
- I pick a day, and see each of my breaks' forecasts in each window. Choosing one shows its sessions
  and warnings. What's open to me goes by today, whichever day I pick. Lapsed breaks are marked,
  locked ones are only named, and retired ones are left out.
- Forecasts compare as in the ranking, except that the earlier window comes before the name. Breaks
  are listed by their best forecast, and those with none come last, by name.
- A forecast is sound if it has three sessions, each less than a metre from the window's swell. Any
  other has a question mark, the long shot too, and the plan then says what that means.
- The "Best bet" is the best sound forecast. The "Long shot" is the best that isn't sound, if its
  average is higher or there's no best bet. They come above the plan, and with neither it says so.
- The first screen leads to today's plan, or from 7 pm to tomorrow's. With no sheet, it invites one.

Today's sessions:
- Just below the picks, and until midnight, today's plan says how many of the sessions that I may
  see were surfed today, and the newest one's time, swell and wind. It gives no name, break or
  stars. Retired breaks count. It says nothing with no such session or no sheet, or on another day.
- That session is compared with the window that holds its start, even an ended one. If their winds
  differ, or their swells are half a metre or more apart, the plan says "The sheet may be out", with
  the window's swell and wind and a link to correct the sheet. The tide isn't compared.
- No window holds a start before 5 am or from 7 pm, so that session gives no warning, even if an
  earlier one did.
- While my plan warns, so does a new session's form that's dated today, whatever its time. Above the
  conditions, it gives that session's time, swell and wind.
- The plan and the form both keep up as sessions and the sheet change.

Logging from a sheet:
- A new session's form fills in swell, wind and tide from the window that holds its date and time,
  even an ended one, and says so. They follow the date, the time and any correction of the sheet at
  once, and are emptied when no window holds it.
- A swell that I've cleared is filled in again when I next change the date or time.
- "Went out? Log it" supplies its forecast's break and conditions, with the present date and time.
- A form starts over when I discard it, or another tab takes it or discards it. It's then just like
  a newly opened one.
- Whenever the form's swell, wind or tide differs from that window's, whoever supplied them, the
  form says so below them, with the window's hours and conditions. That never stops a save. An empty
  field isn't a difference, and nor is a swell that the form would refuse, such as 25 or 1.85.
- The form for correcting a session fills in nothing, and says nothing of the sheet.
