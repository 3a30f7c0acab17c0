// Plays a random history on the server and on a plain list, and compares what each member is told
// after every step. The list follows NOTES.md, and calls none of the server's functions.
import calls { Edit, Seen }
import random { Rng }
import time { Date }
import extra/data_table { Query }
import server/scenarios { TestClient, kill, start, wait }
import ../share/conditions { Conditions, Metres, Rating, Swell, Tide, Wind }
import ../share/day_sheets { Entries }
import ../share/scores { Score }
import ./forecasts { Outlook, Place, RankedSpot }
import ./logbook { ShownSession }
import ./main { play }
import ./plans { Plan, PlannedDay, Slot }
import ./reports { ShownTakeBack }
import ./sessions { OwnSession }
import ./sharing { Standing }
import ./so_far { SoFar }
import ./spots
import ./state { SessionDetails }
import ./testing/accounts { captain, joined }
import ./testing/actions { add_spot, remove_sheet, save_sheet }
import ./testing/plain_windows { plain_windows }
import ./testing/samples { any_sheet, surf }

with scenarios

data Member { name: Text, client: TestClient }
data PlainSpot { id: Text, name: Text, is_retired: Bool = false }
data PlainSession { id: Text, author: Text, details: SessionDetails }
data PlainTakeBack { name: Text, spot_id: Text, date: Date }

// The breaks are in the order of their names, and the sessions in the order that they were logged.
data PlainClub {
  today: Date,
  hour: Int = 20,
  spots: List<PlainSpot>,
  sessions: List<PlainSession> = [],
  take_backs: List<PlainTakeBack> = [],
  sheets: Map<Date, Entries> = Map(),
}

// ## The plain version

// No session here is on 29 February, so each has an anniversary.
fn PlainClub.standing(self, name: Str, spot_id: Str) -> Standing {
  own = @sessions.filter(it => it.author == name and it.details.spot_id == spot_id)
  last = own.map(it => Date { ..it.details.date }).max() else return :locked
  anniversary = last.plus_months(12) else never
  if @today >= anniversary { :lapsed(last) } else { :open(anniversary.plus_days(-1) else never) }
}

// Returns what the member may see, with the newest first.
fn PlainClub.seen_by(self, name: Str) -> List<ShownSession> {
  seen =
    @sessions.filter(it => it.author == name or @standing(name, it.details.spot_id) is :open(_))
  seen.sorted_by(it => (it.details.date, it.details.time)).reversed().map(session => {
    SessionDetails { spot_id, date, time: at, conditions, rating, note } = session.details
    spot_name = @spot(spot_id).name
    (id, author, is_mine) = (session.id, session.author, session.author == name)
    ShownSession {
      id,
      spot_id,
      spot_name,
      author,
      is_mine,
      date,
      time: at,
      conditions,
      rating,
      note,
    }
  })
}

fn PlainClub.spot(self, id: Str) -> PlainSpot { @spots.first_where(it => it.id == id) else never }

fn PlainClub.outlook(self, name: Str, conditions: Conditions) -> Outlook {
  var outlook = Outlook { conditions }
  matches = @seen_by(name)
    .filter(it => it.conditions.wind == conditions.wind and it.conditions.tide == conditions.tide)
  for spot in @spots.filter(it => not it.is_retired) {
    standing = @standing(name, spot.id)
    place = Place { id: spot.id, name: spot.name, is_lapsed: standing is :lapsed(_) }
    var sessions = matches.filter(it => it.spot_id == spot.id).sorted_by(it => gap(it, conditions))
    sessions.truncate(3)
    if standing is :locked {
      outlook.locked.push(place)
    } else if sessions.map(it => gap(it, conditions)).max() is some(widest) {
      outlook.ranked.push(RankedSpot {
        place,
        score: score(sessions),
        sessions,
        widest_gap: Metres.units(widest),
      })
    } else {
      outlook.unmatched.push(place)
    }
  }

  outlook.ranked.sort_by(spot => {
    (
      -1000 * spot.score.stars / spot.score.count,
      -spot.score.count,
      spot.sessions.sum(it => gap(it, conditions)),
    )
  })

  outlook
}

fn PlainClub.plan(self, name: Str, date: Date) -> Plan? {
  windows = plain_windows(try @sheets.get(date))
    .filter(it => (date.day_number(), Int(it.until)) > (@today.day_number(), @hour))
  var slots = List<Slot>()
  for window in windows {
    for spot in @outlook(name, window.conditions).ranked { slots.push(Slot { window, spot }) }
  }

  slots.sort_by(it => {
    total_gap = it.spot.sessions.sum(session => gap(session, it.window.conditions))
    (
      -thousandths(it),
      -it.spot.sessions.size,
      total_gap,
      it.window.from,
      it.spot.place.name.lower_ascii(),
    )
  })

  var places = List<Place>(), locked = List<Place>()
  for slot in slots {
    if not places.has(slot.spot.place) { places.push(slot.spot.place) }
  }

  for spot in @spots.filter(it => not it.is_retired) {
    standing = @standing(name, spot.id)
    place = Place { id: spot.id, name: spot.name, is_lapsed: standing is :lapsed(_) }
    if standing is :locked {
      locked.push(place)
    } else if not places.has(place) {
      places.push(place)
    }
  }

  (sound, unsound) = (slots.filter(it => is_sound(it)), slots.filter(it => not is_sound(it)))
  to_beat = sound.map(it => thousandths(it)).max() else 0
  long_shots = unsound.filter(it => thousandths(it) > to_beat)
  (best_bet, long_shot) = (sound.first(), long_shots.first())
  Plan { windows, slots, places, locked, best_bet, long_shot, so_far: @so_far(name, date) }
}

fn PlainClub.so_far(self, name: Str, date: Date) -> SoFar? {
  if date != @today { return none }
  sessions = @seen_by(name).filter(it => it.date == date)
  latest = try sessions.first()
  Conditions { swell, wind, .. } = latest.conditions
  disputed = plain_windows(try @sheets.get(date)).first_where(window => {
    window.from <= latest.time.hour < window.until
      and (window.conditions.wind != wind or gap(latest, window.conditions) >= 5)
  })

  SoFar { count: sessions.size, time: latest.time, swell, wind, disputed }
}

fn thousandths(slot: Slot) -> Int { 1000 * slot.spot.score.stars / slot.spot.score.count }

fn is_sound(slot: Slot) -> Bool {
  slot.spot.sessions.count(it => gap(it, slot.window.conditions) < 10) == 3
}

fn gap(session: ShownSession, conditions: Conditions) -> Int {
  (session.conditions.swell.units - conditions.swell.units).abs()
}

fn score(sessions: [ShownSession]) -> Score {
  Score { stars: sessions.sum(it => Int(it.rating)), count: sessions.size }
}

// Whether the member may save `details`, as a new session or in place of `saved`.
fn PlainClub.accepts(self, name: Str, details: SessionDetails, saved: PlainSession?) -> Bool {
  is_repeat = @sessions.any(it => {
    it.author == name
      and it.id != saved?.id
      and it.details.date == details.date
      and it.details.time == details.time
  })

  stays_and_is_no_later = saved is some(was)
    and was.details.spot_id == details.spot_id
    and details.date <= was.details.date

  (saved is none or saved?.author == name)
    and (stays_and_is_no_later or not @spot(details.spot_id).is_retired)
    and (details.date < @today or (details.date == @today and details.time.hour <= @hour))
    and not is_repeat
}

// Notes each break that was open to the member `before`, and no longer is. Returns whether any was.
fn PlainClub.note_take_backs(edit self, before: PlainClub, name: Str) -> Bool {
  closed = before.spots.filter(spot => {
    before.standing(name, spot.id) is :open(_) and @standing(name, spot.id) is not :open(_)
  })

  for spot in closed {
    @take_backs.push(PlainTakeBack { name, spot_id: spot.id, date: @today })
  }

  not closed.is_empty()
}

fn PlainClub.taken_back(self, reader: Str, spot_id: Str) -> List<ShownTakeBack> {
  var listed = List<ShownTakeBack>()
  if @standing(reader, spot_id) is not :open(_) { return listed }
  for days_ago in 0..30 {
    date = @today.plus_days(-days_ago) else never
    for name in ["ann", "bo", "cap"] {
      if @take_backs.has(PlainTakeBack { name, spot_id, date })
          and @standing(name, spot_id) is not :open(_)
          and not listed.any(it => it.name == name) {
        listed.push(ShownTakeBack { name, date })
      }
    }
  }

  listed
}

// ## A random history

fn pick<T: Copy>(edit rng: Rng, choices: [T]) -> T { choices[rng.below(choices.size)] }

// There are few choices, so that sessions often match and tie.
fn any_conditions(edit rng: Rng) -> Conditions {
  (swells, winds, tides): (List<Swell>, List<Wind>, List<Tide>) =
    ([0, 1.3, 1.5, 1.7, 20], [:west, :west, :west, :calm], [:mid, :mid, :mid, :low])
  Conditions {
    swell: pick(edit rng, swells),
    wind: pick(edit rng, winds),
    tide: pick(edit rng, tides),
  }
}

// Most are about a year old, so that breaks lapse as the days go by.
fn any_details(edit rng: Rng, club: PlainClub, step: Int) -> SessionDetails {
  date = club.today.plus_days(-pick(edit rng, [-1, 0, 363, 364, 364, 365, 365, 500])) else never
  details = surf(
    pick(edit rng, club.spots).id,
    date: "{date}",
    at: "0{5 + rng.below(3)}:00",
    rating: Rating.of(1 + rng.below(5)) else never,
    note: "step {step}",
  )

  SessionDetails { ..details, conditions: any_conditions(edit rng) }
}

// It's from today, and close to what the sheet has for that time, if there's a sheet.
fn details_near_sheet(edit rng: Rng, club: PlainClub, step: Int) -> SessionDetails {
  (spot, hour) = (pick(edit rng, club.spots), rng.below(club.hour + 1))
  var details =
    surf(spot.id, date: "{club.today}", at: "{hour.zero_pad(2)}:00", note: "step {step}")
  sheet = club.sheets.get(club.today) else return details
  window = plain_windows(sheet).first_where(it => it.from <= hour < it.until) else return details
  tenths = window.conditions.swell.units + pick(edit rng, [-5, -4, 0, 4, 5])
  details.conditions.swell = Swell.of(Metres.units(tenths)) else never
  details.conditions.wind = window.conditions.wind
  details
}

type Action =
  | log
  | log_near_sheet
  | change
  | delete
  | retire_or_restore
  | save_sheet
  | remove_sheet
  | hours_pass
  | next_day
  | crash

const usual_actions: List<Action> = [
  :log, :log, :log, :log, :log, :log, :change, :change, :change, :delete, :retire_or_restore,
  :save_sheet, :save_sheet, :remove_sheet, :hours_pass, :next_day, :crash,
]

// So many of today's sessions keep most breaks open, so these have histories of their own.
const todays_actions: List<Action> = [
  :log_near_sheet, :log_near_sheet, :log_near_sheet, :log_near_sheet, :log, :change, :delete,
  :retire_or_restore, :save_sheet, :save_sheet, :save_sheet, :hours_pass,
]

// The first member is a captain.
fn take_step(edit rng: Rng, edit club: PlainClub, members: [Member], actions: [Action], step: Int) {
  (member, drawn) = (pick(edit rng, members), any_details(edit rng, club, step))
  (at, before) = (rng.below(max(1, club.sessions.size)), copy club)
  action = pick(edit rng, actions)
  details = if action is :log_near_sheet { details_near_sheet(edit rng, club, step) } else { drawn }
  match action {
    :log | :log_near_sheet => {
      id = member.client.send(Server.sessions.log(details)) catch e {
        expect e.kind is :invalid and not club.accepts(member.name, details, none)
        return
      }

      expect club.accepts(member.name, details, none)
      club.sessions.push(PlainSession { id, author: member.name, details })
    }
    :change => {
      saved = copy (club.sessions.get(at) else return)
      is_accepted = club.accepts(member.name, details, saved)
      if is_accepted { club.sessions[at].details = details }
      change = Edit.of(saved.details, details)
      closes = club.note_take_backs(before, member.name)
      if closes {
        unwarned = Server.sessions.update(saved.id, change, must_stay_open: true)
        expect member.client.send(unwarned) fails e and e.code == "would_close"
      }

      reply = member.client.post_call(
        Server.sessions.update(saved.id, change, must_stay_open: not closes)
      )
      expect reply.status()
        == if is_accepted { 200 } else if saved.author == member.name { 400 } else { 404 }
    }
    :delete => {
      saved = copy (club.sessions.get(at) else return)
      is_own = saved.author == member.name
      if is_own { _ = club.sessions.remove(at) }
      closes = club.note_take_backs(before, member.name)
      if is_own {
        expect (member.client.send(Server.sessions.warning_before_delete(saved.id)) is not none)
          == closes
      }

      seen = Seen.of(OwnSession { id: saved.id, details: saved.details })
      reply = member.client.post_call(Server.sessions.delete(seen, must_stay_open: not closes))
      expect reply.status() == if is_own { 200 } else { 404 }
    }
    :retire_or_restore => {
      which = rng.below(2)
      seen = Seen.of(members[0].client.send(Server.spots.list())[which])
      club.spots[which].is_retired = not club.spots[which].is_retired
      members[0].client.send(Server.spots.set_retired(seen, club.spots[which].is_retired))
    }
    :save_sheet => {
      (days, entries) = (pick(edit rng, [-1, 0, 0, 1, 1, 1, 6, 7]), any_sheet(edit rng))
      date = club.today.plus_days(days) else never
      if 0 <= days <= 6 {
        save_sheet(member.client, entries, date: "{date}")
        club.sheets[date] = entries
      } else {
        expect save_sheet(member.client, entries, date: "{date}") fails e and e.kind is :invalid
      }
    }
    :remove_sheet => {
      date = club.today.plus_days(rng.below(3) - 1) else never
      if date >= club.today {
        remove_sheet(member.client, date: "{date}")
        _ = club.sheets.swap_remove(date)
      } else {
        expect remove_sheet(member.client, date: "{date}") fails e and e.kind is :invalid
      }
    }
    :hours_pass => {
      hours = 1 + rng.below(9)
      wait(1h * hours)
      club.today = club.today.plus_days((club.hour + hours) / 24) else never
      club.hour = (club.hour + hours) % 24
    }
    :next_day => {
      wait(24h)
      club.today = club.today.plus_days(1) else never
    }
    :crash => {
      kill()
      start([])
    }
  }
}

fn PlainClub.days_to_plan(self) -> List<Date> {
  List.filled_by(3, i => @today.plus_days(i - 1) else never)
}

fn compare(club: PlainClub, member: Member, conditions: Conditions) {
  (client, seen) = (member.client, club.seen_by(member.name))
  expect client.send(Server.forecasts.outlook(conditions)) == club.outlook(member.name, conditions)

  for date in club.days_to_plan() {
    expect client.send(Server.plans.on_day(date))
      == PlannedDay { date, plan: club.plan(member.name, date) }
  }

  var latest = seen.filter(it => not club.spot(it.spot_id).is_retired)
  latest.truncate(6)
  expect client.send(Server.logbook.latest()) == latest

  all = Query { page_size: 100 }
  expect client.send(Server.logbook.mine(all)).rows == seen.filter(it => it.is_mine)
  summaries = client.send(Server.reports.summaries())
  expect summaries.map(it => it.spot.id) == club.spots.map(it => it.id)
  for summary in summaries {
    (id, here) = (summary.spot.id, seen.filter(it => it.spot_id == summary.spot.id))
    expect summary.standing == club.standing(member.name, id) and summary.score == score(here)
    report = client.send(Server.reports.report(id))
    expect report.summary == summary and report.taken_back == club.taken_back(member.name, id)

    // The table doesn't say which of two sessions that started together comes first.
    rows = client.send(Server.logbook.at_spot(id, all)).rows
    expect rows.sorted_by(it => it.id) == here.sorted_by(it => it.id)
  }
}

// Returns the outlooks, the plans and the take-backs that were compared.
fn play_history(
  seed: u32,
  step_count: Int,
  actions: [Action],
) -> (List<Outlook>, List<Plan>, List<ShownTakeBack>) {
  var rng = random.new(seed), outlooks = List<Outlook>(), listed = List<ShownTakeBack>()
  var plans = List<Plan>()
  members = [
    Member { name: "cap", client: captain() },
    Member { name: "ann", client: joined("ann") },
    Member { name: "bo", client: joined("bo") },
  ]
  spots = ["Bombie", "main beach", "The Point", "The Reef"].map(name => PlainSpot {
    id: add_spot(members[0].client, name),
    name,
  })

  var club = PlainClub { today: surf("").date, spots }
  for step in 0..step_count {
    wait(1s)  // so that no two sessions are logged at the same moment
    take_step(edit rng, edit club, members, actions, step)
    for member in members {
      conditions = any_conditions(edit rng)
      compare(club, member, conditions)
      outlooks.push(club.outlook(member.name, conditions))
      plans += club.days_to_plan().filter_map(date => club.plan(member.name, date))
      listed += club.spots.flat_map(spot => club.taken_back(member.name, spot.id))
    }
  }

  (outlooks, plans, listed)
}

test "the server agrees with a plain list, whatever the members do" (seed: u32) {
  set_time_limit(2m)
  play(() => { _ = play_history(seed, 52, usual_actions) })
}

test "a long history agrees too, and meets each kind of forecast" {
  set_time_limit(2m)
  play(() => {
    (outlooks, plans, listed) = play_history(1, 200, usual_actions)
    expect not listed.is_empty()
    ranked = outlooks.flat_map(it => it.ranked)
    for count in 1..=3 {
      expect ranked.any(it => it.score.count == count and it.place.is_lapsed)
      expect ranked.any(it => it.score.count == count and it.sessions.any(used => not used.is_mine))
    }

    expect outlooks.any(it => it.locked.size > 0 and it.unmatched.size > 0 and it.ranked.size > 0)
    expect outlooks.any(it => it.locked.size + it.unmatched.size + it.ranked.size < 4)
    for (has_bet, has_shot) in [(true, true), (true, false), (false, true), (false, false)] {
      expect plans.any(
        it => (it.best_bet is not none, it.long_shot is not none) == (has_bet, has_shot)
      )
    }

    expect plans.any(it => it.windows.first() is some(first) and first.from > 5)
  })
}

test "histories with many of today's sessions agree too, and meet each kind of summary" {
  set_time_limit(2m)
  seed: u32 = each(1, 2, 3)
  play(() => {
    days_so_far = play_history(seed, 80, todays_actions).1.filter_map(plan => plan.so_far)
    expect days_so_far.any(it => it.count > 2) and days_so_far.any(it => it.disputed is not none)
    expect days_so_far.any(it => it.disputed is none and 5 <= it.time.hour < 19)
  })
}
