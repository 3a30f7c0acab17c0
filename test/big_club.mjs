#!/usr/bin/env node
// Gives the built server a busy club's decade of sessions, and compares its forecasts and plans with
// those of a plain version that shares none of its code, for members who stand differently at each break.
import assert from "node:assert/strict";
import { spawn } from "node:child_process";
import { mkdtempSync, rmSync } from "node:fs";
import { tmpdir } from "node:os";
import { join } from "node:path";
import { createInterface } from "node:readline";
import { setTimeout as sleep } from "node:timers/promises";

const sessionCount = 20_000;
const winds = ["north", "south_east", "west", "calm"];
const tides = ["low", "mid", "high"];
const password = "a-long-password";

const folder = mkdtempSync(join(tmpdir(), "big-club-"));
const settings = { DATA: join(folder, "data"), ADMIN_EMAIL: "admin@example.com", ADMIN_PASSWORD: password, SMTP: "log" };
const server = spawn(process.env.PROGRAM, { env: { ...process.env, ...settings }, stdio: ["ignore", "ignore", "pipe"] });
const stopped = new Promise(resolve => server.on("exit", resolve));

// With SMTP=log, each invitation is printed.
const invitationCodes = [];
createInterface(server.stderr).on("line", line => {
  const link = line.match(/\/reset#(\w+)/);
  if (link) invitationCodes.push(link[1]);
});

async function call(member, name, body) {
  const reply = await fetch(`${process.env.URL}/_calls/${name}`, {
    method: "POST",
    headers: { "content-type": "application/json", cookie: member.cookie },
    body: JSON.stringify(body),
  });
  const text = await reply.text();
  assert.equal(reply.status, 200, `${name}: ${text}`);
  member.cookie ||= reply.headers.getSetCookie().map(line => line.split(";")[0]).join("; ");
  return JSON.parse(text);
}

async function waitForServer() {
  for (let tries = 0; tries < 300; tries++) {
    if (await fetch(`${process.env.URL}/healthz`).then(reply => reply.ok, () => false)) return;
    await sleep(100);
  }
  assert.fail("the server didn't start");
}

async function signIn(name) {
  const member = { name, cookie: "" };
  await call(member, "account/sign_in", { email: `${name.toLowerCase()}@example.com`, password });
  return member;
}

async function invite(admin, name) {
  await call(admin, "people/invite", { name, email: `${name.toLowerCase()}@example.com`, role: "member" });
  for (let tries = 0; tries < 300 && invitationCodes.length === 0; tries++) await sleep(100);
  await call({ cookie: "" }, "reset/set_password", { code: invitationCodes.pop(), password });
  return signIn(name);
}

// ## The plain version

const spots = []; // in the order of their names
const sessions = new Map(); // by id

// No session is anywhere near a year old, so the day that this runs on doesn't matter.
const daysAgo = days => new Date(Date.now() - days * 86_400_000).toISOString().slice(0, 10);
const isRecent = session => session.details.date > daysAgo(365);

const sum = numbers => numbers.reduce((total, number) => total + number, 0);

function plainOutlook(member, given) {
  const gap = ({ details }) => Math.round(Math.abs(details.conditions.swell - given.swell) * 10);
  const start = ({ details }) => Date.parse(`${details.date}T${details.time}Z`);
  const [ranked, unmatched, locked] = [[], [], []];
  for (const spot of spots.filter(it => !it.is_retired)) {
    const here = [...sessions.values()].filter(it => it.details.spot_id === spot.id);
    const own = here.filter(it => it.author === member);
    const isOpen = own.some(isRecent);
    const place = { id: spot.id, name: spot.details.name, is_lapsed: own.length > 0 && !isOpen };
    const used = (isOpen ? here : own)
      .filter(({ details: { conditions } }) => conditions.wind === given.wind && conditions.tide === given.tide)
      .sort((one, other) => gap(one) - gap(other) || start(other) - start(one))
      .slice(0, 3);
    if (own.length === 0) locked.push(place);
    else if (used.length === 0) unmatched.push(place);
    else ranked.push({ place, used, stars: sum(used.map(it => it.details.rating)), count: used.length });
  }

  const totalGap = ({ used }) => sum(used.map(gap));
  ranked.sort((a, b) => b.stars / b.count - a.stars / a.count || b.count - a.count || totalGap(a) - totalGap(b));
  const shown = ({ place, used, stars, count }) => ({
    place,
    score: { stars, count },
    sessions: used.map(({ id, author, details }) => {
      return { id, ...details, spot_name: place.name, author: author.name, is_mine: author === member };
    }),
    widest_gap: Math.max(...used.map(gap)) / 10,
  });
  return { conditions: given, ranked: ranked.map(shown), unmatched, locked };
}

// A sheet with every turn and line that's allowed, and its windows as worked out by hand. A row has
// a first hour, a swell, a wind and a tide.
const busiestSheet = {
  turns: ["03:30", "08:30", "13:30", "18:30"].map((time, i) => ({ time, tide: i % 2 ? "high" : "low" })),
  lines: [[5, 0.4, "west"], [8, 1.5, "west"], [9, 3, "calm"], [13, 5.9, "north"], [14, 6.8, "north"], [18, 2, "south_east"]]
    .map(([from, swell, wind]) => ({ from, swell, wind })),
};
const windows = [
  [5, 0.4, "west", "low"], [6, 0.4, "west", "mid"], [7, 0.4, "west", "high"], [8, 1.5, "west", "high"],
  [9, 3, "calm", "high"], [11, 3, "calm", "mid"], [12, 3, "calm", "low"], [13, 5.9, "north", "low"],
  [14, 6.8, "north", "low"], [16, 6.8, "north", "mid"], [17, 6.8, "north", "high"], [18, 2, "south_east", "high"],
].map(([from, swell, wind, tide], i, rows) => ({ from, until: rows[i + 1]?.[0] ?? 19, conditions: { swell, wind, tide } }));

// No window of this day ends while the script runs.
const plannedDay = daysAgo(-3);

function plainPlan(member) {
  const outlooks = windows.map(window => plainOutlook(member, window.conditions));
  const slots = windows.flatMap((window, i) => outlooks[i].ranked.map(spot => ({ window, spot })));
  const gaps = ({ window, spot }) => spot.sessions.map(it => Math.round(Math.abs(it.conditions.swell - window.conditions.swell) * 10));
  const average = ({ spot }) => spot.score.stars / spot.score.count;
  const byName = (one, other) => one.name.localeCompare(other.name);
  slots.sort((a, b) =>
    average(b) - average(a) || b.spot.score.count - a.spot.score.count || sum(gaps(a)) - sum(gaps(b))
    || a.window.from - b.window.from || byName(a.spot.place, b.spot.place));

  const isSound = slot => gaps(slot).filter(gap => gap < 10).length === 3;
  const best_bet = slots.find(isSound);
  const long_shot = slots.find(it => !isSound(it) && (!best_bet || average(it) > average(best_bet)));
  const inOrder = [...slots.map(it => it.spot.place), ...outlooks[0].unmatched];
  const places = inOrder.filter((place, i) => inOrder.findIndex(it => it.id === place.id) === i);

  // A reply leaves out a pick that's missing.
  const picks = { ...(best_bet && { best_bet }), ...(long_shot && { long_shot }) };
  return { windows, slots, places, locked: outlooks[0].locked, ...picks };
}

// No two sessions start together, and today's sheet is the busiest too.
function plainSoFar(member, today) {
  const all = [...sessions.values()];
  const openIds = new Set(all.filter(it => it.author === member && isRecent(it)).map(it => it.details.spot_id));
  const seen = all.map(it => it.details).filter(it => it.date === today && openIds.has(it.spot_id));
  if (seen.length === 0) return undefined;
  const { time, conditions: { swell, wind } } = seen.sort((a, b) => a.time.localeCompare(b.time)).at(-1);
  const hour = Number(time.slice(0, 2));
  const window = windows.find(it => it.from <= hour && hour < it.until);
  const differs = window && (window.conditions.wind !== wind || Math.round(Math.abs(window.conditions.swell - swell) * 10) >= 5);
  return { count: seen.length, time, swell, wind, ...(differs && { disputed: window }) };
}

// ## Changes, which are made to both

let seed = 1;
const below = limit => (seed = (seed * 48271) % 2147483647) % limit;
const pick = choices => choices[below(choices.length)];

const anyConditions = () => ({ swell: below(60) / 10, wind: pick(winds), tide: pick(tides) });

// Each session starts four hours after the one before, so no two start together.
let madeCount = 0;
function makeDetails(spot) {
  const [date, time] = new Date(Date.UTC(2015, 0, 1, madeCount++ * 4)).toISOString().split("T");
  const note = `${madeCount}`.padEnd(120, ".");
  return { spot_id: spot.id, date, time: time.slice(0, 8), conditions: anyConditions(), rating: 1 + below(5), note };
}

let recentCount = 0;
const recentDetails = spot => ({ ...makeDetails(spot), date: daysAgo(10 + 2 * recentCount++) });

async function log(author, details) {
  const session = { id: await call(author, "sessions/log", { details }), author, details };
  sessions.set(session.id, session);
  return session;
}

async function logMany(author, count, among) {
  const all = Array.from({ length: count }, () => makeDetails(pick(among)));
  for (let from = 0; from < count; from += 50) {
    await Promise.all(all.slice(from, from + 50).map(details => log(author, details)));
  }
}

async function change(session, parts) {
  const now = { ...session.details, ...parts };
  await call(session.author, "sessions/update", { id: session.id, change: { was: session.details, now } });
  session.details = now;
}

async function remove({ id, author, details }) {
  await call(author, "sessions/delete", { seen: { id, details } });
  sessions.delete(id);
}

async function setRetired(captain, spot, is_retired) {
  await call(captain, "spots/set_retired", { seen: spot, is_retired });
  spot.is_retired = is_retired;
}

async function saveSheet(member, date) {
  const blank = await call(member, "sheets/on_day", { date });
  await call(member, "sheets/save", { seen: blank.version, change: { was: blank.entries, now: busiestSheet } });
}

// Near Sydney's midnight the club moves to Perth, so that its day has an hour gone and an hour left.
async function clockAwayFromMidnight(captain) {
  const { time } = await call(captain, "club/clock", {});
  if (time < "01" || time > "23") await call(captain, "club/set_region", { change: { was: "sydney", now: "perth" } });
  return call(captain, "club/clock", {});
}

// ## Comparing them

const kindsMet = new Set();

// Returns the ids of the sessions that the forecasts used.
async function compare(members) {
  const usedIds = new Set();
  for (const wind of winds) {
    for (const tide of tides) {
      const given = { swell: below(80) / 10, wind, tide };
      for (const member of members) {
        const outlook = await call(member, "forecasts/outlook", { given });
        assert.deepEqual(outlook, plainOutlook(member, given));
        if (outlook.locked.length > 0) kindsMet.add("locked");
        if (outlook.unmatched.length > 0) kindsMet.add("unmatched");
        for (const { place, sessions: used } of outlook.ranked) {
          kindsMet.add(`${place.is_lapsed ? "lapsed" : "open"} with ${used.length}`);
          for (const { id } of used) usedIds.add(id);
        }
      }
    }
  }
  for (const member of members) {
    const { plan } = await call(member, "plans/on_day", { picked: plannedDay });
    assert.deepEqual(plan, plainPlan(member));
    if (plan.best_bet) kindsMet.add("best bet");
    if (plan.long_shot) kindsMet.add("long shot");
  }
  return [...usedIds];
}

async function printTime(member, name, body) {
  const start = performance.now();
  await call(member, name, body);
  console.log(`${name}: ${Math.round(performance.now() - start)} ms`);
}

try {
  await waitForServer();
  const admin = await signIn("Admin");
  const [ann, bo, newcomer] = [await invite(admin, "Ann"), await invite(admin, "Bo"), await invite(admin, "Cy")];
  const members = [admin, ann, bo, newcomer];
  for (const letter of "ABCDEFGHIJKLM") {
    const details = { name: `Break ${letter}`, description: "" };
    spots.push({ id: await call(admin, "spots/add", { details }), details, is_retired: false });
  }
  const [busy, quiet] = [spots.slice(0, 12), spots[12]];

  await saveSheet(newcomer, plannedDay);

  // All of these are years old, so at first everyone has only their own to go by.
  await logMany(admin, sessionCount, busy);
  await logMany(ann, 150, spots.slice(0, 8));
  await logMany(bo, 20, [quiet]);
  assert.equal((await call(admin, "logbook/mine", { query: {} })).total, sessionCount);
  await compare(members);

  const annsRecent = [];
  for (const spot of [...spots.slice(0, 4), quiet]) annsRecent.push(await log(ann, recentDetails(spot)));
  for (const spot of busy) await log(admin, recentDetails(spot));
  await log(bo, recentDetails(spots[0]));
  const usedIds = await compare(members);

  // Changing the sessions that forecasts used is what's likeliest to show.
  for (const session of usedIds.map(id => sessions.get(id)).filter(it => !isRecent(it))) {
    const kind = below(4);
    if (kind === 0) await remove(session);
    if (kind === 1) await change(session, { spot_id: pick(busy).id });
    if (kind === 2) await change(session, { conditions: anyConditions(), rating: 1 + below(5) });
  }

  // Ann loses three of her open breaks, each in its own way, and a move unlocks another.
  await remove(annsRecent[0]);
  await change(annsRecent[1], { date: "2014-01-01" });
  await change(annsRecent[2], { spot_id: spots[10].id });
  await setRetired(admin, spots[3], true);
  await compare(members);

  // The admin still contributes at those three. Ann's own list is empty, since they've closed to her.
  for (const spot of busy) {
    const takenBack = async member => (await call(member, "reports/report", { id: spot.id })).taken_back;
    assert.deepEqual((await takenBack(admin)).map(it => it.name), spots.indexOf(spot) < 3 ? ["Ann"] : []);
    assert.deepEqual(await takenBack(ann), []);
  }

  await setRetired(admin, spots[3], false);
  await compare(members);

  const forecastKinds = ["lapsed", "open"].flatMap(standing => [1, 2, 3].map(count => `${standing} with ${count}`));
  assert.deepEqual(kindsMet, new Set(["locked", "unmatched", "best bet", "long shot", ...forecastKinds]));

  // The admin has surfed at each minute of today so far, and only some of that is open to the others.
  const clock = await clockAwayFromMidnight(admin);
  await saveSheet(newcomer, clock.date);
  for (let minute = 0; ; minute++) {
    const time = new Date(minute * 60_000).toISOString().slice(11, 19);
    if (time > clock.time) break;
    await log(admin, { ...makeDetails(busy[minute % busy.length]), date: clock.date, time });
  }
  for (const isRetired of [true, false]) {
    await setRetired(admin, spots[3], isRetired);
    for (const member of members) {
      const { plan } = await call(member, "plans/on_day", { picked: clock.date });
      assert.deepEqual(plan.so_far, plainSoFar(member, clock.date));
    }
  }

  await printTime(admin, "forecasts/outlook", { given: { swell: 1.5, wind: "west", tide: "mid" } });
  await printTime(admin, "plans/on_day", { picked: plannedDay });
  await printTime(admin, "plans/on_day", { picked: clock.date });
  await printTime(admin, "plans/next_day", {});
  await printTime(admin, "sheets/windows_on", { day: plannedDay });
  await printTime(admin, "reports/summaries", {});
  await printTime(admin, "logbook/latest", {});
  await printTime(admin, "logbook/at_spot", { spot_id: spots[0].id, query: { search: "123" } });
  await printTime(admin, "reports/report", { id: spots[0].id });

  // Finding that a break will close shouldn't be slowed by the member's sessions elsewhere.
  const { id, details } = await log(admin, recentDetails(quiet));
  await printTime(admin, "sessions/warning_before_delete", { id });
  await printTime(admin, "sessions/delete", { seen: { id, details } });
  await printTime(admin, "reports/report", { id: quiet.id });
} finally {
  server.kill();
  await stopped;
  rmSync(folder, { recursive: true });
}
