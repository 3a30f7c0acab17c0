#!/usr/bin/env node
// Gives the built server a busy club's decade of sessions, and compares its forecasts with those of
// a plain version that shares none of its code.
import assert from "node:assert/strict";
import { spawn } from "node:child_process";
import { mkdtempSync, rmSync } from "node:fs";
import { tmpdir } from "node:os";
import { join } from "node:path";
import { setTimeout as sleep } from "node:timers/promises";

const sessionCount = 20_000;
const winds = ["north", "south_east", "west", "calm"];
const tides = ["low", "mid", "high"];
const login = { email: "admin@example.com", password: "a-long-password" };

const folder = mkdtempSync(join(tmpdir(), "big-club-"));
const server = spawn(process.env.PROGRAM, {
  env: { ...process.env, DATA: join(folder, "data"), ADMIN_EMAIL: login.email, ADMIN_PASSWORD: login.password },
  stdio: "ignore",
});
const stopped = new Promise(resolve => server.on("exit", resolve));

let cookie = "";

async function call(name, body) {
  const reply = await fetch(`${process.env.URL}/_calls/${name}`, {
    method: "POST",
    headers: { "content-type": "application/json", cookie },
    body: JSON.stringify(body),
  });
  const text = await reply.text();
  assert.equal(reply.status, 200, `${name}: ${text}`);
  cookie ||= reply.headers.getSetCookie().map(line => line.split(";")[0]).join("; ");
  return JSON.parse(text);
}

async function waitForServer() {
  for (let tries = 0; tries < 300; tries++) {
    if (await fetch(`${process.env.URL}/healthz`).then(reply => reply.ok, () => false)) return;
    await sleep(100);
  }
  assert.fail("the server didn't start");
}

let seed = 1;
const below = limit => (seed = (seed * 48271) % 2147483647) % limit;

// Each session starts four hours after the one before, so a higher number is newer.
function makeSession(number, spotIds) {
  const [date, time] = new Date(Date.UTC(2015, 0, 1, number * 4)).toISOString().split("T");
  return {
    spot_id: spotIds[below(spotIds.length)],
    date,
    time: time.slice(0, 8),
    conditions: { swell: below(60) / 10, wind: winds[below(winds.length)], tide: tides[below(tides.length)] },
    rating: 1 + below(5),
    note: `${number}`.padEnd(120, "."),
  };
}

function mostSimilar(sessions, spotId, today) {
  const gap = session => Math.round(Math.abs(session.conditions.swell - today.swell) * 10);
  return sessions
    .filter(it => it.spot_id === spotId && it.conditions.wind === today.wind && it.conditions.tide === today.tide)
    .reverse()
    .sort((one, other) => gap(one) - gap(other))
    .slice(0, 3);
}

async function checkForecast(sessions, spotIds, today) {
  const { ranked } = await call("forecasts/outlook", { given: today });
  assert.equal(ranked.length, spotIds.length);
  let starsAbove = Infinity;
  for (const { place, score, sessions: shown } of ranked) {
    const expected = mostSimilar(sessions, place.id, today);
    assert.deepEqual(shown.map(it => it.note), expected.map(it => it.note));
    assert.deepEqual(score, { stars: expected.reduce((sum, it) => sum + it.rating, 0), count: 3 });
    assert.ok(score.stars <= starsAbove);
    starsAbove = score.stars;
  }
}

async function printTime(name, body) {
  const start = performance.now();
  await call(name, body);
  console.log(`${name}: ${Math.round(performance.now() - start)} ms`);
}

try {
  await waitForServer();
  await call("account/sign_in", login);
  const spotIds = [];
  for (let i = 0; i < 12; i++) spotIds.push(await call("spots/add", { details: { name: `Break ${i}` } }));

  const sessions = Array.from({ length: sessionCount }, (_, number) => makeSession(number, spotIds));
  for (let from = 0; from < sessions.length; from += 50) {
    await Promise.all(sessions.slice(from, from + 50).map(details => call("sessions/log", { details })));
  }

  for (const wind of winds) {
    for (const tide of tides) await checkForecast(sessions, spotIds, { swell: below(80) / 10, wind, tide });
  }

  assert.equal((await call("logbook/mine", { query: {} })).total, sessionCount);
  await printTime("forecasts/outlook", { given: { swell: 1.5, wind: "west", tide: "mid" } });
  await printTime("reports/summaries", {});
  await printTime("logbook/latest", {});
  await printTime("logbook/at_spot", { spot_id: spotIds[0], query: { search: "123" } });
} finally {
  server.kill();
  await stopped;
  rmSync(folder, { recursive: true });
}
