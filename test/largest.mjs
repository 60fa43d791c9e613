#!/usr/bin/env node
// Fills the built server with the largest survey that it allows, and checks what it makes of that.
import assert from "node:assert/strict";
import { spawn } from "node:child_process";
import { setTimeout as sleep } from "node:timers/promises";

const { PROGRAM, URL: site } = process.env;
const [markerCount, readingCount] = [500, 5000];
const chief = { email: "chief@example.com", password: "a-long-enough-password" };
const badDistances = [0, -5, 12.5, 10_001];
let cookie = "";

async function send(name, body = {}) {
  const headers = { "content-type": "application/json", origin: site, cookie };
  return fetch(`${site}/_calls/${name}`, { method: "POST", headers, body: JSON.stringify(body) });
}

async function call(name, body) {
  const reply = await send(name, body);
  const text = await reply.text();
  assert(reply.ok, `${name} got ${reply.status}: ${text}`);
  return text ? JSON.parse(text) : null;
}

async function signIn() {
  for (let tries = 0; tries < 300; tries++) {
    if (await fetch(`${site}/healthz`).then(reply => reply.ok, () => false)) break;
    await sleep(100);
  }

  const reply = await send("account/sign_in", chief);
  assert(reply.ok, await reply.text());
  cookie = reply.headers.getSetCookie().map(line => line.split(";")[0]).join("; ");
}

// One long run joins every marker, each 10 mm above the last. The other readings cut across it, and
// so make long loops. Only the last of them is wrong, by 1 mm more than its 4,910 km are allowed.
function readingAt(index) {
  if (index < markerCount - 1) return { from: index, to: index + 1, difference: 10 };
  const from = (index * 7) % markerCount;
  const to = (from + 1 + (index % (markerCount - 1))) % markerCount;
  return { from, to, difference: 10 * (to - from) + (index === readingCount - 1 ? 71 : 0) };
}

// Every reading is from the known marker, which makes the longest list that can be set aside.
function spokeAt(index) {
  const to = 1 + (index % (markerCount - 1));
  return { from: 0, to, difference: 10 * to };
}

async function fillSurvey(crew_id, readingAt) {
  const start = { name: "Largest", known_marker: "M0", known_height: 100, allowed_error: 5, rate: 1 };
  for (const rate of [0, 2.5, 1001]) {
    assert.equal((await send("surveys/create", { start: { ...start, rate } })).status, 400);
  }

  const id = await call("surveys/create", { start });
  const names = Array.from({ length: markerCount - 1 }, (_, i) => `M${i + 1}`);
  await call("markers/add", { survey_id: id, names });

  const { markers } = await call("surveys/get", { id });
  const reporting = (index, distance = 10_000) => {
    const { from, to, difference } = readingAt(index);
    const ends = { from_id: markers[from].id, to_id: markers[to].id };
    return { survey_id: id, report: { crew_id, ...ends, difference, distance, note: "" } };
  };

  for (const distance of [...badDistances, null]) {
    assert.equal((await send("readings/report", reporting(0, distance))).status, 400);
  }

  // The run goes first and in order. The rest are sent twenty at a time, as several crews would.
  for (let index = 0; index < readingCount; ) {
    const size = index < markerCount - 1 ? 1 : Math.min(20, readingCount - index);
    await Promise.all(Array.from({ length: size }, () => call("readings/report", reporting(index++))));
  }

  assert.match(await (await send("readings/report", reporting(0))).text(), /This survey is full/);
  return id;
}

// The first reading is in no loop that fails, so this changes no result.
async function correct(id) {
  const seen = { number: 1, correction_count: 0 };
  const correcting = distance => ({ survey_id: id, seen, distance, reason: "Taped again" });
  for (const distance of badDistances) {
    assert.equal((await send("distances/correct", correcting(distance))).status, 400);
  }

  await call("distances/correct", correcting(9_999));
}

async function download(id, name) {
  const file = await fetch(`${site}/downloads/${id}/${name}.csv`, { headers: { cookie } });
  return (await file.text()).trim().split("\r\n").slice(1);
}

// The page sends back all that the sums were given, which is the largest request that it makes.
async function lock(id) {
  const survey = await call("surveys/get", { id });
  const readings = survey.readings.map(({ from, to, difference, distance, is_set_aside }) => (
    { from, to, difference, distance, is_set_aside }
  ));
  const setup = { known_marker: 0, known_height: 100_000, allowed_error: 5, rate: 1 };
  await call("surveys/lock", { id, seen: { marker_count: markerCount, ...setup, readings } });
}

async function setAsideAll(id) {
  const { markers, readings } = await call("surveys/get", { id });
  const listed = readings.map(({ number }) => ({ number, decision_count: 0 }));
  const reason = "𠮷".repeat(200);
  const sending = (readings, reason) => (
    { survey_id: id, seen: { marker_id: markers[0].id, readings }, reason }
  );

  assert.equal((await send("disturbed/set_aside", sending(listed, " "))).status, 400);
  const stale = await send("disturbed/set_aside", sending(listed.slice(0, -1), reason));
  assert.match(await stale.text(), /have just changed/);
  await call("disturbed/set_aside", sending(listed, reason));

  const saved = (await call("surveys/get", { id })).readings;
  assert.deepEqual(
    saved.map(it => [it.is_set_aside, ...it.decisions.map(made => made.reason)]),
    Array(readingCount).fill([true, reason]),
  );
}

const settings = { ADMIN_EMAIL: chief.email, ADMIN_PASSWORD: chief.password };
const server = spawn(PROGRAM, { env: { ...process.env, ...settings }, stdio: "ignore" });
try {
  await signIn();
  const crew_id = await call("crews/add", { name: "Day shift" });
  const id = await fillSurvey(crew_id, readingAt);
  await correct(id);
  await lock(id);
  const [{ totals }] = await call("surveys/list");
  assert.deepEqual(
    [totals.heights, totals.readings, totals.loops, totals.failed_loops, totals.suspects],
    [500, 5000, 4501, 1, 1],
  );

  const loops = await download(id, "loops");
  assert.equal(loops.length, 4501);
  assert.match(loops.filter(row => !row.endsWith("Closes")).join(), /^\d+,491,4910000,0,71,70,Fails$/);
  assert.match((await download(id, "readings"))[0], /,9999$/);

  const rows = await download(id, "heights");
  assert.equal(rows.at(-1), "M499,104.990,In doubt");

  // The failed loop goes along the run from M3 to M493, so each height beyond M3 rests on it.
  assert.deepEqual(
    rows.map(row => row.split(",")[2]),
    ["Known", ...Array(3).fill("Checked"), ...Array(496).fill("In doubt")],
  );

  await setAsideAll(await fillSurvey(crew_id, spokeAt));
} finally {
  server.kill();
}
