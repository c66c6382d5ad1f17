#!/usr/bin/env node
// Runs some years' worth of the largest tasks through the built server, eight requests at a time.
// It fails if a task is handed out twice, the mix drifts from the shares, or a screen's query
// fails or is slow.
import assert from "node:assert/strict";
import { spawn } from "node:child_process";
import { once } from "node:events";
import { mkdtempSync, rmSync } from "node:fs";
import { tmpdir } from "node:os";
import { join } from "node:path";
import { setTimeout as sleep } from "node:timers/promises";

const added = 4000;
const taken = 3200;
const longestNotes = Array.from({ length: 400 }, (_, i) => `é${100 + i} `).join("");
const password = "a-long-password";
const slowestReplyMs = 2000;  // These queries take up to about 200 ms.
let printed = "";

// Returns a function that calls the server, and keeps its own cookie.
function browser() {
  let cookie = "";
  return async (name, body = {}) => {
    const reply = await fetch(`${process.env.URL}/_calls/${name}`, {
      method: "POST",
      headers: { "content-type": "application/json", origin: process.env.URL, cookie },
      body: JSON.stringify(body),
      signal: AbortSignal.timeout(30_000),
    });
    const text = await reply.text();
    assert.equal(reply.status, 200, `${name}: ${text}`);
    cookie ||= reply.headers.getSetCookie().map((line) => line.split(";")[0]).join("; ");
    return JSON.parse(text);
  };
}

async function signedIn(role) {
  const person = browser();
  await person("account/sign_in", { email: `${role}@example.com`, password });
  return person;
}

async function invited(owner, role) {
  printed = "";
  await owner("people/invite", { name: role, email: `${role}@example.com`, role });
  const link = /reset#([\w.~-]+)[^\w.~-]/;
  for (let tries = 0; tries < 300 && !link.test(printed); tries++) await sleep(100);
  assert.match(printed, link);
  await browser()("reset/set_password", { code: printed.match(link)[1], password });
  return signedIn(role);
}

// It gets three tries, so that a busy moment on the machine doesn't fail the test.
async function expectQuick(who, person, name, body) {
  let ms;
  for (let tries = 0; tries < 3; tries++) {
    const start = performance.now();
    await person(name, body);
    ms = Math.round(performance.now() - start);
    if (ms <= slowestReplyMs) return;
  }
  assert.fail(`the ${who}'s ${name} took ${ms} ms`);
}

// Every query that reads the tasks or the log.
const reads = [
  ["board/show"],
  ["mix/report"],
  ["activity/latest"],
  ["activity/of_task", { number: 1 }],
  ["register/search", { query: { sort: "title" } }],
];

// What a query has to do depends on who asks, and on the stage that the tasks have reached.
async function expectQuickScreens(team) {
  for (const [role, person] of Object.entries(team)) {
    for (const [name, body] of reads) await expectQuick(role, person, name, body);
  }
}

async function waitForServer() {
  for (let tries = 0; tries < 300; tries++) {
    if (await fetch(`${process.env.URL}/healthz`).then((reply) => reply.ok, () => false)) return;
    await sleep(100);
  }
  assert.fail("the server didn't start");
}

async function eightAtOnce(count, work) {
  let next = 0;
  await Promise.all(Array.from({ length: 8 }, async () => {
    while (next < count) await work(next++);
  }));
}

async function run() {
  await waitForServer();
  const owner = await signedIn("owner");
  const developer = await invited(owner, "developer");
  const team = { owner, developer, observer: await invited(owner, "observer") };
  await eightAtOnce(added, (i) => developer("backlog/add", {
    details: {
      title: "t".repeat(120),
      notes: longestNotes,
      kind: ["legal", "service", "upkeep"][i % 3],
      points: [1, 2, 3, 5, 8, 13, 21][i % 7],
    },
  }));
  await expectQuickScreens(team);

  const numbers = new Set();
  await eightAtOnce(taken, async () => numbers.add((await developer("turns/take_next")).number));
  assert.equal(numbers.size, taken);
  await expectQuickScreens(team);

  const inHand = [...numbers];
  await eightAtOnce(taken, async (i) => {
    const { card } = await developer("activity/of_task", { number: inHand[i] });
    await developer("turns/finish", { seen: card.summary });
  });
  await expectQuickScreens(team);

  // Every task has each of these words, so the search can't give up early on any.
  await expectQuick("observer", team.observer, "register/search", { query: { search: longestNotes } });

  const { ledger } = (await owner("mix/report")).rota;
  const total = Object.values(ledger).reduce((sum, account) => sum + account.spent_points, 0);
  for (const [kind, share] of [["legal", 0.3], ["service", 0.4], ["upkeep", 0.3]]) {
    const owed = total * share - ledger[kind].spent_points;
    assert.ok(-21 <= owed && owed <= 42, `${kind} is owed ${owed}`);
  }

  assert.equal((await owner("board/show")).waiting.length, added - taken);
  assert.equal((await owner("register/search", { query: { search: "developer" } })).total, taken);
}

const data = mkdtempSync(join(tmpdir(), "fair-turn-"));
const settings = { DATA: data, SMTP: "log", ADMIN_EMAIL: "owner@example.com", ADMIN_PASSWORD: password };
const server = spawn(process.env.PROGRAM, { env: { ...process.env, ...settings }, timeout: 600_000 });
for (const stream of [server.stdout, server.stderr]) stream.on("data", (text) => printed += text);
const stopped = once(server, "exit");
try {
  await run();
} finally {
  server.kill();
  await stopped;
  rmSync(data, { recursive: true });
}
