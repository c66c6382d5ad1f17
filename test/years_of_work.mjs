#!/usr/bin/env node
// Runs some years' worth of the largest tasks through the built server, eight requests at a time.
// It fails if a task is handed out twice, the mix drifts from the shares, or a screen's query fails.
import assert from "node:assert/strict";
import { spawn } from "node:child_process";
import { once } from "node:events";
import { mkdtempSync, rmSync } from "node:fs";
import { tmpdir } from "node:os";
import { join } from "node:path";
import { setTimeout as sleep } from "node:timers/promises";

const added = 4000;
const taken = 3200;
const owner = { email: "owner@example.com", password: "a-long-password" };
let cookie = "";

async function call(name, body = {}) {
  const reply = await fetch(`${process.env.URL}/_calls/${name}`, {
    method: "POST",
    headers: { "content-type": "application/json", origin: process.env.URL, cookie },
    body: JSON.stringify(body),
    signal: AbortSignal.timeout(30_000),
  });
  const text = await reply.text();
  assert.equal(reply.status, 200, `${name}: ${text}`);
  cookie ||= reply.headers.getSetCookie().map((line) => line.split(";")[0]).join("; ");
  return JSON.parse(text);
}

async function waitForServer() {
  for (let tries = 0; tries < 300; tries++) {
    if (await fetch(`${process.env.URL}/healthz`).then((reply) => reply.ok, () => false)) return;
    await sleep(100);
  }
  assert.fail("the server didn't start");
}

async function eightAtOnce(count, work) {
  let next = 0;
  await Promise.all(Array.from({ length: 8 }, async () => {
    while (next < count) await work(next++);
  }));
}

async function run() {
  await waitForServer();
  await call("account/sign_in", owner);
  await eightAtOnce(added, (i) => call("backlog/add", {
    details: {
      title: "t".repeat(120),
      notes: "n".repeat(2000),
      kind: ["legal", "service", "upkeep"][i % 3],
      points: [1, 2, 3, 5, 8, 13, 21][i % 7],
    },
  }));

  const numbers = new Set();
  await eightAtOnce(taken, async () => {
    const { number } = await call("turns/take_next");
    numbers.add(number);
    const { card } = await call("activity/of_task", { number });
    await call("turns/finish", { seen: card.summary });
  });
  assert.equal(numbers.size, taken);

  const { ledger } = (await call("mix/report")).rota;
  const total = Object.values(ledger).reduce((sum, account) => sum + account.spent_points, 0);
  for (const [kind, share] of [["legal", 0.3], ["service", 0.4], ["upkeep", 0.3]]) {
    const owed = total * share - ledger[kind].spent_points;
    assert.ok(-21 <= owed && owed <= 42, `${kind} is owed ${owed}`);
  }

  assert.equal((await call("board/show")).waiting.length, added - taken);
  assert.equal((await call("register/search", { query: { search: "owner" } })).total, taken);
}

const data = mkdtempSync(join(tmpdir(), "fair-turn-"));
const env = { ...process.env, DATA: data, ADMIN_EMAIL: owner.email, ADMIN_PASSWORD: owner.password };
const server = spawn(process.env.PROGRAM, { env, stdio: "ignore", timeout: 600_000 });
const stopped = once(server, "exit");
try {
  await run();
} finally {
  server.kill();
  await stopped;
  rmSync(data, { recursive: true });
}
