// Runs the built server for a script, and calls it as people would.
import assert from "node:assert/strict";
import { spawn } from "node:child_process";
import { once } from "node:events";
import { mkdtempSync, rmSync } from "node:fs";
import { tmpdir } from "node:os";
import { join } from "node:path";
import { setTimeout as sleep } from "node:timers/promises";

export const password = "a-long-password";
let printed = "";

// Returns a function that calls the server, and keeps its own cookie.
export function browser() {
  let cookie = "";
  return async (name, body = {}) => {
    const reply = await fetch(`${process.env.URL}/_calls/${name}`, {
      method: "POST",
      headers: { "content-type": "application/json", origin: process.env.URL, cookie },
      body: JSON.stringify(body),
      signal: AbortSignal.timeout(30_000),
    });
    const text = await reply.text();
    assert.equal(reply.status, 200, `${name}: ${text}`);
    cookie ||= reply.headers.getSetCookie().map((line) => line.split(";")[0]).join("; ");
    return JSON.parse(text);
  };
}

export async function signedIn(role) {
  const person = browser();
  await person("account/sign_in", { email: `${role}@example.com`, password });
  return person;
}

export async function invited(owner, role) {
  printed = "";
  await owner("people/invite", { name: role, email: `${role}@example.com`, role });
  const link = /reset#([\w.~-]+)[^\w.~-]/;
  for (let tries = 0; tries < 300 && !link.test(printed); tries++) await sleep(100);
  assert.match(printed, link);
  await browser()("reset/set_password", { code: printed.match(link)[1], password });
  return signedIn(role);
}

async function waitForServer() {
  for (let tries = 0; tries < 300; tries++) {
    if (await fetch(`${process.env.URL}/healthz`).then((reply) => reply.ok, () => false)) return;
    await sleep(100);
  }
  assert.fail("the server didn't start");
}

// Returns a function that stops it.
function startServer(data) {
  const settings = { DATA: data, SMTP: "log", ADMIN_EMAIL: "owner@example.com", ADMIN_PASSWORD: password };
  const server = spawn(process.env.PROGRAM, { env: { ...process.env, ...settings }, timeout: 600_000 });
  for (const stream of [server.stdout, server.stderr]) stream.on("data", (text) => printed += text);
  const stopped = once(server, "exit");
  return async () => {
    server.kill();
    await stopped;
  };
}

// `prepare` may put files in the data folder before the server starts. `run` is given a function
// that restarts it.
export async function withServer(run, prepare = () => {}) {
  const data = mkdtempSync(join(tmpdir(), "fair-turn-"));
  prepare(data);
  let stop = startServer(data);
  try {
    await waitForServer();
    await run(async () => {
      await stop();
      stop = startServer(data);
      await waitForServer();
    });
  } finally {
    await stop();
    rmSync(data, { recursive: true });
  }
}

export const kinds = ["legal", "service", "upkeep"];

// In hundredths of a point. A reply calls an account's adjustments `refunds`.
export function balance(account) {
  return account.brought_forward + account.earned - 100 * account.spent_points + account.refunds;
}
