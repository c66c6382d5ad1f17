#!/usr/bin/env node
// Runs some years' worth of the largest tasks through the built server, eight requests at a time.
// It fails if a task is handed out twice, the mix drifts from the shares, or a screen's query
// fails or is slow.
import assert from "node:assert/strict";
import { balance, invited, kinds, signedIn, withServer } from "./helpers/server.mjs";

const added = 4000;
const taken = 3200;
const periods = 100;
const longestNotes = Array.from({ length: 400 }, (_, i) => `é${100 + i} `).join("");
const slowestReplyMs = 2000;  // These queries take up to about 200 ms.

// It gets three tries, so that a busy moment on the machine doesn't fail the test.
async function expectQuick(who, person, name, body) {
  let ms;
  for (let tries = 0; tries < 3; tries++) {
    const start = performance.now();
    await person(name, body);
    ms = Math.round(performance.now() - start);
    if (ms <= slowestReplyMs) return;
  }
  assert.fail(`the ${who}'s ${name} took ${ms} ms`);
}

// Every query that reads the tasks, the log or the periods.
const reads = [
  ["board/show"],
  ["mix/report"],
  ["periods/list"],
  ["periods/show", { number: 1 }],
  ["activity/latest"],
  ["activity/of_task", { number: 1 }],
  ["register/search", { query: { sort: "title" } }],
];

// What a query has to do depends on who asks, and on the stage that the tasks have reached.
async function expectQuickScreens(team) {
  for (const [role, person] of Object.entries(team)) {
    for (const [name, body] of reads) await expectQuick(role, person, name, body);
  }
}

async function eightAtOnce(count, work) {
  let next = 0;
  await Promise.all(Array.from({ length: 8 }, async () => {
    while (next < count) await work(next++);
  }));
}

// Nothing is written off, so the mix should still keep to the shares.
async function closeCarryingAll(owner) {
  const seen = (await owner("mix/report")).open;
  const chosen = Object.fromEntries(kinds.map((kind) => [kind, Math.max(balance(seen.ledger[kind]), 0)]));
  await owner("periods/close", { seen, name: "é".repeat(60), chosen });
}

// Returns the size that it had.
async function correctSize(owner, number, newSize) {
  const seen = (await owner("activity/of_task", { number })).card.summary;
  const points = newSize(seen.details.points);
  await owner("corrections/correct_size", { seen, points, reason: "é".repeat(200), was_warned: true });
  return seen.details.points;
}

async function run() {
  const owner = await signedIn("owner");
  const developer = await invited(owner, "developer");
  const team = { owner, developer, observer: await invited(owner, "observer") };
  await closeCarryingAll(owner);
  await eightAtOnce(added, (i) => developer("backlog/add", {
    details: {
      title: "t".repeat(120),
      notes: longestNotes,
      kind: kinds[i % 3],
      points: [1, 2, 3, 5, 8, 13, 21][i % 7],
    },
  }));
  await expectQuickScreens(team);

  const numbers = new Set();
  for (let period = 0; period < periods; period++) {
    await eightAtOnce(taken / periods, async () => numbers.add((await developer("turns/take_next")).number));
    await closeCarryingAll(owner);
  }
  assert.equal(numbers.size, taken);
  await expectQuickScreens(team);

  const inHand = [...numbers];
  await eightAtOnce(taken, async (i) => {
    const { card } = await developer("activity/of_task", { number: inHand[i] });
    await developer("turns/finish", { seen: card.summary });
  });

  // Every fourth task is corrected and then corrected back, so the mix should be as it was.
  const uncorrected = (await owner("mix/report")).open;
  await eightAtOnce(taken / 4, async (i) => {
    const was = await correctSize(owner, inHand[4 * i], (points) => points === 21 ? 1 : 21);
    await correctSize(owner, inHand[4 * i], () => was);
  });
  assert.deepEqual((await owner("mix/report")).open, uncorrected);
  await expectQuickScreens(team);

  // Every task has each of these words, so the search can't give up early on any.
  await expectQuick("observer", team.observer, "register/search", { query: { search: longestNotes } });

  const { ledger } = (await owner("mix/report")).all_time;
  const total = Object.values(ledger).reduce((sum, account) => sum + account.spent_points, 0);
  for (const [kind, share] of [["legal", 0.3], ["service", 0.4], ["upkeep", 0.3]]) {
    const owed = total * share - ledger[kind].spent_points;
    assert.ok(-21 <= owed && owed <= 42, `${kind} is owed ${owed}`);
  }

  assert.equal((await owner("board/show")).waiting.length, added - taken);
  assert.equal((await owner("register/search", { query: { search: "developer" } })).total, taken);

  // Handing back the latest periods' tasks refunds them whole, and leaves those periods alone.
  const lastPeriod = await owner("periods/show", { number: periods + 1 });
  await eightAtOnce(taken / 10, async (i) => {
    for (const [move, more] of [["turns/reopen", {}], ["turns/hand_back", { was_warned: true }]]) {
      const { card } = await owner("activity/of_task", { number: inHand[taken - 1 - i] });
      await owner(move, { seen: card.summary, ...more });
    }
  });
  await expectQuickScreens(team);
  const { open, all_time } = await owner("mix/report");
  for (const kind of kinds) assert.equal(balance(open.ledger[kind]), balance(all_time.ledger[kind]));
  assert.deepEqual(await owner("periods/show", { number: periods + 1 }), lastPeriod);
}

await withServer(run);
