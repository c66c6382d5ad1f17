#!/usr/bin/env node
// Starts the built server on data that the last build without periods saved. In it, a developer has
// taken #1 (service, 8 points) and then #2 (upkeep, 5 points), under shares of 30, 40 and 30.
import assert from "node:assert/strict";
import { readdirSync, readFileSync, writeFileSync } from "node:fs";
import { basename, join } from "node:path";
import { gunzipSync } from "node:zlib";
import { balance, kinds, signedIn, withServer } from "./helpers/server.mjs";

function unpack(data) {
  const folder = join(import.meta.dirname, "saved_before_periods");
  for (const name of readdirSync(folder)) {
    const bytes = gunzipSync(readFileSync(join(folder, name)));
    writeFileSync(join(data, basename(name, ".gz")), bytes, { mode: 0o600 });
  }
}

const column = (figures, amount) => kinds.map((kind) => amount(figures.ledger[kind]));

async function run() {
  const [owner, developer] = [await signedIn("owner"), await signedIn("developer")];
  assert.deepEqual(await owner("periods/list"), []);
  const { open: first, began_at } = await owner("mix/report");
  assert.equal(began_at, (await owner("activity/latest")).lines.at(-1).at);
  assert.deepEqual(column(first, (account) => account.brought_forward), [0, 0, 0]);
  assert.deepEqual(column(first, (account) => account.spent_points), [0, 8, 5]);
  assert.deepEqual(column(first, balance), [390, -280, -110]);

  await owner("periods/close", { seen: first, name: "Q1", chosen: { legal: 100 } });
  const { card } = await developer("activity/of_task", { number: 2 });
  await developer("turns/hand_back", { seen: card.summary });
  const { open: second, balances } = await owner("mix/report");
  assert.deepEqual(column(second, (account) => account.refunds), [-150, -200, 350]);
  assert.deepEqual(column(second, balance), [-50, -271, 321]);
  assert.deepEqual(balances.at(-1), second.ledger);
  assert.deepEqual((await owner("periods/show", { number: 1 })).figures, first);
}

await withServer(run, unpack);
