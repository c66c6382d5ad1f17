#!/usr/bin/env node
// Starts the built server on data that earlier builds saved, under shares of 30, 40 and 30.
import assert from "node:assert/strict";
import { readdirSync, readFileSync, writeFileSync } from "node:fs";
import { basename, join } from "node:path";
import { gunzipSync } from "node:zlib";
import { balance, browser, kinds, password, signedIn, withServer } from "./helpers/server.mjs";

function unpack(sample, data) {
  const folder = join(import.meta.dirname, sample);
  for (const name of readdirSync(folder)) {
    const bytes = gunzipSync(readFileSync(join(folder, name)));
    writeFileSync(join(data, basename(name, ".gz")), bytes, { mode: 0o600 });
  }
}

const column = (figures, amount) => kinds.map((kind) => amount(figures.ledger[kind]));

// A developer has taken #1 (service, 8 points) and then #2 (upkeep, 5 points).
async function closeAndRefund() {
  const [owner, developer] = [await signedIn("owner"), await signedIn("developer")];
  assert.deepEqual(await owner("periods/list"), []);
  const { open: first, began_at } = await owner("mix/report");
  assert.equal(began_at, (await owner("activity/latest")).lines.at(-1).at);
  assert.deepEqual(column(first, (account) => account.brought_forward), [0, 0, 0]);
  assert.deepEqual(column(first, (account) => account.spent_points), [0, 8, 5]);
  assert.deepEqual(column(first, balance), [390, -280, -110]);

  await owner("periods/close", { seen: first, name: "Q1", chosen: { legal: 100 } });
  const { card } = await developer("activity/of_task", { number: 2 });
  await owner("turns/hand_back", { seen: card.summary, was_warned: true });
  const { open: second, balances } = await owner("mix/report");
  assert.deepEqual(column(second, (account) => account.refunds), [-150, -200, 350]);
  assert.deepEqual(column(second, balance), [-50, -271, 321]);
  assert.deepEqual(balances.at(-1), second.ledger);
  assert.deepEqual((await owner("periods/show", { number: 1 })).figures, first);
}

// A developer has taken #1 (service, 3 points) and #2 (upkeep, 5), in the week of January 4, 2027.
async function correctAndRestart(restart) {
  const owner = await signedIn("owner");
  const { card, lines } = await owner("activity/of_task", { number: 1 });
  await owner("corrections/correct_size", { seen: card.summary, points: 13, reason: "Rebuilt" });

  async function expectCorrected() {
    const { weeks, open, all_time, balances } = await owner("mix/report");
    for (const { monday, points } of weeks) {
      assert.deepEqual(points, monday === "2027-01-04" ? [0, 13, 5] : [0, 0, 0]);
    }
    assert.deepEqual(column(all_time, (account) => account.spent_points), [0, 13, 5]);
    assert.deepEqual(column(all_time, balance), [540, -580, 40]);
    assert.deepEqual(open.ledger, all_time.ledger);
    assert.deepEqual(balances.at(-1), open.ledger);
    assert.deepEqual((await owner("activity/of_task", { number: 1 })).lines.slice(0, -1), lines);
  }

  await expectCorrected();
  await restart();
  await expectCorrected();
}

// Bea has joined as an owner, and has invited X. A developer holds #1 (service, 21 points), and the
// first owner has closed Q1, carrying nothing.
async function removeAnOwner() {
  const [owner, developer] = [await signedIn("owner"), await signedIn("developer")];
  const deeds = async () => (await developer("activity/latest")).lines.map((line) => `${line.actor} ${line.verb}`);
  const saved = ["Product owner closed the period “Q1”", "developer took", "developer added"];
  assert.deepEqual(await deeds(), saved);
  assert.deepEqual(await owner("periods/list"), [
    { number: 1, name: "Q1", began_at: "2027-01-08T17:42:30.635Z", closed_at: "2027-01-08T17:42:30.651Z" },
  ]);

  const team = await owner("people/list");
  assert.deepEqual(
    team.map((person) => [person.name, person.invited_by]),
    [["Product owner", ""], ["developer", ""], ["bea", ""], ["x", "bea"]],
  );

  const { card } = await developer("activity/of_task", { number: 1 });
  assert.deepEqual(card.moves, ["finish"]);
  await assert.rejects(developer("turns/hand_back", { seen: card.summary }), /period has closed/);

  // A link only lasts a week, so it's the list that shows that this ends the invitation.
  await owner("people/set_disabled", { id: team[2].id, is_disabled: true });
  assert.deepEqual(await deeds(), ["Product owner disabled “bea”", ...saved]);
  assert.deepEqual((await owner("people/list")).map((person) => person.name), ["Product owner", "developer", "bea"]);
  const code = "d39ed8c2ca869d7cd937394b40b5be7n";
  await assert.rejects(browser()("reset/set_password", { code, password }), /bad-link/);
}

// A developer took #1 (service, 8 points) in Q1. The owner corrected it to 13 in Q2, and handed it
// back in the open period. The build that saved this called an account's adjustments `refunds`.
async function readAdjustments() {
  const owner = await signedIn("owner");
  const [{ figures: second }, { open }] = [await owner("periods/show", { number: 2 }), await owner("mix/report")];
  assert.deepEqual(column(second, (account) => account.refunds), [150, -300, 150]);
  assert.deepEqual(column(open, (account) => account.refunds), [-390, 780, -390]);
  assert.deepEqual(column(open, balance), [-290, 680, -390]);

  const { lines } = await owner("activity/latest");
  assert.deepEqual(lines.map((line) => `${line.actor} ${line.verb}: ${line.detail}`).reverse(), [
    "Product owner invited “developer” as a developer: ",
    "developer added: Service, 8 points.",
    "developer took: Service was on its share, and was charged 8 points.",
    "Product owner closed the period “Q1”: Legal was owed 2.4 points: 0 carried, and 2.4 written off. "
      + "Service was 4.8 points ahead: 0 carried, and 4.8 written off. "
      + "Upkeep was owed 2.4 points: 0 carried, and 2.4 written off.",
    "Product owner corrected the size of: It went from 8 to 13, so Service was charged 5 points more. “Rebuilt”",
    "Product owner closed the period “Q2”: Legal was owed 1.5 points: 1 carried, and 0.5 written off. "
      + "Service was 3 points ahead: 1 carried, and 2 written off. "
      + "Upkeep was owed 1.5 points: 0 carried, and 1.5 written off.",
    "Product owner handed: Service was refunded 13 points.",
  ]);
  assert.deepEqual((await owner("people/list")).map((person) => person.invited_by), ["", "Product owner"]);
}

await withServer(closeAndRefund, (data) => unpack("saved_before_periods", data));
await withServer(correctAndRestart, (data) => unpack("saved_before_corrections", data));
await withServer(removeAnOwner, (data) => unpack("saved_before_team_log", data));
await withServer(readAdjustments, (data) => unpack("saved_with_adjustments", data));
