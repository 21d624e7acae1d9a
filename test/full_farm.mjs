#!/usr/bin/env node
// Takes a farm on the built server to all three limits, with 40,000 examinations and 20 changes in
// every pen. It fails if the farm can grow past one, if that stops the trimmer, or if a screen's query
// or deleting it is refused.
import assert from "node:assert/strict";
import { byTag, call, daysAgo, post, range, timed } from "./server.mjs";

async function refused(path, args, message) {
  const reply = await post(path, args);
  assert.equal(reply.status, 400, `${path} wasn't refused`);
  assert.equal((await reply.json()).message, message);
}

const farm_id = await call("farms/add", { details: { name: "Full" } });
const pens = [];
for (const n of range(500)) pens.push(await call("pens/add", { farm_id, details: { name: `Pen ${n}` } }));
await refused("pens/add", { farm_id, details: { name: "One more" } }, "A farm can hold up to 500 pens.");

const move = (cows, pen, days) => ({ farm_id, movers: cows.map(byTag), pen_id: pens[pen % 500], date: daysAgo(days) });
const group = (number) => range(40).map((i) => number * 40 + i);
const herdSize = async () => (await call("farms/list", {}))[0].cows;

// Each group of 40 starts in a pen of its own, but the last cow is still to come. One has left.
for (const n of range(500)) await call("moves/record", move(group(n).filter((cow) => cow < 19_999), n, 400));
const [sold] = await call("cows/list", { farm_id });
await call("cows/leave", { farm_id, cow_id: sold.id, date: daysAgo(0) });

const tooManyCows = "A farm can hold up to 20,000 cows, counting those who have left.";
await refused("moves/record", move([19_999, 20_000], 499, 400), tooManyCows);
assert.equal(await herdSize(), 19_998);
await call("moves/record", move([19_999], 499, 400));
await refused("moves/record", move([20_000], 499, 400), tooManyCows);

// The trimmer still adds a cow, by an examination or by correcting one.
const first = await call("visits/start", { farm_id, date: daysAgo(300) });
const typed = { tag: "20000", findings: [], note: "" };
await call("examinations/record", { farm_id, visit_id: first, details: typed });
const [{ id: cow_id }] = await call("visit_sheet/rows", { farm_id, visit_id: first });
await call("examinations/correct", { farm_id, visit_id: first, cow_id, change: { was: typed, now: { ...typed, tag: "20001" } } });
assert.equal(await herdSize(), 20_000);

// The cows who are there can still be moved. Every 20 days each group goes on to the next pen.
for (const turn of range(9)) {
  await Promise.all(range(10).map(async (lane) => {
    for (const n of range(500).filter((n) => n % 10 === lane)) await call("moves/record", move(group(n), n + turn + 1, 180 - turn * 20));
  }));
}

const tooManyMoves = "A farm can hold up to 200,000 moves.";
await refused("moves/record", move([1], 0, 1), tooManyMoves);
await call("moves/record", move(group(0), 0, 400));

// Undoing a move makes room for just one.
const { rows: [latest] } = await timed("move_log/page", { farm_id, query: {} });
const again = { farm_id, pen_id: latest.pen_id, date: latest.date };
await call("moves/undo", { ...again, cow_ids: [latest.cows[0].id] });
await refused("moves/record", move([1, 2], 0, 1), tooManyMoves);
await call("moves/record", { ...again, movers: latest.cows.map((cow) => ({ cow: cow.id })) });

// At the second visit every third cow has foot rot, and group 3 has ulcers. 70 days earlier, it was in pen 9.
// Every other cow has only her hinds lifted.
const second = await call("visits/start", { farm_id, date: daysAgo(0) });
for (const visit_id of [first, second]) {
  await Promise.all(range(40).map(async (chute) => {
    for (const n of range(500)) {
      const cow = n * 40 + chute;
      const kinds = visit_id === first ? [] : [cow % 3 === 0 && "foot-rot", n === 3 && "sole-ulcer"].filter(Boolean);
      const findings = kinds.map((kind_id) => ({ kind_id, foot: "left_hind" }));
      const not_lifted = cow % 2 === 0 ? ["left_front", "right_front"] : [];
      await call("examinations/record", { farm_id, visit_id, details: { tag: `${cow}`, findings, not_lifted } });
    }
  }));
}

// Every pen has a change every 15 days, each as long as it can be.
const change = (pen_id, days) => ({ farm_id, pen_id, details: { date: daysAgo(days), text: "é".repeat(200) } });
await Promise.all(range(20).map(async (turn) => {
  for (const pen_id of pens) await call("pen_changes/record", change(pen_id, 5 + turn * 15));
}));

await refused("pen_changes/record", change(pens[0], 0), "A pen can have up to 20 changes.");

const report = await timed("report/show", { farm_id, period: "all", kind_id: null });
assert.equal(report.whole_herd.examined, 20_001);
assert.deepEqual(report.comparisons.filter((it) => it.stands_out).map((it) => [it.pen, it.kind.id, it.tally.with_new]), [["Pen 9", "sole-ulcer", 40]]);
assert.equal(report.pens[0].name, "Pen 9");

// The ulcers are after the change of 80 days ago, and before that of 65 days ago.
const { changes } = await timed("pen_report/show", { farm_id, pen_id: pens[9], period: "all", kind_id: null });
const ulcers = changes.flatMap((it) => it.effects.filter((row) => row.kind.id === "sole-ulcer"));
assert.equal(changes.length, 20);
assert.deepEqual(ulcers.map((row) => [row.before.here.hits, row.after.here.hits]), [[40, 0], [0, 40]]);

// Seven of the cows whose fronts weren't lifted have a row for each of two problems.
const sheet = await timed("spreadsheet/findings", { farm_id, period: "all" });
assert.equal(sheet.split("\r\n").filter((row) => row.endsWith(",Left front; Right front")).length, 20_007);

await timed("visit_sheet/rows", { farm_id, visit_id: second });
await timed("visits/one", { farm_id, visit_id: second });
await timed("visits/list", { farm_id });
await timed("cows/list", { farm_id });
await timed("cow_record/show", { farm_id, cow_id: sold.id });
await timed("pens/list", { farm_id });
await timed("farms/delete", { farm_id });
assert.deepEqual(await call("farms/list", {}), []);
process.exit(0);
