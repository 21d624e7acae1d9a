#!/usr/bin/env node
// Runs the built server with a big farm: 2,000 cows in 10 pens, 18 moves each, and 4 whole-herd
// visits. It fails if a screen's query is refused or the report is wrong, and prints their times.
import assert from "node:assert/strict";
import { byTag, call, daysAgo, post, range, timed } from "./server.mjs";

const farm_id = await call("farms/add", { details: { name: "Big" } });
const pens = [];
for (const n of range(10)) pens.push(await call("pens/add", { farm_id, details: { name: `Pen ${n}` } }));

// The whole herd arrives in one move. Then, every 60 days, each group of 200 goes on to the next pen.
const cows = range(2_000);
await timed("moves/record", { farm_id, movers: cows.map(byTag), pen_id: pens[0], date: daysAgo(1_100) });
for (const turn of range(17)) {
  for (const group of range(10)) {
    const movers = cows.filter((cow) => cow % 10 === group).map(byTag);
    await call("moves/record", { farm_id, movers, pen_id: pens[(group + turn) % 10], date: daysAgo(30 + turn * 60) });
  }
}

// Only group 3 gets ulcers, and only at the last visit. 70 days earlier, it was in pen 4.
let visit_id;
for (const days of [360, 240, 120, 0]) {
  visit_id = await call("visits/start", { farm_id, date: daysAgo(days) });
  await Promise.all(range(20).map(async (chute) => {
    for (const cow of cows.filter((cow) => cow % 20 === chute)) {
      const findings = days === 0 && cow % 10 === 3 ? [{ kind_id: "sole-ulcer", foot: "left_hind" }] : [];
      await call("examinations/record", { farm_id, visit_id, details: { tag: `${cow}`, findings } });
    }
  }));
}

const report = await timed("report/show", { farm_id, period: "all", kind_id: null });
assert.deepEqual(report.pens.filter((pen) => pen.tally.with_new > 0).map((pen) => [pen.name, pen.tally.with_new]), [["Pen 4", 200]]);
assert.equal(report.whole_herd.examined, 2_000);

await timed("pen_report/show", { farm_id, pen_id: pens[4], period: "all", kind_id: null });
await timed("spreadsheet/findings", { farm_id, period: "all" });
await timed("visit_sheet/rows", { farm_id, visit_id });
await timed("visits/one", { farm_id, visit_id });
await timed("visits/list", { farm_id });
await timed("cows/list", { farm_id });
await timed("move_log/page", { farm_id, query: {} });

// These are the arguments of a farmer's calls that no type limits, each as large as a request allows.
// Each has to be answered or refused, and not stopped for using up its 10 seconds.
const words = range(280_000).map(String);
const [text, pen_id, date] = [words.join(" "), pens[0], daysAgo(1)];
for (const [path, args] of [
  ["move_log/page", { query: { search: text } }],
  ["chute/look_up", { visit_id, tag: "0".repeat(text.length) }],
  ["report/show", { period: "all", kind_id: text }],
  ["pen_report/show", { pen_id, period: "all", kind_id: text }],
  ["cow_record/show", { cow_id: text }],
  ["moves/record", { movers: [{ wearer_of: "1".padEnd(text.length) }], pen_id, date }],
  ["moves/undo", { cow_ids: words.slice(0, 200_000), pen_id, date }],
]) {
  const reply = await post(path, { farm_id, ...args });
  const answer = (await reply.text()).slice(0, 200);
  assert([200, 400, 404].includes(reply.status), `${path}: ${reply.status} ${answer}`);
}

// No type limits the trimmer's list of feet either, and each foot is saved once.
await timed("examinations/record", { farm_id, visit_id, details: { tag: "2000", not_lifted: Array(130_000).fill("right_hind") } });
assert.deepEqual((await call("visit_sheet/rows", { farm_id, visit_id }))[0].details.not_lifted, ["right_hind"]);

await timed("farms/delete", { farm_id });
process.exit(0);
