// Starts the built server, and signs in as its admin, for the scripts beside this file.
import assert from "node:assert/strict";
import { spawn } from "node:child_process";
import { randomUUID } from "node:crypto";

const { PROGRAM, URL: base } = process.env;
const admin = { email: "admin@example.com", password: "a-long-password" };
const env = { ...process.env, ADMIN_EMAIL: admin.email, ADMIN_PASSWORD: admin.password };
const server = spawn(PROGRAM, { env, stdio: "ignore", timeout: 240_000 });
process.on("exit", () => server.kill());

let cookie = "";
export function post(path, args) {
  const headers = { "content-type": "application/json", "idempotency-key": randomUUID(), cookie };
  return fetch(`${base}/_calls/${path}`, { method: "POST", headers, body: JSON.stringify(args) });
}

export async function call(path, args) {
  const reply = await post(path, args);
  const text = await reply.text();
  assert(reply.ok, `${path}: ${reply.status} ${text}`);
  cookie ||= reply.headers.getSetCookie().map((line) => line.split(";")[0]).join("; ");
  return text && JSON.parse(text);
}

export async function timed(path, args) {
  const start = performance.now();
  const result = await call(path, args);
  console.log(`${path}: ${Math.round(performance.now() - start)} ms`);
  return result;
}

export const range = (count) => [...Array(count).keys()];
export const byTag = (cow) => ({ wearer_of: `${cow}` });
export const daysAgo = (days) => new Date(Date.now() - days * 86_400_000).toISOString().slice(0, 10);

for (let tries = 0; !(await fetch(`${base}/healthz`).catch(() => null))?.ok; tries++) {
  assert(tries < 300, "the server didn't start");
  await new Promise((resolve) => setTimeout(resolve, 100));
}

await call("account/sign_in", admin);
