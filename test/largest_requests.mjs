#!/usr/bin/env node
// Sends very long requests to the built server, and fails if one keeps it busy.
import assert from "node:assert/strict";
import { spawn } from "node:child_process";
import { setTimeout as sleep } from "node:timers/promises";

// Each of these should take a small part of a second, so this allows for a slow machine.
const patience = 10_000;

const [email, password] = ["admin@example.com", "a-long-password"];
const server = spawn(process.env.PROGRAM, {
  env: { ...process.env, ADMIN_EMAIL: email, ADMIN_PASSWORD: password },
  stdio: "ignore",
});
process.on("exit", () => server.kill("SIGKILL"));
server.unref();

let cookie = "";

function post(name, args) {
  return fetch(`${process.env.URL}/_calls/${name}`, {
    method: "POST",
    headers: { cookie, "content-type": "application/json", "idempotency-key": crypto.randomUUID() },
    body: JSON.stringify(args),
    signal: AbortSignal.timeout(patience),
  });
}

async function call(name, args) {
  const reply = await post(name, args);
  assert.equal(reply.status, 200, `${name} was refused`);
  return reply.json();
}

async function expectPrompt(what, name, args) {
  const status = await post(name, args).then((reply) => reply.status, (error) => error.name);
  if ([200, 400, 404].includes(status)) return;
  console.error(`${name}, with ${what}: ${status}`);
  process.exitCode = 1;
}

for (let tries = 0; !(await fetch(`${process.env.URL}/healthz`).catch(() => null))?.ok; tries++) {
  assert(tries < 300, "the server didn't start");
  await sleep(100);
}

const signedIn = await post("account/sign_in", { email, password });
cookie = signedIn.headers.getSetCookie().map((line) => line.split(";")[0]).join("; ");

const area_id = await call("areas/add", { name: "Okhla" });
const addresses = Array.from({ length: 500 }, (_, i) => `B-${i}, Gali 3, 2nd floor`).join("\n");
await call("households/add_many", { area_id, addresses });

const query = { search: "i.f.".repeat(5000), filter: "", sort: "", page: 1, page_size: 25 };
await expectPrompt("a search of 20 KB", "directory/list", { query });
