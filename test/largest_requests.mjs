#!/usr/bin/env node
// Puts very long text in each field of a volunteer's requests, and fails if that keeps the built
// server busy.
import assert from "node:assert/strict";
import { spawn } from "node:child_process";
import { setTimeout as sleep } from "node:timers/promises";

// Each of these should take a small part of a second, so this allows for a slow machine.
const patience = 10_000;

const [email, password] = ["admin@example.com", "a-long-password"];
const server = spawn(process.env.PROGRAM, {
  env: { ...process.env, ADMIN_EMAIL: email, ADMIN_PASSWORD: password },
  stdio: "ignore",
});
process.on("exit", () => server.kill("SIGKILL"));
server.unref();

let cookie = "";

function post(name, args) {
  return fetch(`${process.env.URL}/_calls/${name}`, {
    method: "POST",
    headers: { cookie, "content-type": "application/json", "idempotency-key": crypto.randomUUID() },
    body: JSON.stringify(args),
    signal: AbortSignal.timeout(patience),
  });
}

async function call(name, args) {
  const reply = await post(name, args);
  assert.equal(reply.status, 200, `${name} was refused`);
  return reply.json();
}

async function expectPrompt(what, name, args) {
  const reply = await post(name, args).catch((error) => ({ status: error.name, text: () => "" }));
  const body = await reply.text();

  // A request that the server can't even read would test nothing.
  if ([200, 400, 404, 409].includes(reply.status) && !body.includes("unknown_name")) return;
  console.error(`${name}, with ${what}: ${reply.status} ${body.slice(0, 200)}`);
  process.exitCode = 1;
}

for (let tries = 0; !(await fetch(`${process.env.URL}/healthz`).catch(() => null))?.ok; tries++) {
  assert(tries < 300, "the server didn't start");
  await sleep(100);
}

const signedIn = await post("account/sign_in", { email, password });
cookie = signedIn.headers.getSetCookie().map((line) => line.split(";")[0]).join("; ");

const area_id = await call("areas/add", { name: "Okhla" });
const addresses = Array.from({ length: 500 }, (_, i) => `B-${i}, Gali 3, 2nd floor`).join("\n");
await call("households/add_many", { area_id, addresses });

const place = { address: "B-0, Gali 3, 2nd floor", directions: "" };
const { id } = await call("households/add", { area_id, place });
const slot = { date: "2027-03-01", part: "morning" };
const answers = ["source", "burning", "outdoors", "symptoms", "fuel", "priority"].map(
  (question) => ({ question, choice: "unsaid" }),
);

// These are the ones that take more text than an id.
const requests = {
  "account/rename": { name: { was: "Coordinator", now: "Meera" } },
  "directory/list": { query: { search: "", filter: "", sort: "", page: 1, page_size: 25 } },
  "plan/show": { area_name: "", date: null },
  "households/add": { area_id, place },
  "households/add_many": { area_id, addresses },
  "households/correct": { id, seen: place, place },
  "households/remove": { id, seen: { ...place, directions: "Out of date" } },
  "visits/log_miss": { id, slot, reason: "out", note: "" },
  "draws/draw": { id, nicknames: ["Dadi"] },
  "interviews/save": { id, respondent: "Dadi", has_agreed: true, response: { answers, comment: "" } },
};

// Returns at least `size` characters of each kind of text that the server takes apart.
function longTexts(size) {
  const joined = (piece, separator) => {
    let text = "";
    for (let i = 0; text.length < size; i++) text += piece(i) + separator;
    return text;
  };

  return {
    "one word": joined(() => "i.f", "."),
    "words that every address matches": joined((i) => "#".repeat(i + 1), " "),
    "a list of filters": joined((i) => `area:${i}`, ","),
    lines: joined((i) => `C-${i}`, "\n"),
  };
}

// Yields a copy of `value` for each text in it, with that one replaced.
function* withEachField(value, text, path = "") {
  if (typeof value === "string") yield [path, text];
  if (typeof value !== "object" || value === null) return;
  for (const [key, inner] of Object.entries(value)) {
    for (const [where, changed] of withEachField(inner, text, `${path}.${key}`)) {
      yield [where, Object.assign(structuredClone(value), { [key]: changed })];
    }
  }
}

// The server takes up to 2 MB. The smaller sizes get past limits that would refuse that.
for (const size of [240, 5_000, 1_500_000]) {
  for (const [kind, text] of Object.entries(longTexts(size))) {
    for (const [name, usual] of Object.entries(requests)) {
      for (const [field, args] of withEachField(usual, text)) {
        await expectPrompt(`${kind} of ${size} in ${field}`, name, args);
      }
    }
  }
}
