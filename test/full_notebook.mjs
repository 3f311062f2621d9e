#!/usr/bin/env node
// Fills a year of a notebook to every limit on the built server, and checks that it still answers.
// slow/both_years.sh has it fill both open years.
import assert from "node:assert/strict";
import { spawn } from "node:child_process";
import { setTimeout as sleep } from "node:timers/promises";

const { PROGRAM, URL: site } = process.env;
const thisYear = new Date().getFullYear();
const years = process.env.BOTH_YEARS ? [thisYear - 1, thisYear] : [thisYear];
const longest = (length) => "🌿".repeat(length);
const password = "a-long-password";
const settings = { SMTP: "log", ADMIN_EMAIL: "admin@example.com", ADMIN_PASSWORD: password };

let log = "";
const server = spawn(PROGRAM, { env: { ...process.env, ...settings }, timeout: 300_000 });
for (const output of [server.stdout, server.stderr]) output.on("data", (text) => (log += text));

async function waitFor(find) {
  for (let tries = 0; tries < 300; tries++) {
    const found = await find();
    if (found) return found;
    await sleep(100);
  }
  throw new Error(`Gave up waiting. The server logged:\n${log}`);
}

function post(path, args, cookie = "") {
  const headers = { "content-type": "application/json", origin: site, cookie };
  return fetch(`${site}/_calls/${path}`, { method: "POST", headers, body: JSON.stringify(args) });
}

// Returns a function that calls the server as that member.
async function signIn(email) {
  const signedIn = await post("account/sign_in", { email, password });
  const cookie = signedIn.headers.getSetCookie().map((it) => it.split(";")[0]).join("; ");

  return async (path, args = {}) => {
    const reply = await post(path, args, cookie);
    if (!reply.ok) throw new Error(`${path}: ${await reply.text()}`);
    return reply.json();
  };
}

async function invite(admin, name) {
  const email = `${name}@example.com`;
  log = "";
  await admin("people/invite", { name, email, role: "member" });
  const [, code] = await waitFor(() => log.match(/\/reset#([\w-]+)/));
  await post("reset/set_password", { code, password });
  return signIn(email);
}

async function rename(member, now) {
  await member("account/change_name", { change: { was: await member("account/my_name"), now } });
}

async function fillYear(mia, eli, employee_id, year) {
  const observation = { date: `${year}-01-01`, quality: "craft", mark: 4, text: longest(1000) };
  const first = { ...observation, mark: 2 };
  const newMark = { was: first, now: observation };
  const newResponse = { was: "No", now: longest(1000) };
  for (let count = 0; count < 500; count++) {
    const note_id = await mia("notes/add", { employee_id, observation: first });
    await eli("responses/add", { note_id, seen: first, text: "No" });
    await mia("notes/update", { employee_id, id: note_id, change: newMark });
    await eli("responses/update", { note_id, seen: observation, change: newResponse });
  }
  await assert.rejects(mia("notes/add", { employee_id, observation }), /notebook is full/);

  // The first review counts every note, and the last has all but five as withdrawn. Every other
  // rating is off, and each review has its own names.
  for (let count = 0; count < 12; count++) {
    const name = longest(99) + count.toString(16);
    for (const member of [mia, eli]) await rename(member, name);
    const { entries, fingerprint } = await mia("notebooks/one_year", { employee_id, year });
    const proposal = { rating: 4 + (count % 2), summary: longest(4000), reason: longest(1000) };
    const id = await mia("reviews/sign", { employee_id, year, seen: fingerprint, proposal });
    const review = await eli("reviews/signed", { employee_id, id });
    assert.deepEqual([review.employee, review.signer, review.entries[0].author], [name, name, name]);
    assert.equal(review.entries.length, 500 - 45 * count);
    assert.equal(review.withdrawn.length, 45 * count);
    if (proposal.rating === 5) assert.equal(review.reason, proposal.reason);
    for (const seen of entries.filter((it) => !it.is_withdrawn).slice(5, 50)) {
      await mia("notes/withdraw", { employee_id, seen });
    }
  }
}

try {
  await waitFor(() => fetch(`${site}/healthz`).catch(() => null));
  const admin = await signIn(settings.ADMIN_EMAIL);
  const mia = await invite(admin, "mia");
  const eli = await invite(admin, "eli");
  await mia("managing/ask", { address: "eli@example.com" });
  await eli("managing/accept", { manager_id: await mia("account/my_id") });
  const employee_id = await eli("account/my_id");
  for (const year of years) await fillYear(mia, eli, employee_id, year);

  const { address, years: offered } = await mia("notebooks/cover", { employee_id });
  assert.deepEqual([address, offered], ["eli@example.com", [thisYear, thisYear - 1]]);

  console.time("the home screen's queries");
  const [report] = (await mia("team/overview", { year: thisYear })).reports;
  assert.deepEqual([report.assessed.result, report.review.rating, report.review.fit], [400, 5, "off"]);
  assert.equal((await eli("news/latest")).length, 8);
  assert.equal((await eli("news/errands")).length, years.length);
  assert.deepEqual(await mia("news/errands"), []);
  console.timeEnd("the home screen's queries");
} finally {
  server.kill();
}
