#!/usr/bin/env node
// Checks that bulbs and switches show their states when the device forces its own colors. Each is
// drawn in every state, and its pixels are compared. A scene can't force colors or read pixels, so
// this drives Chromium itself. To look at the pictures, name a folder for them in PICTURES.
import assert from "node:assert/strict";
import { spawn, spawnSync } from "node:child_process";
import { randomUUID } from "node:crypto";
import { writeFileSync } from "node:fs";
import { setTimeout as sleep } from "node:timers/promises";

const { PROGRAM, URL: site, SKIP_FILE, PICTURES, CHROME, CHROME_PATH } = process.env;

const chromium = [CHROME, CHROME_PATH, "chromium", "chromium-browser", "google-chrome"]
  .find(name => name && spawnSync(name, ["--version"]).status === 0);
if (!chromium) {
  writeFileSync(SKIP_FILE, "it needs Chromium");
  process.exit(0);
}

function start(program, args, options) {
  const child = spawn(program, args, options);
  process.on("exit", () => child.kill());
  return child;
}

setTimeout(() => assert.fail("it took too long"), 240_000);

async function until(find) {
  for (;;) {
    const found = await find();
    if (found) return found;
    await sleep(50);
  }
}

// ## The streets

let log = "";
const server = start(PROGRAM, [], { env: { ...process.env, SMTP: "log" } });
for (const stream of [server.stdout, server.stderr]) stream.on("data", text => { log += text; });
await until(() => log.includes("listening on"));

async function call(person, path, args) {
  const reply = await fetch(`${site}/_calls/${path}`, {
    method: "POST",
    headers: {
      "content-type": "application/json",
      "idempotency-key": randomUUID(),
      cookie: person.cookie,
      origin: site,
    },
    body: JSON.stringify(args),
  });
  if (!reply.ok) assert.fail(`${path}: ${await reply.text()}`);
  person.cookie ||= reply.headers.getSetCookie().map(line => line.split(";")[0]).join("; ");
  return reply.json();
}

async function joined(name) {
  const person = { cookie: "" };
  const form = { name, email: `${name}@example.com`, password: "a-password", code: null };
  await call(person, "account/join", form);
  const mail = new RegExp(`"${form.email}".*\\n.*mail: +(\\S+)\\n`, "i");
  const [, code] = await until(() => log.match(mail));
  await call(person, "account/join", { ...form, code });
  return person;
}

// Juniper Lane has had one look, with A1 and B1 on. Now A2 and B1 are on, and so is C1, which is
// fixed because Ruth sits out.
const people = await Promise.all(["Maya", "Tom", "Ruth"].map(joined));
const [maya, , ruth] = people;
const street_id = await call(maya, "streets/start", { name: "Juniper Lane", zone: "UTC" });
const neighbors = () => call(maya, "households/list", { street_id });
const code = (await neighbors()).street_invitation;
for (const person of people) await call(person, "households/move_in", { code, name: "A house" });
const households = (await neighbors()).households.map(household => household.id);
await call(maya, "puzzles/deal", { street_id, households, switches_each: 2 });

const puzzle = { street_id, puzzle_number: 1 };
const set = (at, is_on) => call(people[at >> 2], "switches/set", { ...puzzle, switch: at, is_on });
for (const at of [0, 4]) await set(at, true);
const { switches, fixed } = await call(maya, "puzzles/latest", { street_id });
const seen = { puzzle: 1, evening: 1, switches, fixed };
await call(maya, "evenings/reveal_tonight", { street_id, seen });
for (const [at, is_on] of [[0, false], [1, true], [8, true]]) await set(at, is_on);
await call(ruth, "sitting_out/sit_out", { ...puzzle, house: 2 });

const undealt = await call(ruth, "streets/start", { name: "Elm Street", zone: "UTC" });
const { street_invitation } = await call(ruth, "households/list", { street_id: undealt });
await call(ruth, "households/move_in", { code: street_invitation, name: "A house" });

// ## The browser

const browser = start(
  chromium,
  ["--headless", "--no-sandbox", "--remote-debugging-pipe", "--user-data-dir=profile"],
  { stdio: ["ignore", "ignore", "ignore", "pipe", "pipe"] },
);

const answers = [];
let unread = "";
browser.stdio[4].setEncoding("utf8").on("data", text => {
  const messages = (unread + text).split("\0");
  unread = messages.pop();
  for (const message of messages.map(line => JSON.parse(line))) answers[message.id]?.(message);
});

let sessionId;
async function send(method, params) {
  browser.stdio[3].write(JSON.stringify({ id: answers.length, sessionId, method, params }) + "\0");
  const { result, error } = await new Promise(answer => answers.push(answer));
  assert.ifError(error ?? result.exceptionDetails);
  return result;
}

const { targetId } = await send("Target.createTarget", { url: "about:blank" });
({ sessionId } = await send("Target.attachToTarget", { targetId, flatten: true }));

async function inPage(run, ...args) {
  const expression = `(${run})(...${JSON.stringify(args)})`;
  const options = { expression, awaitPromise: true, returnByValue: true };
  return (await send("Runtime.evaluate", options)).result.value;
}

const picture = async () => (await send("Page.captureScreenshot")).data;

// ## In the page

function drawAll(bulbState, isOn) {
  for (const bulb of document.querySelectorAll(".bulb")) {
    for (const state of ["lit", "unknown"]) bulb.classList.toggle(state, state === bulbState);
  }

  for (const input of document.querySelectorAll("[role=switch]")) input.checked = isOn;
  for (const animation of document.getAnimations()) animation.finish();
}

// Gives each match that shows the share of its pixels whose contrast between two pictures is at
// least 3 to 1, which is what WCAG asks of a graphic.
async function changedShares(selector, pictures) {
  const contexts = await Promise.all(pictures.map(async data => {
    const bytes = Uint8Array.from(atob(data), letter => letter.charCodeAt(0));
    const image = await createImageBitmap(new Blob([bytes]));
    const context = new OffscreenCanvas(image.width, image.height).getContext("2d");
    context.drawImage(image, 0, 0);
    return context;
  }));

  const linear = c => (c <= 10 ? c / 3294.6 : ((c + 14.025) / 269.025) ** 2.4);
  const light = ([r, g, b]) => 0.2126 * linear(r) + 0.7152 * linear(g) + 0.0722 * linear(b) + 0.05;
  const boxes = [...document.querySelectorAll(selector)].map(it => it.getBoundingClientRect());
  return boxes.filter(box => box.width > 0).map(box => {
    const area = [box.x, box.y, box.width, box.height].map(Math.round);
    const both = contexts.map(context => context.getImageData(...area).data);
    let changed = 0;
    for (let at = 0; at < both[0].length; at += 4) {
      const lights = both.map(pixels => light(pixels.subarray(at, at + 3)));
      if (Math.max(...lights) >= 3 * Math.min(...lights)) changed += 1;
    }

    return changed / (area[2] * area[3]);
  });
}

// ## The checks

// Two states plainly differ if this much of the bulb or switch does.
const leastShare = 0.2;

async function open(person, path, theme, width) {
  await send("Page.navigate", { url: "about:blank" });
  await send("Network.clearBrowserCookies");
  for (const [name, value] of new URLSearchParams(person?.cookie.replaceAll("; ", "&"))) {
    await send("Network.setCookie", { name, value, url: site });
  }

  const media = { "forced-colors": "active", "prefers-color-scheme": theme };
  const features = Object.entries(media).map(([name, value]) => ({ name, value }));
  await send("Emulation.setEmulatedMedia", { features });
  const metrics = { width, height: 2000, deviceScaleFactor: 1, mobile: false };
  await send("Emulation.setDeviceMetricsOverride", metrics);
  await send("Page.navigate", { url: site + path });
  await until(() => inPage(() => document.querySelector(".bulb") !== null));
  await inPage(() => new Promise(requestIdleCallback).then(() => {}));
}

async function check(name, hasSwitches) {
  if (PICTURES) writeFileSync(`${PICTURES}/${name}.png`, await picture(), "base64");
  const drawn = (bulbState, isOn) => inPage(drawAll, bulbState, isOn).then(picture);
  const lit = await drawn("lit", true);
  const dark = await drawn("dark", false);
  const unknown = await drawn("unknown", false);
  for (const [pair, selector, pictures, isShown] of [
    ["lit and dark bulbs", ".bulb", [lit, dark], true],
    ["lit and unknown bulbs", ".bulb", [lit, unknown], true],
    ["dark and unknown bulbs", ".bulb", [dark, unknown], true],
    ["switches that are on and off", "[role=switch]", [lit, dark], hasSwitches],
  ]) {
    const shares = await inPage(changedShares, selector, pictures);
    assert.equal(shares.length > 0, isShown, `${name}: whether it has ${selector}`);
    const least = Math.min(...shares);
    if (least >= leastShare) continue;
    console.error(`${name}: ${pair} differ in only ${Math.round(100 * least)}% of their pixels`);
    process.exitCode = 1;
  }
}

const street = `/streets/${street_id}`;
const screens = [
  ["Welcome", null, "/", false],
  ["Practice", null, "/practice", true],
  ["Home", maya, "/", false],
  ["Gathering", ruth, `/streets/${undealt}`, false],
  ["Tonight", maya, street, true],
  ["Sitting out", ruth, street, true],
  ["Notebook", maya, `${street}/notebook`, false],
  ["Earlier notebook", maya, `${street}/notebook/1`, false],
  ["Planner", maya, `${street}/planner`, true],
];

for (const [name, person, path, hasSwitches] of screens) {
  for (const theme of ["light", "dark"]) {
    for (const width of [1200, 390]) {
      await open(person, path, theme, width);
      await check(`${name}, ${theme}, ${width}`, hasSwitches);
    }
  }
}

process.exit();
