#!/usr/bin/env node
// Has Chromium draw each screen of a letter that mixes directions, and measures where every word
// lands. A scene can only measure elements, so it can't see words that are drawn out of order.
import { spawn, spawnSync } from "node:child_process";
import { randomUUID } from "node:crypto";
import { writeFileSync } from "node:fs";
import { createServer } from "node:net";
import { setTimeout as sleep } from "node:timers/promises";

const { PROGRAM, PORT, URL: site, SKIP_FILE, CHROME, CHROME_PATH } = process.env;
const chromium = CHROME ?? CHROME_PATH ?? "chromium";
if (spawnSync(chromium, ["--version"]).error) {
  writeFileSync(SKIP_FILE, "Chromium wasn't found.");
  process.exit(0);
}

setTimeout(() => { throw new Error("This took over three minutes."); }, 180_000).unref();

// ## What's right

// This runs in the page. A block runs from the right if its first letter is Arabic, which only
// wordings, titles and backgrounds are here. Any other runs from the left, even if it begins with a
// Hebrew name. What a comparison strikes out is no part of the words that remain.
function misdrawn() {
  const blocks = new Map();
  const walker = document.createTreeWalker(document.body, NodeFilter.SHOW_TEXT);
  while (walker.nextNode()) {
    const node = walker.currentNode;
    let block = node.parentElement;
    if (!block.checkVisibility() || block.closest(".sr-only")) continue;
    const struck = block.closest("del");
    while (block !== struck && ["inline", "contents"].includes(getComputedStyle(block).display)) {
      block = block.parentElement;
    }

    // A comparison spells out the invisible characters that changed.
    const text = node.data.replace(/<U\+\w+>/g, it => " ".repeat(it.length));
    for (const { 0: word, index } of text.matchAll(/Elm Street|[\p{L}\p{N}]+|\p{P}/gu)) {
      const range = new Range();
      range.setStart(node, index);
      range.setEnd(node, index + word.length);
      blocks.set(block, [...blocks.get(block) ?? [], { word, box: range.getClientRects()[0] }]);
    }
  }

  // A line that begins with "Elm Street" is the second of an Arabic wording.
  const is_arabic = text => /^\P{L}*(Elm Street\P{L}*)?\p{Script=Arabic}/u.test(text);
  const fields = [...document.querySelectorAll("input, textarea")]
    .filter(field => is_arabic(field.value) !== (getComputedStyle(field).direction === "rtl"));

  return [...blocks].filter(([_, words]) => {
    const way = is_arabic(words.map(it => it.word).join("")) ? -1 : 1;
    return words.some(({ box }, at) => {
      const last = words[at - 1]?.box;
      const shares_line = box && last && Math.abs(box.bottom - last.bottom) < box.height / 2;
      return shares_line && (box.x - last.x) * way < 0;
    });
  }).map(([block]) => block.textContent).concat(fields.map(field => field.value));
}

// ## The server

async function until(what, find) {
  for (let tries = 0; tries < 300; tries++, await sleep(100)) {
    const found = await find();
    if (found) return found;
  }

  throw new Error(`Gave up waiting for ${what}.`);
}

function start(program, args, options) {
  const child = spawn(program, args, { stdio: "ignore", ...options });
  process.on("exit", () => child.kill());
  return child;
}

const codes = [];
createServer(socket => {
  let mail = null;
  socket.on("error", () => {}).write("220 ready\r\n");
  socket.on("data", data => {
    if (mail === null) {
      if (/^DATA/.test(data)) mail = "";
      socket.write(mail === null ? "250 ok\r\n" : "354 go on\r\n");
    } else if ((mail += data).endsWith("\r\n.\r\n")) {
      codes.push(mail.split("\r\n\r\n")[1]);
      mail = null;
      socket.write("250 ok\r\n");
    }
  });
}).listen(Number(PORT) + 1, "127.0.0.1");

const password = "a-password";
start(PROGRAM, [], {
  env: {
    PORT,
    SMTP: `127.0.0.1:${Number(PORT) + 1}`,
    MAIL_FROM: "app@example.com",
    SITE_URL: "https://app.example",
    ADMIN_EMAIL: "admin@example.com",
    ADMIN_PASSWORD: password,
  },
});
await until("the server", () => fetch(`${site}/healthz`).catch(() => null));

function client() {
  return async function call(name, args) {
    const reply = await fetch(`${site}/_calls/${name}`, {
      method: "POST",
      headers: {
        "Content-Type": "application/json",
        "Idempotency-Key": randomUUID(),
        Origin: site,
        Cookie: call.cookie ?? "",
      },
      body: JSON.stringify(args),
    });
    if (!reply.ok) throw new Error(`${name} got ${reply.status}: ${await reply.text()}`);
    call.cookie ??= reply.headers.getSetCookie()[0]?.split(";")[0];
    return reply.json();
  };
}

async function joined(name) {
  const [call, email] = [client(), `${randomUUID()}@example.com`];
  await call("account/join", { name, email, password, code: null });
  await call("account/join", { name, email, password, code: await until("mail", () => codes.pop()) });
  return Object.assign(call, { signs_as: name });
}

// ## The browser

const browser = start(
  chromium,
  ["--headless", "--no-sandbox", "--remote-debugging-pipe", "--user-data-dir=browser"],
  { stdio: ["ignore", "ignore", "ignore", "pipe", "pipe"] },
);

const waiting = [];
let unread = "", sessionId;
browser.stdio[4].setEncoding("utf8").on("data", data => {
  const messages = (unread + data).split("\0");
  unread = messages.pop();
  for (const message of messages.map(it => JSON.parse(it))) waiting[message.id]?.(message.result);
});

function send(method, params) {
  return new Promise(resolve => {
    const id = waiting.push(resolve) - 1;
    browser.stdio[3].write(JSON.stringify({ id, sessionId, method, params }) + "\0");
  });
}

const { targetId } = await send("Target.createTarget", { url: "about:blank" });
({ sessionId } = await send("Target.attachToTarget", { targetId, flatten: true }));
await send("Emulation.setDeviceMetricsOverride", {
  width: 1280,
  height: 900,
  deviceScaleFactor: 1,
  mobile: false,
});

async function run(code, ...args) {
  const expression = `(${code})(...${JSON.stringify(args)})`;
  const reply = await send("Runtime.evaluate", { expression, returnByValue: true });
  if (reply?.exceptionDetails) throw new Error(reply.exceptionDetails.exception.description);
  return reply?.result.value;
}

// The first HTML comes before its script, so this presses again until `expected` shows.
function press(label, expected) {
  if (document.body?.innerText.includes(expected)) return true;
  [...document.querySelectorAll("button, [role=menuitem]")]
    .find(it => it.checkVisibility() && (it.ariaLabel ?? it.textContent).trim().startsWith(label))
    ?.click();
}

// Each step is a button's label, and some words that pressing it brings up.
let faults = 0;
async function look(reader, path, ...steps) {
  const [name, value] = reader.cookie.split("=");
  await send("Network.setCookie", { name, value, url: site, secure: name.startsWith("__") });
  await send("Page.navigate", { url: `${site}${path}` });
  await until(path, () => run(() => document.querySelector("main h1") !== null));
  for (const step of steps) await until(`“${step[1]}” at ${path}`, () => run(press, ...step));
  for (const text of await run(misdrawn)) {
    faults += 1;
    const legible = text.replace(/[\p{Cf}\p{Zp}\n]/gu, c => `<${c.codePointAt(0).toString(16)}>`);
    console.log(`out of order at ${path.replace(id, "ID")}: ${legible}`);
  }
}

// ## The letter

// These are the ways that a name could reach the words after it: by just its own direction, by an
// override, by closing an isolate early, by leaving one open, or by starting a new paragraph.
const endings = ["", "\u202e", "\u2069\u202e", "\u2067", "\u2029\u202e"];
const typed = word => endings.map((ending, at) => `${word}${"אבגדה"[at]}${ending}`);

const arabic = "نطلب تركيب 3 مطبات في شارع Elm Street قبل نهاية العام.";
const wordings = [
  "Cars go too fast.",
  arabic,
  `\u200e«${arabic}»\nElm Street شارع خطير.`,
  "\u200f3 humps, not مطبات, will do.",
  "Paint a crosswalk.\u2069\u202e",
];

const [ann, admin] = [await joined("אן\u2069\u202e"), client()];
await admin("account/sign_in", { email: "admin@example.com", password });
const neighbors = [];
for (const name of ["Al\u202e", ...typed("שם")]) neighbors.push(await joined(name));

const heading = { title: "شارع Elm Street خطير!", recipient: "עיר\u2069\u202e", background: arabic };
const id = await ann("letters/start", { heading });
const set = (number, is_in_draft) => ann("desk/switch", { id, number, is_in_draft });
async function freeze() {
  return ann("freezing/freeze", { id, seen: await ann("freezing/preview", { id }) });
}

for (const [at, topic] of typed("נושא").entries()) {
  await neighbors[at]("paragraphs/propose", { id, topic, wording: wordings[at] });
  await set(at + 1, true);
}

// ¶6 to ¶8 are other wordings of ¶1, ¶2 and ¶5, and the first two change direction.
await ann("paragraphs/reword", { id, source: 1, wording: "السيارات go سريعة في Elm Street جدا." });
await ann("paragraphs/reword", { id, source: 2, wording: "Build 3 مطبات on Elm Street soon." });
await ann("paragraphs/reword", { id, source: 5, wording: "Paint a crosswalk by May, please!" });

await freeze();
for (const neighbor of neighbors) {
  await neighbor("marks/set", { id, number: 1, mark: "essential" });
  await neighbor("signing/sign", { id, number: 1, name: neighbor.signs_as, detail: typed("רחוב")[2] });
}

for (const number of [3, 4, 5]) await ann("marks/set", { id, number, mark: "unacceptable" });
await ann("marks/set", { id, number: 7, mark: "essential" });

const [draft, desk] = [`/letters/${id}`, `/letters/${id}/desk`];
await look(ann, "/");
await look(admin, "/people");
await look(neighbors[0], "/letters");
await look(neighbors[0], draft);
await look(ann, draft, ["More for ¶2", "Propose other wording"], ["Propose other", "Another wording"]);
await look(ann, draft, ["Manage", "Edit the title"], ["Edit the title", "already frozen"]);
await look(ann, desk, ["Freeze for signing", "Freeze these words?"]);
await look(ann, `${draft}/neighbors`);
await look(ann, `/read/${id}/1`, ["Remove a false", "Names on"], ["Remove Al", "can't undo"]);

for (const number of [3, 4]) await set(number, false);
for (const number of [6, 7, 8]) await set(number, true);
await freeze();
await look(neighbors[0], `/read/${id}/2`, ["What changed", "Cars"]);
await look(neighbors[0], draft);

const go_back = words => [["Put the draft back", "To version 1"], ["To version 1", words]];
await look(ann, desk, ...go_back("by today's marks"));
for (const number of [2, 3, 4]) await ann("paragraphs/set_aside", { id, number });
await look(ann, desk, ...go_back("been set aside"));

process.exit(faults === 0 ? 0 : 1);
