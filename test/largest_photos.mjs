#!/usr/bin/env node
// Sends the built server 10 MB photos in each format, all at once. Some are nearly all picture, and
// others are as many tiny parts as will fit. Each has to come back clean.
import assert from "node:assert/strict";
import { spawn } from "node:child_process";
import { once } from "node:events";
import { setTimeout as sleep } from "node:timers/promises";
import { crc32 } from "node:zlib";

const limit = 10_000_000;
const hex = (text) => Buffer.from(text.replaceAll(" ", ""), "hex");
const join = (...parts) => Buffer.concat(parts.map((part) => Buffer.from(part)));
const be32 = (number) => hex(number.toString(16).padStart(8, "0"));
const pngChunk = (name, body) => join(be32(body.length), name, body, be32(crc32(join(name, body))));
const webpChunk = (name, body) => join(name, be32(body.length).reverse(), body);

// As many of this part as leave room for the rest of a file.
const many = (part) => Buffer.alloc(part.length * Math.floor((limit - 100) / part.length), part);
const none = Buffer.alloc(0);

// Each makes a file from some parts to drop and some picture data, which the server doesn't decode.
const formats = {
  jpeg: {
    file: (extra, data) => join(hex("ffd8"), extra, hex("ffda 0008 01 0100 003f00"), data, hex("ffd9")),
    tinyPart: hex("fffe 0002"),
    data: hex("ff00"),
  },
  png: {
    file: (extra, data) =>
      join(hex("89504e470d0a1a0a"), extra, pngChunk("IDAT", data), pngChunk("IEND", none)),
    tinyPart: pngChunk("tEXt", none),
    data: hex("00"),
  },
  webp: {
    file: (extra, data) => webpChunk("RIFF", join("WEBP", extra, webpChunk("VP8L", data))),
    tinyPart: webpChunk("XMP ", none),
    data: hex("0000"),
  },
  gif: {
    file: (extra, data) =>
      join("GIF89a", hex("0100 0100 000000"), extra, hex("2c 00000000 01000100 00 02"), data, "\0;"),
    tinyPart: hex("21fe00"),
    data: hex("0100"),
  },
};

const admin = { email: "admin@example.com", password: "a-long-password" };
let cookie = "";

async function call(name, args, photo) {
  const headers = { cookie, "idempotency-key": crypto.randomUUID() };
  let body = JSON.stringify(args);
  if (photo) {
    const form = new FormData();
    form.append("arguments", body);
    form.append("photo", new Blob([photo]), "large");
    body = form;
  } else {
    headers["content-type"] = "application/json";
  }

  const reply = await fetch(`${process.env.URL}/_calls/${name}`, { method: "POST", headers, body });
  const text = await reply.text();
  assert.equal(reply.status, 200, `${name}: ${text}`);
  cookie ||= reply.headers.getSetCookie().map((line) => line.split(";")[0]).join("; ");
  return JSON.parse(text);
}

async function check() {
  const isUp = () => fetch(`${process.env.URL}/healthz`).then((reply) => reply.ok, () => false);
  for (let tries = 0; tries < 300 && !(await isUp()); tries++) await sleep(100);
  await call("account/sign_in", admin);
  await call("examples/add", {});
  const [crop] = await call("crops/list", {});
  await call("crops/set_open", { id: crop.id, is_open: true });
  const id = await call("sowings/start", { crop_id: crop.id });
  const { today } = await call("sowings/one", { id });
  for (const milestone of ["sown", "sprouted", "flowered"]) {
    await call("sowings/set_date", { id, milestone, change: { was: null, now: today } });
  }

  await Promise.all(Object.entries(formats).map(async ([name, { file, tinyPart, data }], at) => {
    const task_id = crop.tasks[at].id;
    const large = file(none, many(data));
    const cases = [[large, large], [file(many(tinyPart), data), file(none, data)]];
    for (const [position, [sent, kept]] of cases.entries()) {
      const filled = join(sent, Buffer.alloc(limit - sent.length, "GPS"));
      const started = Date.now();
      await call("reports/send", { id, task_id, note: "Look.", photo: 1 }, filled);
      console.log(`${name} ${position}: ${Date.now() - started} ms`);
      const address = `${process.env.URL}/photos/${id}/${task_id}/${position}`;
      const reply = await fetch(address, { headers: { cookie } });
      assert.ok(kept.equals(Buffer.from(await reply.arrayBuffer())), `${name} ${position} differs`);
    }
  }));
}

const env = { ...process.env, ADMIN_EMAIL: admin.email, ADMIN_PASSWORD: admin.password };
const server = spawn(process.env.PROGRAM, { env, stdio: "inherit", timeout: 120_000 });
const exited = once(server, "exit");
try {
  await check();
} finally {
  server.kill();
  await exited;
}
