#!/usr/bin/env node
// Starts the built server on data that commit f92bca8 saved, before names were compared and before
// anyone could be removed. A scene can't make such data, since today's rules refuse it.
//
// Fay opened Monday, loaded the starter set, was demoted and joined it. So did sam and sam2, who are
// both called Sam, and ghost, whose name is invisible. Each poured 5 red. sam3 is invited as Sam.
import assert from "node:assert/strict"
import { execFileSync, spawn } from "node:child_process"
import { randomUUID } from "node:crypto"
import { mkdirSync } from "node:fs"
import { setTimeout as sleep } from "node:timers/promises"

const { PROGRAM, PORT, URL: site } = process.env

// Returns a function that calls an export as this person, and throws if it's refused.
async function signedIn(who) {
  let cookie = ""
  async function call(path, args = {}) {
    const reply = await fetch(`${site}/_calls/${path}`, {
      method: "POST",
      headers: { "content-type": "application/json", "idempotency-key": randomUUID(), cookie },
      body: JSON.stringify(args),
    })
    cookie ||= reply.headers.getSetCookie().map(it => it.split(";")[0]).join("; ")
    const body = await reply.text()
    if (!reply.ok) throw new Error(body)
    return body ? JSON.parse(body) : null
  }

  await call("account/sign_in", { email: `${who}@example.com`, password: "a-password" })
  return call
}

async function check() {
  const admin = await signedIn("admin")
  const [{ id: workshop_id, apprentices, vats }] = await admin("workshops/list")
  assert.equal(apprentices, 4)

  for (const who of ["fay", "sam", "sam2", "ghost"]) {
    const player = await signedIn(who)
    await player("workshops/join", { id: workshop_id })
    await player("vats/top_up", { workshop_id, id: vats[0].id, dye: { red: 1, yellow: 0, blue: 0 } })
  }

  const standings = () => admin("standings/list", { workshop_id })
  const rows = async () => (await standings()).map(it => `${it.name} ${it.poured}`)
  assert.deepEqual(await rows(), ["Fay 6", "Sam 6", "Sam 6", "\u3164 6"])

  // Fay can be let back though she couldn't join today, and one Sam goes without the other.
  const [fay, sam] = await standings()
  for (const { id } of [fay, sam]) await admin("removals/remove", { workshop_id, person_id: id })
  await admin("removals/let_back", { workshop_id, person_id: fay.id })
  assert.deepEqual(await rows(), ["Fay 6", "Sam 6", "\u3164 6"])

  const invite = who => admin("people/invite", { name: "Sam", email: `${who}@example.com`, role: "apprentice" })
  await invite("sam3")
  await assert.rejects(invite("sam4"), /That name is taken/)
}

mkdirSync("data", { mode: 0o700 })
execFileSync("tar", ["-xzf", `${import.meta.dirname}/data/before-names.tar.gz`, "-C", "data"])

// Inviting needs the mail settings, though nothing here reads the mail.
const mail = { SMTP: `127.0.0.1:${Number(PORT) + 1}`, MAIL_FROM: "app@example.com", SITE_URL: "https://app.example" }
const server = spawn(PROGRAM, { env: { ...process.env, ...mail, DATA: "data", DATA_THERE: "1" }, stdio: "inherit" })
try {
  for (let tries = 0; !(await fetch(`${site}/healthz`).then(it => it.ok, () => false)); tries++) {
    assert(tries < 300 && server.exitCode === null, "The server didn't start.")
    await sleep(100)
  }

  await check()
} finally {
  server.kill()
}
