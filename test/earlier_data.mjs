#!/usr/bin/env node
// Starts the built server on data that earlier builds saved, which a scene can't make.
import assert from "node:assert/strict"
import { execFileSync, spawn } from "node:child_process"
import { randomUUID } from "node:crypto"
import { once } from "node:events"
import { mkdirSync } from "node:fs"
import { setTimeout as sleep } from "node:timers/promises"

const { PROGRAM, PORT, URL: site } = process.env

// Returns a function that calls an export as this person, and throws if it's refused.
async function signedIn(who) {
  let cookie = ""
  async function call(path, args = {}) {
    const reply = await fetch(`${site}/_calls/${path}`, {
      method: "POST",
      headers: { "content-type": "application/json", "idempotency-key": randomUUID(), cookie },
      body: JSON.stringify(args),
    })
    cookie ||= reply.headers.getSetCookie().map(it => it.split(";")[0]).join("; ")
    const body = await reply.text()
    if (!reply.ok) throw new Error(body)
    return body ? JSON.parse(body) : null
  }

  await call("account/sign_in", { email: `${who}@example.com`, password: "a-password" })
  return call
}

// Commit f92bca8 saved this, before names were compared and before anyone could be removed.
//
// Fay opened Monday, loaded the starter set, was demoted and joined it. So did sam and sam2, who are
// both called Sam, and ghost, whose name is invisible. Each poured 5 red. sam3 is invited as Sam.
async function checkBeforeNames() {
  const admin = await signedIn("admin")
  const [{ id: workshop_id, apprentices, vats }] = await admin("workshops/list")
  assert.equal(apprentices, 4)

  for (const who of ["fay", "sam", "sam2", "ghost"]) {
    const player = await signedIn(who)
    await player("workshops/join", { id: workshop_id })
    await player("vats/top_up", { workshop_id, id: vats[0].id, dye: { red: 1, yellow: 0, blue: 0 } })
  }

  const standings = () => admin("standings/list", { workshop_id })
  const rows = async () => (await standings()).map(it => `${it.name} ${it.poured}`)
  assert.deepEqual(await rows(), ["Fay 6", "Sam 6", "Sam 6", "\u3164 6"])

  // Fay can be let back though she couldn't join today, and one Sam goes without the other.
  const [fay, sam] = await standings()
  for (const { id } of [fay, sam]) await admin("removals/remove", { workshop_id, person_id: id })
  await admin("removals/let_back", { workshop_id, person_id: fay.id })
  assert.deepEqual(await rows(), ["Fay 6", "Sam 6", "\u3164 6"])

  const invite = who => admin("people/invite", { name: "Sam", email: `${who}@example.com`, role: "apprentice" })
  await invite("sam3")
  await assert.rejects(invite("sam4"), /That name is taken/)
}

// Commit 386ed74 saved this, before turns. Fay opened Monday and loaded the starter set. Ann and Bo
// joined, and Ann took a cloth for Midnight.
async function checkBeforeTurns() {
  const [ann, bo] = [await signedIn("ann"), await signedIn("bo")]
  const [{ id: workshop_id, vats }] = await ann("workshops/list")
  const midnight = async () => (await ann("orders/list", { workshop_id })).find(it => it.name === "Midnight")
  const [order_id, vat_id] = [(await midnight()).id, vats[2].id]

  for (const player of [ann, bo]) {
    const id = await player("cloths/start", { workshop_id, order_id })
    const { revision } = await player("vats/top_up", { workshop_id, id: vat_id, dye: { red: 0, yellow: 0, blue: 40 } })
    const seen = { id, order_id, dye: { red: 0, yellow: 0, blue: 0 } }
    await player("dips/make", { workshop_id, seen, dip: { vat_id, revision, minutes: 10 } })
    await assert.rejects(player("queues/join", { workshop_id, vat_id }), /Nobody takes turns/)
  }

  const line = await ann("cloths/all", { workshop_id })
  assert.deepEqual(line.map(it => `${it.owner} ${it.dye.blue} ${it.lacks_reservation}`), ["Bo 40 false", "Ann 40 false", "Ann 0 false"])
  assert.deepEqual((await midnight()).reserved_by, [])
  assert.deepEqual(await ann("queues/list", { workshop_id }), [])
  assert.equal((await ann("workshops/summary", { id: workshop_id })).turn_seconds, undefined)
}

// Commit 705c3bb saved this, before an order's total could change. Fay opened Tuesday without turns
// and loaded the starter set, and Ann and Bo joined.
async function checkBeforeTotals() {
  const [fay, ann, bo] = [await signedIn("fay"), await signedIn("ann"), await signedIn("bo")]
  const [{ id: workshop_id }] = await fay("workshops/list")
  const rosePink = async () => (await fay("orders/list", { workshop_id })).find(it => it.name === "Rose pink")
  const order_id = (await rosePink()).id
  const red = red => ({ red, yellow: 0, blue: 0 })

  // Returns the cloth as it should then be.
  async function dip(player, drawn) {
    const id = await player("cloths/start", { workshop_id, order_id })
    const [{ id: vat_id, revision }] = await player("vats/list", { workshop_id })
    await player("dips/make", { workshop_id, seen: { id, order_id, dye: red(0) }, dip: { vat_id, revision, minutes: 3 } })
    return { id, order_id, dye: red(drawn) }
  }

  const [hers, his] = [await dip(ann, 20), await dip(bo, 18)]
  await ann("cloths/hand_in", { workshop_id, seen: hers })

  const change = (was, now) => fay("orders/change_wanted", { workshop_id, id: order_id, total: { was, now } })
  for (const total of [0, 61]) await assert.rejects(change(4, total), /Ask for 1 to 60 cloths/)
  await change(4, 1)
  assert.equal((await rosePink()).status, "filled")
  await assert.rejects(bo("cloths/hand_in", { workshop_id, seen: his }), /has been filled/)

  await change(1, 2)
  await bo("cloths/hand_in", { workshop_id, seen: his })
  assert.deepEqual((await fay("standings/list", { workshop_id })).map(it => `${it.name} ${it.coins}`), ["Ann 2", "Bo 2"])
}

async function serve(data, check) {
  mkdirSync(data, { mode: 0o700 })
  execFileSync("tar", ["-xzf", `${import.meta.dirname}/data/${data}.tar.gz`, "-C", data])

  // Inviting needs the mail settings, though nothing here reads the mail.
  const mail = { SMTP: `127.0.0.1:${Number(PORT) + 1}`, MAIL_FROM: "app@example.com", SITE_URL: "https://app.example" }
  const server = spawn(PROGRAM, { env: { ...process.env, ...mail, DATA: data, DATA_THERE: "1" }, stdio: "inherit" })
  const exited = once(server, "exit")
  try {
    for (let tries = 0; !(await fetch(`${site}/healthz`).then(it => it.ok, () => false)); tries++) {
      assert(tries < 300 && server.exitCode === null, "The server didn't start.")
      await sleep(100)
    }

    await check()
  } finally {
    server.kill()
    await exited
  }
}

await serve("before-names", checkBeforeNames)
await serve("before-turns", checkBeforeTurns)
await serve("before-totals", checkBeforeTotals)
