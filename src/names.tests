// People's names: which can be given, and how they're shown to others.
import tasks
import test_tabs { css, open_tab }
import unicode
import server/scenarios { Reply, TestClient, anonymous, checkpoint, kill, start, wait }
import ../share/dye { Dye }
import ../share/limits { Allowance }
import ./account { code_for, email_of, joined, mailed_code, sign_up, signed_in }
import ./cloths
import ./logbook
import ./main { play }
import ./people { id_of, invited }
import ./removals
import ./reset
import ./scenes { madder_game }
import ./standings
import ./workshops

with scenarios

const taken = "That name is taken. Try adding a surname or an initial."
const unseen = "Enter a name that can be seen."

// UserName counts a zero-width space as blank.
const blank = "Enter a name of up to 100 characters."

// ## Which names count as the same

test "capitals, spaces and invisible characters don't make another name" {
  (one, other) = each(
    ("Sam Lee", "Sam\u{a0}\tLee\u{3000}"),
    ("Sam Lee", "\u{202e}Sam\u{ad}\u{2060} Le\u{fe0f}e\u{e0041}"),
    ("Sam Lee", "Sam\u{3164}\u{2800}\u{fff9}\u{1}Lee"),
    ("Zoë", "ZOE\u{200b}\u{308}"),
    ("Strauß", "STRAUSS"),
    ("Οδυσσέας", "ΟΔΥΣΣΈΑΣ"),
    ("İpek Işık", "ipek IŞIK"),
  )
  expect key_of(one) == key_of(other)
}

test "a letter, an accent, a digit or a stop makes another name" {
  spellings = ["Zoe", "Zoë", "Zoey", "Zoe 2", "Zoe L", "Zoe L.", "דנה", "李", "🙂"]
  expect Set.of(spellings.map(it => key_of(it))).size == spellings.size
  expect spellings.all(it => not key_of(it).is_empty())
}

// ## Giving a name

fn invite(staff: TestClient, login: Str, name: Str) -> Reply {
  staff.post_call(Server.people.invite(name, email_of(login), :apprentice))
}

fn everyone(admin: TestClient) -> List<Text> {
  admin.send(Server.people.list()).map(it => it.name).sorted()
}

fn add_sam_lee() {
  expect sign_up("sam", "Sam Lee", code_for("sam", "Sam Lee")).status() == 200
}

test "nobody signs up or is invited under a name that's taken, or that can't be seen" {
  (name, refusal) = each(
    ("Sam Lee", taken),
    ("sam lee", taken),
    (" SAM  LEE ", taken),
    ("SamLee", taken),
    ("Sam L\u{200b}ee", taken),
    ("admin", taken),
    ("\u{200b}\u{ad}", unseen),
    ("\u{a0}\u{202e}", unseen),
  )

  play(() => {
    add_sam_lee()
    (admin, code, since) = (signed_in("admin"), code_for("mal", "Mal"), checkpoint())
    expect sign_up("mal", name, code).contains(refusal)
    expect invite(admin, "dee", name).contains(refusal)
    wait(1m)
    expect everyone(admin) == ["Admin", "Sam Lee"] and since.outgoing_calls("MAIL").is_empty()
  })
}

test "someone signing up learns that a name is taken only with the code, and then corrects it"
    with test_tabs {
  play(() => {
    add_sam_lee()
    (tab, since) = (open_tab("/"), checkpoint())
    tab.click("Create an account")
    tab.type("Email", "leeds@example.com")
    tab.type("Password", "a-password")
    for (name, refusal) in [("\u{200b}", blank), ("\u{3164}", unseen)] {
      tab.type("Name", name)
      tab.click("Join")
      expect tab.is_visible(refusal) and not tab.is_visible("Code")
    }

    tab.type("Name", "sam lee")
    tab.click("Join")
    tab.type("Code", "k7qm-2x9d-ht4b")
    tab.click("Join")
    expect tab.has_text(css("form"), "That code is wrong") and not tab.is_visible(taken)

    tab.type("Code", mailed_code("leeds", since))
    tab.click("Join")
    expect tab.is_visible(taken) and tab.attribute("Name", "aria-invalid") == "true"
    tab.type("Name", "Sam Leeds")
    tab.click("Join")
    expect tab.texts(css(".own-name")) == ["Sam Leeds"]
  })
}

test "without the right code, a taken name gets the same answer as a free one" {
  code: Text? = each(none, some("k7qm-2x9d-ht4b"))
  play(() => {
    add_sam_lee()
    (free, used) = (sign_up("mal", "Mal", code), sign_up("mal", "Sam Lee", code))
    expect free.status() == used.status() and free.body == used.body
  })
}

test "someone whose sign-up is sent twice isn't told that their own name is taken" {
  play(() => {
    code = code_for("kit", "Kit")
    expect sign_up("kit", "Kit", code).status() == 200
    expect not sign_up("kit", "Kit", code).contains(taken)
  })
}

test "two people finish signing up as Kit while a third is invited, and just one gets the name" {
  earliest = each(0..4)  // With 3, nobody has a head start.
  play(() => {
    (admin, codes) = (signed_in("admin"), ["one", "two"].map(who => code_for(who, "Kit")))
    simulate(only: [], () => {
      replies = tasks.map_index(3, i => {
        if i != earliest { _ = tasks.sleep(1s) }
        match i {
          0 => sign_up("one", "Kit", codes[0])
          1 => sign_up("two", "Kit", codes[1])
          else => invite(admin, "three", "Kit")
        }
      })

      expect replies.count(it => it.contains(taken)) == 2 and everyone(admin) == ["Admin", "Kit"]
    })
  })
}

test "an invitation holds its name until it's withdrawn, and can be sent again" with test_tabs {
  play(() => {
    fay = invited("Fay", :foreman).0
    office = fay.open_tab("/people")
    for _ in 0..2 { expect invite(fay, "dee", "Dee").status() == 200 }
    expect sign_up("mal", "Dee", code_for("mal", "Dee")).contains(taken)
    office.type("Their email", "other@example.com")
    for (name, refusal) in [("\u{200b}", blank), ("Dee", taken)] {
      office.type("Their name", name)
      office.click("Invite")
      expect office.is_visible(refusal)
    }

    fay.send(Server.people.withdraw(id_of(fay, "dee")))
    office.click("Invite")
    expect office.has_text(css(".list"), "Dee (other@example.com)")
    expect everyone(fay) == ["Admin", "Dee", "Fay"]
  })
}

test "inviting someone again under a new name frees the old one, and a refusal keeps their link" {
  play(() => {
    admin = signed_in("admin")
    _ = (invite(admin, "dee", "Dee"), joined("Ann"))
    since = checkpoint()
    _ = invite(admin, "dee", "Deirdre")
    code = mailed_code("dee", since)
    expect invite(admin, "dee", "Ann").contains(taken)
    expect invite(admin, "other", "Dee").status() == 200
    anonymous().send(Server.reset.set_password(code, "a-password"))
    expect signed_in("dee").send(Server.account.my_name()) == "Deirdre"
  })
}

test "a disabled account keeps its name, after a restart too" {
  play(() => {
    (admin, (_, id)) = (signed_in("admin"), invited("Ann"))
    admin.send(Server.people.set_disabled(id, true))
    kill()
    start([])
    expect invite(admin, "mal", "Ann").contains(taken)
    expect sign_up("mal", "Ann", code_for("mal", "Ann")).contains(taken)
  })
}

test "an admin from the server's settings is added though another has the name" {
  play(() => {
    kill()
    start(["ADMIN_EMAIL=second@example.com"])
    expect everyone(signed_in("second")) == ["Admin", "Admin"]
  })
}

// ## Showing a name

// A browser draws all that follows U+202E from right to left, so 27 would read as 72.
test "a player's name can't turn the new bath's figures round" with test_tabs {
  play(() => {
    game = madder_game()
    (ann, bo) = (game.apprentice("Ann"), invited("Bo\u{202e}", :foreman, login: "bo").0)
    bo.send(Server.workshops.join(game.id))
    tab = game.bench(ann, game.start(ann, "Rose"))
    game.top_up(bo, "Madder", Dye { blue: 27 })
    wait(3s)
    expect tab.has_text(css(".changed"), "and Bo has left it with 100 red and 27 blue.")
  })
}

// The name as each call that gives one has it. A foreman can be named in every way that an
// apprentice can, and more.
fn names_shown_for(name: Str) -> List<Text> {
  (game, bo) = (madder_game(), invited(name, :foreman, login: "bo").0)
  (id, fay) = (copy game.id, copy game.fay)
  own_id = bo.send(Server.workshops.open("Tuesday", Allowance {}))
  bo.send(Server.workshops.join(id))
  overtaken = game.plan_dip(game.start(bo, "Rose"), "Madder", 10)
  game.top_up(bo, "Madder", Dye { blue: 1 })
  :refused(vat) = bo.send(overtaken) else panic("the vat has changed")
  in_play = [
    vat.changed_by,
    bo.send(Server.account.my_name()),
    game.vat("Madder").changed_by,
    fay.send(Server.workshops.list())[0].foreman,
    fay.send(Server.workshops.summary(own_id)).foreman,
    fay.send(Server.cloths.all(id))[0].owner,
    fay.send(Server.standings.list(id))[0].name,
    fay.send(Server.logbook.page(id, none)).entries[0].person,
    fay.send(Server.people.list()).first_where(it => it.email == email_of("bo"))?.name else "",
  ]

  game.remove("bo")
  in_play + [fay.send(Server.removals.list(id))[0].name]
}

// These come from Unicode's own list, and not from the code's.
fn direction_controls() -> Text {
  var all = ""
  for range in (unicode.property_ranges("Bidi_Control") else panic("it's a property")).chunks(2) {
    for code in range[0]..=range[1] { all.push_char(Char(u32(code))) }
  }

  all
}

test "a name is shown everywhere as it's spelled, with nothing that steers the text round it" {
  // The Persian name needs its invisible non-joiner.
  name = each("Bo", "Zoë O'Neil", "דנה", "علی\u{200c}رضا")
  controls = direction_controls()
  expect controls.char_count() == 12
  play(() => {
    for shown in names_shown_for("{controls}{name}{controls}") { expect shown == name }
  })
}

// The logbook saves only ids, so changing a name would rewrite it. No rule stops staff from that.
test "nothing on the People screen renames a player, or erases their name" {
  play(() => {
    game = madder_game()
    game.top_up(game.apprentice("Ann"), "Madder", Dye { blue: 1 })
    (admin, id) = (signed_in("admin"), id_of(game.fay, "Ann"))
    for staff in [game.fay, admin] {
      expect staff.send(Server.people.invite("Mal", email_of("Ann"), :apprentice)) fails e
        and e.kind is :invalid
      expect staff.send(Server.people.withdraw(id)) fails e and e.kind is :invalid
    }

    for is_disabled in [true, false] { admin.send(Server.people.set_disabled(id, is_disabled)) }
    admin.send(Server.people.set_role(id, :foreman))
    expect game.fay.send(Server.logbook.page(game.id, none)).entries[0].person == "Ann"
  })
}
