import test_tabs { css }
import server/scenarios { TestClient, anonymous, checkpoint, wait }
import ./account { email_of, mailed_code, sign_up, signed_in }
import ./main { play }
import ./people
import ./reset
import ./roles { Role }
import ./scenes { new_game }
import ./workshops

// Returns someone whom the admin has invited, and their account's id. Their address is made from
// `login`, or else from their name.
pub fn invited(name: Str, role: Role = :apprentice, login: Str? = none) -> (TestClient, Text) {
  (admin, since, who) = (signed_in("admin"), checkpoint(), login else name)
  admin.send(Server.people.invite(name, email_of(who), role))
  anonymous().send(Server.reset.set_password(mailed_code(who, since), "a-password"))
  (signed_in(who), id_of(admin, who))
}

pub fn id_of(staff: TestClient, name: Str) -> Text {
  everyone = staff.send(Server.people.list())
  copy (everyone.first_where(it => it.email == email_of(name)) else panic("not listed")).id
}

test "an admin invites someone as a foreman, demotes them, and disables them"
    with scenarios, test_tabs {
  play(() => {
    (office, since) = (signed_in("admin").open_tab("/account"), checkpoint())
    office.click("People")
    office.type("Their name", "ann")
    office.type("Their email", "ann@example.com")
    office.type("Their role", "foreman")
    office.click("Invite")
    anonymous().send(Server.reset.set_password(mailed_code("ann", since), "a-password"))

    ann = signed_in("ann")
    expect ann.send(Server.people.list()).size == 2
    office.click("Make ann@example.com apprentice")
    expect ann.send(Server.people.list()) fails e and e.kind is :forbidden
    office.click("Disable ann@example.com")
    expect ann.send(Server.people.list()) fails e and e.kind is :signed_out
  })
}

test "staff can't give a role, or change their equals or an admin" with scenarios {
  play(() => {
    ((ann, _), _) = (invited("ann", :foreman), invited("bo", :foreman))
    inviting = Server.people.invite("cy", "cy@example.com", :foreman)
    expect ann.send(inviting) fails e and e.kind is :forbidden
    signed_in("admin").send(inviting)
    for person in ann.send(Server.people.list()) {
      expect ann.send(Server.people.set_disabled(person.id, true)) fails e and e.kind is :forbidden
      expect ann.send(Server.people.withdraw(person.id)) fails e and e.kind is :forbidden
    }
  })
}

test "an admin can disable another, even the first, but not themselves" with scenarios {
  play(() => {
    ((ann, ann_id), first) = (invited("ann", :admin), signed_in("admin"))
    ann.send(Server.people.set_disabled(id_of(ann, "admin"), true))
    expect first.send(Server.people.list()) fails e and e.kind is :signed_out
    expect ann.send(Server.people.set_disabled(ann_id, true)) fails e and e.kind is :forbidden
  })
}

test "a foreman who is playing can't disable a rival, but still invites" with scenarios, test_tabs {
  play(() => {
    (game, gus) = (new_game(), invited("Gus", :foreman).0)
    (ann, ann_id) = (game.apprentice("Ann"), id_of(gus, "Ann"))
    gus.send(Server.workshops.join(game.id))
    tab = gus.open_tab("/people")
    expect tab.count(css(".list button")) == 0
    expect gus.send(Server.people.set_disabled(ann_id, true)) fails e and e.kind is :forbidden
    expect ann.send(Server.account.my_name()) == "Ann"

    tab.type("Their name", "Dee")
    tab.type("Their email", "dee@example.com")
    tab.click("Invite")
    expect tab.texts(css(".list button")) == ["Delete"]
    tab.click("Delete dee@example.com")
    expect not tab.has_text(css(".list"), "Dee")
  })
}

test "an admin disables and enables an apprentice, and a foreman can't undo it"
    with scenarios, test_tabs {
  play(() => {
    ((ann, ann_id), (gus, _)) = (invited("Ann"), invited("Gus", :foreman))
    office = signed_in("admin").open_tab("/people")
    office.click("Disable ann@example.com")
    expect gus.send(Server.people.set_disabled(ann_id, false)) fails e and e.kind is :forbidden
    expect ann.send(Server.account.my_name()) fails e and e.kind is :signed_out
    tab = gus.open_tab("/people")
    expect tab.is_visible("apprentice, disabled") and tab.count(css(".list button")) == 0

    office.click("Enable ann@example.com")
    expect signed_in("Ann").send(Server.account.my_name()) == "Ann"
  })
}

test "only an admin deletes an invitation that's disabled" with scenarios, test_tabs {
  play(() => {
    (fay, admin) = (invited("Fay", :foreman).0, signed_in("admin"))
    inviting = Server.people.invite("Dee", "dee@example.com", :apprentice)
    fay.send(inviting)
    (office, tab) = (admin.open_tab("/people"), fay.open_tab("/people"))
    office.click("Disable dee@example.com")
    wait(3s)
    expect fay.send(Server.people.withdraw(id_of(fay, "Dee"))) fails e and e.kind is :forbidden
    expect tab.is_visible("apprentice, invited, disabled") and tab.count(css(".list button")) == 0
    expect fay.send(inviting) fails e and e.kind is :invalid
    expect fay.send(Server.people.invite("Dee", "other@example.com", :apprentice)) fails e
      and e.kind is :invalid

    wait(3s)
    expect office.is_visible("apprentice, invited, disabled")
    office.click("Delete dee@example.com")
    fay.send(inviting)
    wait(3s)
    expect tab.is_visible("apprentice, invited")
    tab.click("Delete dee@example.com")
    expect not tab.has_text(css(".list"), "Dee")
  })
}

// All that a foreman can try on Dee's account, even with her mail to hand.
type Attempt =
  | withdraw
  | enable
  | set_role
  | invite(in_capitals: Bool)
  | use_link
  | ask_for_link
  | sign_up

fn attempt(fay: TestClient, what: Attempt, id: Text, link: Text) {
  match what {
    :withdraw => _ = fay.post_call(Server.people.withdraw(id))
    :enable => _ = fay.post_call(Server.people.set_disabled(id, false))
    :set_role => _ = fay.post_call(Server.people.set_role(id, :apprentice))
    :invite(in_capitals) => {
      email = if in_capitals { "DEE@example.com" } else { "dee@example.com" }
      _ = fay.post_call(Server.people.invite("Deirdre", email, :apprentice))
    }
    :use_link => _ = fay.post_call(Server.reset.set_password(link, "a-password"))
    :ask_for_link => _ = fay.post_call(Server.reset.send_link("dee@example.com"))
    :sign_up => {
      since = checkpoint()
      _ = fay.post_call(Server.account.join("Deirdre", "dee@example.com", "a-password", none))
      wait(20s)
      if since.outgoing_calls("MAIL dee@example.com").is_empty() { return }
      _ = sign_up("dee", "Deirdre", mailed_code("dee", since))
    }
  }
}

test "nothing that a foreman does lifts an admin's disabling" (
  has_accepted: Bool,
  attempts: [Attempt; 5],
) with scenarios {
  play(() => {
    (fay, admin, since) = (invited("Fay", :foreman).0, signed_in("admin"), checkpoint())
    fay.send(Server.people.invite("Dee", "dee@example.com", :apprentice))
    (id, link) = (id_of(admin, "Dee"), mailed_code("dee", since))
    if has_accepted {
      anonymous().send(Server.reset.set_password(link, "a-password"))
    }

    admin.send(Server.people.set_disabled(id, true))
    everyone = admin.send(Server.people.list())
    for what in attempts {
      attempt(fay, what, id, link)
      expect admin.send(Server.people.list()) == everyone
    }

    expect anonymous().send(Server.account.sign_in("dee@example.com", "a-password")) fails _
  })
}
