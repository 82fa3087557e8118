import test_tabs { css, open_tab, wait }
import server/scenarios { anonymous }
import ./account { join_by_form, joined }
import ./main { play }
import ./people { invited }

test "a foreman opens workshops, and an apprentice sees the newest first"
    with scenarios, test_tabs {
  play(() => {
    (office, tab) = (invited("Fay", :foreman).0.open_tab("/"), open_tab("/"))
    join_by_form(tab, "ann")
    expect tab.has_text(css("main"), "No workshop has been opened yet.")
    for name in ["Monday", "Tuesday"] {
      office.click("Open a workshop")
      office.type("Name", name)
      office.click("Open the doors")
      expect office.texts(css("h1")) == [name]
      office.click("Workshops")
    }

    wait(5s)
    expect tab.texts(css(".workshops h2")) == ["Tuesday", "Monday"]
    expect tab.has_text(css(".workshops"), "Opened by Fay")
  })
}

test "an apprentice can't open a workshop, and a visitor sees none" with scenarios, test_tabs {
  play(() => {
    ann = joined("ann")
    expect not ann.open_tab("/").is_visible("Open a workshop")
    expect ann.send(Server.workshops.open("Mine")) fails e and e.kind is :forbidden
    expect anonymous().send(Server.workshops.list()) fails e and e.kind is :signed_out
  })
}
