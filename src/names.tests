// Anyone can join under any name, and it's then shown on other people's screens.
import test_tabs { css, wait }
import server/scenarios { TestClient, anonymous, checkpoint }
import ../share/dye { Dye }
import ./account { email_of, mailed_code, signed_in }
import ./main { play }
import ./people
import ./reset
import ./scenes { madder_game }
import ./workshops

with scenarios

// Returns a foreman, who can be named in every way that an apprentice can, and more.
fn member_called(name: Str) -> TestClient {
  since = checkpoint()
  signed_in("admin").send(Server.people.invite(name, email_of("bo"), :foreman))
  anonymous().send(Server.reset.set_password(mailed_code("bo", since), "a-password"))
  signed_in("bo")
}

// A browser draws all that follows U+202E from right to left, so 27 would read as 72.
test "a player's name can't turn the new bath's figures round" with test_tabs {
  play(() => {
    game = madder_game()
    (ann, bo) = (game.apprentice("Ann"), member_called("Bo\u{202e}"))
    bo.send(Server.workshops.join(game.id))
    tab = game.bench(ann, game.start(ann, "Rose"))
    game.top_up(bo, "Madder", Dye { blue: 27 })
    wait(3s)
    expect tab.has_text(css(".changed"), "and Bo has left it with 100 red and 27 blue.")
  })
}
