// These call the server directly, as anyone could. The bench's tests dip through the page.
import tasks
import server/scenarios { kill, start }
import ./account { joined }
import ./main { play }
import ./scenes { madder_game }
import ./standings
import ./workshops

with scenarios

test "each dip weakens the bath for whoever comes next" {
  play(() => {
    game = madder_game()
    (ann, bo) = (game.apprentice("Ann"), game.apprentice("Bo"))
    (anns, bos) = (game.start(ann, "Rose"), game.start(bo, "Rose"))
    game.dip(ann, anns, "Madder", 10)
    game.dip(bo, bos, "Madder", 10)
    expect game.cloth(anns).dye == Dye { red: 50 } and game.cloth(anns).verdict == :matches
    expect game.cloth(bos).dye == Dye { red: 25 } and game.cloth(bos).verdict == :needs_more
    expect game.vat("Madder").bath == Dye { red: 25 }
  })
}

test "a dip is refused with the new bath after someone else's top-up or dip" {
  play(() => {
    game = madder_game()
    (ann, bo) = (game.apprentice("Ann"), game.apprentice("Bo"))
    cloth = game.start(ann, "Rose")
    planned = game.plan_dip(cloth, "Madder", 10)
    game.top_up(bo, "Madder", Dye { blue: 8 })
    expect ann.send(planned) is :refused(vat)
      and vat.bath == Dye { red: 100, blue: 8 }
      and vat.changed_by == "Bo"

    replanned = game.plan_dip(cloth, "Madder", 10)
    game.dip(bo, game.start(bo, "Rose"), "Madder", 10)
    expect ann.send(replanned) is :refused(vat) and vat.bath == Dye { red: 50, blue: 4 }
    expect game.cloth(cloth).dye.is_empty()
  })
}

test "a bath that was changed and changed back still counts as changed" {
  play(() => {
    game = madder_game()
    (ann, bo) = (game.apprentice("Ann"), game.apprentice("Bo"))
    planned = game.plan_dip(game.start(ann, "Rose"), "Madder", 10)
    game.dip(bo, game.start(bo, "Rose"), "Madder", 10)
    game.top_up(bo, "Madder", Dye { red: 50 })
    expect ann.send(planned) is :refused(vat) and vat.bath == Dye { red: 100 }
  })
}

test "five apprentices dip at once in the bath that they all saw, and one gets it" {
  play(() => {
    simulate(only: [], () => {
      game = madder_game()
      people = ["Ann", "Bo", "Cy", "Di", "Ed"].map(name => game.apprentice(name))
      ids = people.map(person => game.start(person, "Rose"))
      plans = ids.map(id => game.plan_dip(id, "Madder", 10))
      outcomes = tasks.map_index(people.size, i => people[i].send(plans[i]))
      expect outcomes.count(it => it is :refused(vat) and vat.bath == Dye { red: 50 }) == 4
      expect ids.map(id => game.cloth(id).dye.red).sorted() == [0, 0, 0, 0, 50]
    })
  })
}

test "a dip, a top-up, a replacement and the closing come at once, and none is half made" {
  earliest = each(0..4)
  play(() => {
    game = madder_game()
    (ann, bo, vat) = (game.apprentice("Ann"), game.apprentice("Bo"), game.vat("Madder"))
    cloth = game.start(ann, "Rose")
    planned = game.plan_dip(cloth, "Madder", 10)
    simulate(only: [], () => {
      replies = tasks.map_index(4, i => {
        if i != earliest { _ = tasks.sleep(1ms) }
        match i {
          0 => ann.post_call(planned)
          1 => bo.post_call(Server.vats.top_up(game.id, vat.id, Dye { blue: 8 }))
          2 => game.fay.post_call(Server.vats.replace_bath(game.id, vat.id, Seen.of(1), Dye {
            yellow: 7,
          }))
          else => game.fay.post_call(Server.workshops.close(game.id))
        }
      })

      has_dipped = replies[0].contains("dipped")
      [_, has_poured, has_replaced, has_closed] =
        replies.map(it => it.status() == 200) else panic("four")
      expect has_closed and not (has_dipped and has_replaced)
      for i, reply in replies {
        is_overtaken = i == 2 and reply.contains("has changed since you looked")
        expect reply.status() == 200 or reply.contains("This workshop has closed.") or is_overtaken
      }

      // A dip or a replacement only counts if it came before the top-up, so neither takes its blue.
      first = if has_dipped {
        Dye { red: 50 }
      } else if has_replaced {
        Dye { yellow: 7 }
      } else {
        vat.bath
      }

      ledger = game.fay.send(Server.standings.ledger(game.id))
      expect ledger.poured == Dye { blue: if has_poured { 8 } else { 0 } }
      expect ledger.in_vats == first.plus(ledger.poured)
      expect ledger.in_cloth == Dye { red: if has_dipped { 50 } else { 0 } }
      expect ledger.drained == Dye { red: if has_replaced { 100 } else { 0 } }
      expect game.fay.send(Server.logbook.page(game.id, none)).entries.size
        == 1 + [has_dipped, has_poured, has_replaced].count(it => it)
    })
  })
}

test "a dip is refused if the cloth was dipped elsewhere meanwhile, as from another device" {
  play(() => {
    game = madder_game()
    game.set_up("Kermes", :hot, Dye { red: 40 })
    ann = game.apprentice("Ann")
    cloth = game.start(ann, "Rose")
    planned = game.plan_dip(cloth, "Madder", 10)
    game.dip(ann, cloth, "Kermes", 10)
    expect ann.send(planned) fails e and e.message.contains("That cloth has changed")
  })
}

test "a dip that could do no good is refused" {
  play(() => {
    game = madder_game()
    game.set_up("Dregs", :cool, Dye { red: 40 })
    ann = game.apprentice("Ann")
    (pale, dark) = (game.start(ann, "Rose"), game.start(ann, "Rose"))
    expect game.dip(ann, pale, "Dregs", 1) fails e and e.message.contains("would draw no dye")

    game.dip(ann, dark, "Madder", 30)
    expect game.cloth(dark).verdict == :too_dark
    expect game.dip(ann, dark, "Madder", 5) fails e and e.message.contains("already too dark")

    game.fay.send(Server.orders.withdraw(game.id, game.order("Rose").id))
    expect game.dip(ann, pale, "Madder", 5) fails e and e.message.contains("has been withdrawn")
  })
}

test "nobody dips someone else's cloth" {
  play(() => {
    game = madder_game()
    planned = game.plan_dip(game.start(game.apprentice("Ann"), "Rose"), "Madder", 10)
    for other in [game.apprentice("Bo"), joined("Mal"), copy game.fay] {
      expect other.send(planned) fails e and e.kind is :forbidden
    }
  })
}

test "a dip is made once, even if the server crashes or its disk fails" {
  play(() => {
    game = madder_game()
    ann = game.apprentice("Ann")
    cloth = game.start(ann, "Rose")
    planned = game.plan_dip(cloth, "Madder", 10)
    same_call = ann.with_header("idempotency-key", "first-dip")
    _ = simulate(() => same_call.post_call(planned))
    expect same_call.send(planned) is :dipped(drawn, _) and drawn == Dye { red: 50 }
    expect game.cloth(cloth).dye == Dye { red: 50 } and game.vat("Madder").bath == Dye { red: 50 }
  })
}

test "a restart doesn't make an old look at a vat good again" {
  play(() => {
    game = madder_game()
    (ann, bo) = (game.apprentice("Ann"), game.apprentice("Bo"))
    planned = game.plan_dip(game.start(ann, "Rose"), "Madder", 10)
    game.top_up(bo, "Madder", Dye { red: 1 })
    kill()
    start([])
    expect ann.send(planned) is :refused(vat) and vat.bath == Dye { red: 101 }
  })
}
