// A piece that has no roots yet, through all the routes that it meets.
import keys
import sql
import server/scenarios
import ./scenes {
  Trio, bad_field_in, conflict_in, ids_at, join_household, look_up, organizer, race, refusal_of,
  rooting, spare, with_server, with_upgraded_server,
}

with scenarios
with keys.Keys, KeyChecks = scenes.fake_keys()

test "a rooting plant makes no keeper and no clash, until its household says that it has rooted" {
  with_server(() => {
    Trio { conti, galli, a, .. } = Trio()
    own = conti.record("cutting", a, rooting)
    expect own.status() == 201 and own.text_at("status") == "rooting"
    other = galli.grow("cutting", a, `"variety":"Gorizia",` + rooting)
    expect ids_at("/plants?status=rooting") == [own.int_at("id"), other]
    expect look_up("/plants/{other}").json_at("line")
      == `{"safety":"at_risk","identified_as":"Arp","has_clash":false}`
    expect look_up("/lines/{a}").int_at("living_plants") == 1

    expect conti.root(other).status() == 404 and conti.root(99).status() == 404
    expect organizer().put("/plants/{other}/rooted", "").status() == 403
    rooted = galli.root(other)
    expect rooted.status() == 200 and rooted.text_at("status") == "alive"
    expect galli.root(other).body == rooted.body
    expect look_up("/plants/{other}").json_at("line")
      == `{"safety":"safe","identified_as":"Arp","has_clash":true}`
  })
}

test "only a cutting or a division starts out rooting, and it can't be spared" {
  with_server(() => {
    Trio { galli, a, .. } = Trio()
    expect bad_field_in(galli.record("sowing", a, rooting)) == "is_rooting"
    expect bad_field_in(galli.record("acquired", more: rooting)) == "is_rooting"
    expect conflict_in(galli.record("cutting", a, "{rooting},{spare}")) == "not_alive"
    expect galli.record("cutting", a).text_at("status") == "alive"
    expect galli.record("sowing", a, `"is_rooting":false`).text_at("status") == "alive"
    path = "/plants/{galli.grow("division", a, rooting)}"
    expect conflict_in(galli.client.patch(path, `{"can_spare":true}`)) == "not_alive"
  })
}

test "an edit, a correction, an identification or an offspring doesn't root a piece" {
  with_server(() => {
    Trio { rossi, conti, galli, a, d } = Trio()
    piece = galli.grow("cutting", a, rooting)
    path = "/plants/{piece}"
    expect galli.client.patch(path, `{"label":"Sprig"}`).text_at("status") == "rooting"
    expect galli.client.patch(path, `{"has_rooted":true}`).status() == 400
    expect galli.revive(piece).text_at("status") == "rooting"
    expect conti.identify(piece, "Arp").status() == 200
    offspring = rossi.grow("cutting", piece, spare)
    expect look_up("/plants/{d}/replacements").json_at("items.1.via")
      == "[{offspring},{piece},{a},{d}]"

    expect galli.correct(piece, "sowing", a).text_at("status") == "rooting"
    expect look_up("/lines/{piece}").json_at("keepers") == "[{rossi.household_id}]"
  })
}

test "undoing a death or a departure brings a piece back with just the roots that it had" {
  with_server(() => {
    Trio { galli, a, .. } = Trio()
    piece = galli.grow("cutting", a, rooting)
    path = "/plants/{piece}"
    for status in ["rooting", "alive"] {
      galli.leave()
      expect look_up(path).text_at("status") == "departed"
      galli.come_back()
      expect look_up(path).text_at("status") == status

      galli.lose(piece)
      expect conflict_in(galli.root(piece)) == "not_alive"
      galli.leave()
      galli.come_back()
      expect look_up(path).text_at("status") == "dead"
      expect galli.revive(piece).text_at("status") == status
      expect galli.root(piece).status() == 200
    }
  })
}

test "a piece that roots just as it dies has roots exactly if that was accepted" {
  with_server(() => {
    Trio { galli, a, .. } = Trio()
    piece = galli.grow("cutting", a, rooting)
    (rooted, _) = race(() => galli.root(piece), () => galli.lose(piece))
    expect rooted.status() == 200 or conflict_in(rooted) == "not_alive"
    expect look_up("/plants/{piece}").text_at("status") == "dead"
    expect galli.revive(piece).text_at("status")
      == if rooted.status() == 200 { "alive" } else { "rooting" }
  })
}

test "the database refuses a living plant that hasn't rooted, and a rooting one that has" {
  with_server(() => {
    Trio { galli, a, .. } = Trio()
    piece = galli.grow("cutting", a, rooting)
    expect refusal_of("update plant set status = 'alive' where id = {piece}")
      == "only_the_rooted_are_alive"
    expect refusal_of("update plant set has_rooted = true where id = {piece}")
      == "only_the_rooted_are_alive"
    expect refusal_of("update plant set can_spare = true where id = {piece}")
      == "only_the_living_are_spared"
  })
}

// ## Taking "rooted" back

test "a piece that's put back to rooting makes no line safe and no loss good, until it roots" {
  with_server(() => {
    Trio { rossi, conti, galli, a, d } = Trio()
    n = rossi.receive(rossi.get_promise(conti, a, to_replace: d))
    path = "/plants/{n}"
    expect rossi.root(n).status() == 200 and rossi.client.patch(path, "\{{spare}}").status() == 200
    _ = galli.ask(n)
    expect look_up("/lines/{a}").text_at("safety") == "safe"
    expect look_up("/plants/{d}").int_at("replaced_by") == n
    requests = look_up("/requests")
    expect requests.text_at("items.0.status") == "received"
    expect requests.text_at("items.1.status") == "asked"

    undone = rossi.unroot(n)
    expect undone.status() == 200 and undone.text_at("status") == "rooting"
    expect undone.json_at("can_spare") == "false"
    for _ in 0..2 {
      line = look_up("/lines/{a}")
      expect line.text_at("safety") == "at_risk"
      expect line.json_at("keepers") == "[{conti.household_id}]"
      expect line.json_at("rescuers") == "[{rossi.household_id},{galli.household_id}]"
      expect look_up("/plants/{d}").json_at("replaced_by") == "null"
      expect ids_at("/plants/{d}/replacements", "plant.id") == [a]
      expect look_up("/requests").body == requests.body
      expect rossi.unroot(n).body == undone.body
    }

    rossi.lose(n)
    expect rossi.revive(n).text_at("status") == "rooting"
    rossi.leave()
    rossi.come_back()
    expect look_up(path).text_at("status") == "rooting"
    expect rossi.root(n).json_at("can_spare") == "false"
    expect look_up("/lines/{a}").text_at("safety") == "safe"
    expect look_up("/plants/{d}").int_at("replaced_by") == n
  })
}

test "only its household puts a plant back to rooting, and only a living cutting or division" {
  with_server(() => {
    Trio { rossi, conti, galli, a, d } = Trio()
    (l, s) = (rossi.grow(each("cutting", "division"), a), rossi.grow("sowing", a))
    g = galli.grow("cutting", l)
    before = look_up("/plants").body
    expect conti.unroot(l).status() == 404 and rossi.unroot(99).status() == 404
    expect organizer().delete("/plants/{l}/rooted").status() == 403
    expect conflict_in(rossi.unroot(d)) == "not_alive"
    expect conflict_in(rossi.unroot(s)) == "not_a_piece"
    expect conflict_in(conti.unroot(a)) == "not_a_piece"
    expect look_up("/plants").body == before

    expect rossi.unroot(l).text_at("status") == "rooting"
    offspring = look_up("/plants/{g}")
    expect offspring.text_at("status") == "alive" and offspring.int_at("parent_id") == l
    line = look_up("/lines/{a}")
    expect line.text_at("safety") == "safe"
    expect line.json_at("keepers") == "[{conti.household_id},{galli.household_id}]"

    sown = rossi.correct(l, "sowing", a)
    expect sown.text_at("status") == "rooting" and rossi.unroot(l).body == sown.body
    rossi.lose(s)
    expect conflict_in(rossi.unroot(s)) == "not_alive"
  })
}

test "a plant that's spared just as it's put back to rooting ends up rooting, and isn't offered" {
  with_server(() => {
    Trio { galli, a, d, .. } = Trio()
    piece = galli.grow("cutting", a)
    path = "/plants/{piece}"
    partner = join_household("Gina", galli.household_id)
    (offer, undone) =
      race(() => partner.client.patch(path, "\{{spare}}"), () => galli.unroot(piece))
    expect undone.status() == 200
    expect offer.status() == 200 or conflict_in(offer) == "not_alive"
    after = look_up(path)
    expect after.text_at("status") == "rooting" and after.json_at("can_spare") == "false"
    expect ids_at("/plants/{d}/replacements", "plant.id") == [a]
  })
}

test "plants from a database that had no `has_rooted` have rooted, even the dead and departed" {
  old_rows: Sql = """
    insert into household (name, neighborhood, contact, has_room, has_left)
    values ('Rossi', 'Isola', 'rossi', true, false), ('Conti', 'Isola', 'conti', false, true);
    insert into plant
      (household_id, label, origin, parent_id, inherited_line_id, can_spare, status, died_on)
    values (2, 'A', 'acquired', null, null, false, 'departed', null),
      (1, 'D', 'cutting', 1, 1, false, 'dead', '2026-01-01')
    """

  with_upgraded_server("has_rooted", old_rows, () => {
    (rossi, conti) = (join_household("Rossi", 1), join_household("Conti", 2))
    expect rossi.revive(2).text_at("status") == "alive"
    conti.come_back()
    expect look_up("/plants/1").text_at("status") == "alive"
  })
}
