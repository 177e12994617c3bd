import tasks
import test_tabs { css, open_tab, role }
import server/scenarios { anonymous, becomes_true, checkpoint, wait }
import ./account
import ./board
import ./detail
import ./main { play }
import ./reset
import ./roles { Role }
import ./helpers/accounts {
  Decision, decide, decision, id_of, invitation, invited, joined, mechanic, rider, signed_in,
  withdrawal,
}
import ./helpers/inbox { mailed_code }
import ./helpers/page { join_by_form }
import ./helpers/story { offer, shared_problem, verdict_on }

test "a decision on an account is taken just when there's been none on it since its screen was drawn" (
  first: Decision,
  late: Decision,
  meanwhile: Decision,
) with scenarios {
  play(() => {
    ((_, id), admin) = (invited("nour"), signed_in("admin"))
    decide(admin, id, first)
    (held_up, is_about_another) = (decision(admin, id, late), each(false, true))
    decide(admin, if is_about_another { invited("omar").1 } else { copy id }, meanwhile)
    newer = admin.send(Server.people.list()).people
    if is_about_another {
      _ = admin.send(held_up)
    } else {
      expect admin.send(held_up) fails e and e.code == "changed_elsewhere"
      expect admin.send(Server.people.list()).people == newer
    }
  })
}

test "a coordinator invites another, demotes them, and disables them" with scenarios, test_tabs {
  play(() => {
    (office, since) = (signed_in("admin").open_tab("/account"), checkpoint())
    office.click("People")
    office.click("Invite someone")
    office.type("Their name", "ann")
    office.type("Their email", "ann@example.com")
    office.type("Their role", "coordinator")
    office.click("Invite")
    anonymous().send(Server.reset.set_password(mailed_code("ann", since), "a-password"))

    ann = signed_in("ann")
    expect ann.send(Server.people.list()).people.size == 2
    office.click("Change ann@example.com")
    office.click(role(:menuitemradio, "Rider"))
    expect ann.send(Server.people.list()) fails e and e.kind is :forbidden
    office.click("Change ann@example.com")
    office.click("Disable this account")
    expect ann.send(Server.people.list()) fails e and e.kind is :signed_out
  })
}

test "a coordinator confirms one newcomer and turns another away" with scenarios, test_tabs {
  play(() => {
    (nour, mal, _) = (joined("nour"), joined("mal"), mechanic("musa"))
    office = signed_in("admin").open_tab("/")
    office.click("People (2)")
    office.click("Confirm as a rider: nour@example.com")
    wait(2s)
    office.click("Turn away: mal@example.com")
    expect office.is_visible(role(:link, "People")) and office.count(css("#newcomers")) == 0
    expect office.texts(css("tbody strong")) == ["Coordinator", "mal", "musa", "nour"]
    expect office.texts(css("tbody .row > *"))
      == ["Coordinator", "Waiting to be confirmed", "Disabled", "Mechanic", "Rider"]
    expect nour.send(Server.account.me()).role is :rider
    expect mal.send(Server.account.me()) fails e and e.kind is :signed_out
  })
}

test "a newcomer sees no problems until they're confirmed, and then their page opens"
    with scenarios, test_tabs {
  play(() => {
    _ = shared_problem([rider("amal")], "Sand")
    (tab, admin) = (open_tab("/"), signed_in("admin"))
    expect tab.is_visible("Riders say when it's fixed")
    join_by_form(tab, "nour")
    expect tab.is_visible("You've joined") and not tab.received_text().contains("Sand")
    expect tab.count(css(".brand")) == 1
    decide(admin, id_of(admin, "nour"), :make(:rider))
    expect becomes_true(30s, () => tab.is_visible("I have this too: Sand"))
  })
}

// Otherwise a mechanic could add riders who would vote for them, or disable those who wouldn't.
test "a mechanic can't invite, confirm or disable anyone" with scenarios {
  play(() => {
    (musa, (_, amal_id), _) = (mechanic("musa"), invited("amal"), joined("nour"))
    admin = signed_in("admin")
    nour_id = id_of(admin, "nour")
    expect musa.send(invitation(admin, "cy", "cy@example.com", :rider)) fails e
      and e.kind is :forbidden
    expect musa.send(decision(admin, nour_id, :make(:rider))) fails e and e.kind is :forbidden
    expect musa.send(decision(admin, amal_id, :disable)) fails e and e.kind is :forbidden
  })
}

test "a coordinator can disable another, even the first, but not themselves" with scenarios {
  play(() => {
    ((ann, ann_id), first) = (invited("ann", :coordinator), signed_in("admin"))
    decide(ann, id_of(ann, "admin"), :disable)
    expect first.send(Server.people.list()) fails e and e.kind is :signed_out
    expect decide(ann, ann_id, :disable) fails e and e.kind is :forbidden
  })
}

test "a coordinator can't change their own role, whether or not there's another" with scenarios {
  play(() => {
    admin = signed_in("admin")
    if each(false, true) { _ = invited("ann", :coordinator) }
    for given in [Role.rider, :mechanic, :newcomer] {
      expect decide(admin, id_of(admin, "admin"), :make(given)) fails e and e.kind is :forbidden
      expect admin.send(invitation(admin, "Me", "admin@example.com", given)) fails e
        and e.code == "taken"
      expect admin.send(Server.account.me()).role is :coordinator
    }
  })
}

test "when two coordinators demote each other at once, one is left" with scenarios {
  play(() => {
    both = [signed_in("admin"), invited("ann", :coordinator).0]
    demotions = ["ann", "admin"].map(name => decision(both[0], id_of(both[0], name), :make(:rider)))
    simulate(only: [], () => {
      _ = tasks.map_index(2, i => both[i].post_call(demotions[i]))
      expect both.count(it => it.send(Server.account.me()).role is :coordinator) == 1
    })
  })
}

test "withdrawing an invitation ends its link, and frees its address" with scenarios, test_tabs {
  play(() => {
    (admin, since) = (signed_in("admin"), checkpoint())
    admin.send(invitation(admin, "Amal", "amal@example.com", :mechanic))
    admin.send(invitation(admin, "Bilal", "bilal@example.com", :rider))
    (amals_code, bilals_code) = (mailed_code("amal", since), mailed_code("bilal", since))

    office = admin.open_tab("/people")
    expect office.texts(css("tbody .badge")) == ["Invited", "Invited"]
    office.click("Change amal@example.com")
    office.click("Withdraw the invitation")
    expect office.texts(css("tbody strong")) == ["Bilal", "Coordinator"]
    expect anonymous().send(Server.reset.set_password(amals_code, "a-password")) fails e
      and e.kind is :invalid
    anonymous().send(Server.reset.set_password(bilals_code, "a-password"))

    // Whoever has that address next doesn't get the role that the invitation gave.
    expect joined("amal").send(Server.account.me()).role is :newcomer
  })
}

test "an invitation that has been accepted can't be withdrawn" with scenarios {
  play(() => {
    ((amal, amal_id), admin) = (invited("Amal"), signed_in("admin"))
    expect admin.post_call(withdrawal(admin, amal_id)).status() == 409
    expect amal.send(Server.account.me()).name == "Amal"
  })
}

test "a rider whose account is enabled again can sign in, and has their vote back"
    with scenarios, test_tabs {
  play(() => {
    ((amal, amal_id), admin) = (invited("amal"), signed_in("admin"))
    sand = shared_problem([copy amal], "Sand")
    offer(mechanic("musa"), sand)
    decide(admin, amal_id, :disable)
    expect anonymous().send(Server.account.sign_in("amal@example.com", "a-password")) fails e
      and e.kind is :forbidden

    office = admin.open_tab("/people")
    expect office.texts(css("tbody .badge")) == ["Disabled"]
    office.click("Change amal@example.com")
    office.click("Enable this account")
    expect office.texts(css("tbody .badge")) == []
    expect admin.send(Server.detail.of(sand.id)).backers.map(it => it.is_rider) == [true]

    // Her old session stays ended, since a lost phone may be why she was disabled.
    expect amal.send(Server.account.me()) fails e and e.kind is :signed_out
    signed_in("amal").send(verdict_on(sand, :worked))
    expect admin.send(Server.board.solved()).size == 1
  })
}
