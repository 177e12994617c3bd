import test_tabs { css }
import server/scenarios { checkpoint, kill, start, wait }
import ./detail
import ./main { play }
import ./helpers/accounts { Decision, decide_on, mechanic, rider, signed_in }
import ./helpers/busy { busy_workshop }
import ./helpers/inbox { mails_to }
import ./helpers/sand { Sand, sand_on_trial }
import ./helpers/story { ask, reply, verdict_on }

with scenarios

// Hadi never answered about the brakes, but that remedy has failed. Dana never answered about the
// tires, which are solved, so she has a request.
test "the workshop sees whom each open remedy is waiting for, and how to reach them"
    with test_tabs {
  play(() => {
    tab = busy_workshop().rania.open_tab("/")
    tab.click("Follow up")
    expect tab.texts(css("tbody strong")) == ["Dana", "Amal", "Omar", "Samira"]
    expect tab.texts(css("tbody .kind")) == ["Request", "Verdict", "Verdict", "Verdict"]
    expect tab.texts(css("tbody .badge"))
      == ["No answer yet", "Verdict missing", "It hasn't reached them", "Verdict missing"]
    expect tab.texts(css("tbody q")) == ["I can't get a ride to the workshop."]
    expect tab.texts(css("tbody time")) == List.filled(4, "2 days ago")
    expect tab.attribute("+962 79 555 0101", "href") == "tel:00962795550101"
    expect tab.attribute("٠٧٧ ٥٥٥ ٠٢٠٢", "href") == "tel:0775550202"
    tab.type("Search", "mafraq")
    expect tab.texts(css("tbody strong")) == ["Omar"]
  })
}

test "a later remedy waits for all of its backers, whatever they said of an earlier one"
    with test_tabs {
  play(() => {
    workshop = busy_workshop()
    remedy = workshop.retry_brakes(after_a_withdrawal: each(false, true))
    tab = workshop.musa.open_tab("/follow-up")
    tab.type("Search", "brakes")
    expect tab.texts(css("tbody strong")) == ["Amal", "Bilal", "Dana", "Hadi", "Zaid"]
    expect tab.texts(css("tbody .badge")) == List.filled(5, "Verdict missing")
    expect tab.texts(css("tbody q")) == []
      and tab.texts(css("tbody .phone")) == ["+962 79 555 0101"]

    workshop.amal.send(verdict_on(workshop.brakes, :failed, remedy: remedy))
    workshop.zaid.send(verdict_on(workshop.brakes, :worked, remedy: remedy))
    signed_in("Dana")
      .send(verdict_on(workshop.brakes, :not_reached, remedy: remedy, note: "No lift yet."))
    tab.reload()
    tab.type("Search", "brakes")
    expect tab.texts(css("tbody strong")) == ["Bilal", "Dana", "Hadi"]
    expect tab.texts(css("tbody .badge"))
      == ["Verdict missing", "It hasn't reached them", "Verdict missing"]
    expect tab.texts(css("tbody q")) == ["No lift yet."] and tab.count(css("tbody .phone")) == 0
  })
}

test "a mechanic and the coordinator are each sent the awaited backers' own phones and towns" {
  play(() => {
    workshop = busy_workshop()
    for staff in [workshop.musa, workshop.admin] {
      expect staff.send(Server.follow_up.list()).map(it => "{it.rider}, {it.phone}, {it.town}")
        == ["Dana, , ", "Amal, +962 79 555 0101, Salt", "Omar, ٠٧٧ ٥٥٥ ٠٢٠٢, Mafraq", "Samira, , "]
    }
  })
}

test "the workshop can filter for requests" with test_tabs {
  play(() => {
    Sand { eid, musa, sand, .. } = sand_on_trial()
    ask(eid, sand)
    reply(eid, sand, :not_reached, note: "No ride")
    tab = musa.open_tab("/follow-up")
    expect tab.texts(css("tbody strong")) == ["amal", "bilal", "dana", "eid"]
    tab.click("Filter by Kind")
    tab.click(css("label:has([type=checkbox])", text: "Request 1"))
    expect tab.texts(css("tbody strong, tbody .badge, tbody q, tbody .phone"))
      == ["eid", "It hasn't reached them", "No ride", "079 eid"]
  })
}

// Nothing is saved for the request that solving opens, so Sand is just as the last release left it.
test "Follow up and Solved have the open requests of those who are riders today" with test_tabs {
  play(() => {
    scene = sand_on_trial()
    Sand { amal, musa, sand, .. } = scene
    wait(1m)
    since = checkpoint()
    scene.decide(has_worked: true)
    kill()
    start([])
    wait(8 * 24h)
    expect ["amal", "bilal", "dana"].all(name => mails_to(name, since).is_empty())
    tab = musa.open_tab("/solved")
    expect scene.follow_up() == ["dana: 079 dana"] and tab.is_visible("1 rider still needs it")

    decide_on("dana", each(Decision.disable, :make(:mechanic)))
    tab.reload()
    expect scene.follow_up() == [] and tab.is_visible("No rider still needs it")

    decide_on("dana", :enable)
    decide_on("dana", :make(:rider))
    ask(amal, sand)
    tab.reload()
    expect scene.follow_up() == ["amal: 079 amal", "dana: 079 dana"]
    expect tab.is_visible("2 riders still need it")

    reply(amal, sand, :failed)
    tab.reload()
    expect scene.follow_up() == ["dana: 079 dana"] and tab.is_visible("1 rider still needs it")
    expect tab.has_text(css(".score"), "2 of 3 said that it worked")
    :solved(trial, _) = musa.send(Server.detail.of(sand.id)).progress else panic("not solved")
    expect trial.voices.map(it => it.verdict) == [:worked, :worked, none]
  })
}

test "the list says when it's empty, and isn't for riders" with test_tabs {
  play(() => {
    expect mechanic("musa").open_tab("/follow-up").is_visible("No remedy is waiting for anyone.")
    tab = rider("amal").open_tab("/")
    expect not tab.is_visible("Follow up")
    tab.visit("/follow-up")
    expect tab.is_visible("That's only for the workshop's staff.")
  })
}
