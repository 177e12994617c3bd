import test_tabs { css }
import server/scenarios
import ./account { signed_in }
import ./busy { busy_workshop }
import ./main { play }
import ./people { mechanic, rider }
import ./story { verdict_on }

with scenarios

// Hadi never answered about the brakes, or Dana about the tires, but those remedies are decided.
test "the workshop sees whom each open remedy is waiting for, and how to reach them"
    with test_tabs {
  play(() => {
    tab = busy_workshop().rania.open_tab("/")
    tab.click("Follow up")
    expect tab.texts(css("tbody strong")) == ["Amal", "Omar", "Samira"]
    expect tab.texts(css("tbody .badge"))
      == ["Verdict missing", "It hasn't reached them", "Verdict missing"]
    expect tab.texts(css("tbody q")) == ["I can't get a ride to the workshop."]
    expect tab.texts(css("tbody time")) == ["2 days ago", "2 days ago", "2 days ago"]
    expect tab.attribute("+962 79 555 0101", "href") == "tel:00962795550101"
    expect tab.attribute("٠٧٧ ٥٥٥ ٠٢٠٢", "href") == "tel:0775550202"
    tab.type("Search", "mafraq")
    expect tab.texts(css("tbody strong")) == ["Omar"]
  })
}

test "a later remedy waits for all of its backers, whatever they said of an earlier one"
    with test_tabs {
  play(() => {
    workshop = busy_workshop()
    remedy = workshop.retry_brakes(after_a_withdrawal: each(false, true))
    tab = workshop.musa.open_tab("/follow-up")
    tab.type("Search", "brakes")
    expect tab.texts(css("tbody strong")) == ["Amal", "Bilal", "Dana", "Hadi", "Zaid"]
    expect tab.texts(css("tbody .badge")) == List.filled(5, "Verdict missing")
    expect tab.texts(css("tbody q")) == [] and tab.texts(css("tbody bdo")) == ["+962 79 555 0101"]

    workshop.amal.send(verdict_on(workshop.brakes, :failed, remedy: remedy))
    workshop.zaid.send(verdict_on(workshop.brakes, :worked, remedy: remedy))
    signed_in("Dana")
      .send(verdict_on(workshop.brakes, :not_reached, remedy: remedy, note: "No lift yet."))
    tab.reload()
    tab.type("Search", "brakes")
    expect tab.texts(css("tbody strong")) == ["Bilal", "Dana", "Hadi"]
    expect tab.texts(css("tbody .badge"))
      == ["Verdict missing", "It hasn't reached them", "Verdict missing"]
    expect tab.texts(css("tbody q")) == ["No lift yet."] and tab.count(css("tbody bdo")) == 0
  })
}

test "a mechanic and the coordinator are each sent the awaited backers' own phones and towns" {
  play(() => {
    workshop = busy_workshop()
    for staff in [workshop.musa, workshop.admin] {
      expect staff.send(Server.follow_up.list()).map(it => "{it.rider}, {it.phone}, {it.town}")
        == ["Amal, +962 79 555 0101, Salt", "Omar, ٠٧٧ ٥٥٥ ٠٢٠٢, Mafraq", "Samira, , "]
    }
  })
}

test "the list says when it's empty, and isn't for riders" with test_tabs {
  play(() => {
    expect mechanic("musa").open_tab("/follow-up").is_visible("No remedy is waiting for a verdict.")
    tab = rider("amal").open_tab("/")
    expect not tab.is_visible("Follow up")
    tab.visit("/follow-up")
    expect tab.is_visible("That's only for the workshop's staff.")
  })
}
