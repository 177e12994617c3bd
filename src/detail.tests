import test_tabs { css }
import server/scenarios
import ./main { play }
import ./repairs
import ./helpers/accounts { rider }
import ./helpers/busy { Workshop, busy_workshop }
import ./helpers/story { offer }

with scenarios

test "a queued problem shows its place and its backers" with test_tabs {
  play(() => {
    tab = busy_workshop().zaid.open_tab("/")
    tab.click("It won't fold small enough for a taxi")
    expect tab.is_visible("Posted by Hadi on March 1, 2027")
    expect tab.texts(css("[aria-current=step]")) == ["In the queue"]
    expect tab.texts(css("#standing h2")) == ["It's number 2 in the queue."]

    // That makes it level with the first, which is older.
    tab.click("I have this too: It won't fold small enough for a taxi")
    expect tab.texts(css("#backers bdi")) == ["Hadi", "Lina", "Omar", "Zaid (you)"]
    expect tab.texts(css("#standing h2")) == ["It's number 2 in the queue."]
  })
}

test "a problem on the bench shows who has it" with test_tabs {
  play(() => {
    workshop = busy_workshop()
    tab = workshop.amal.open_tab("/problems/{workshop.seat.id}")
    expect tab.texts(css("[aria-current=step]")) == ["On the bench"]
    expect tab.is_visible("Musa has been working on it since March 1, 2027.")
    expect tab.texts(css("#backers h2")) == ["5 backers"]
  })
}

test "a remedy on trial shows the count, and names whoever's verdict is missing" with test_tabs {
  play(() => {
    workshop = busy_workshop()
    tab = workshop.amal.open_tab("/problems/{workshop.sand.id}")
    expect tab.is_visible("Offered by Musa on March 1, 2027")
    expect tab.texts(css("#verdicts h3"))
      == ["Verdict missing (2)", "It hasn't reached them (1)", "It failed (1)", "It worked (3)"]
    expect tab.texts(css(".said-nothing bdi")) == ["Amal (you)", "Samira"]
    expect tab.texts(css(".said-not_reached bdi")) == ["Omar"]
    expect tab.texts(css(".said-failed li > *")) == ["Lina", "The left one jammed again."]
    expect tab.texts(css(".said-worked bdi")) == ["Bilal", "Dana", "Hadi"]
    expect tab.is_visible("2 more “it worked” will solve it")
    expect tab.is_visible("Two-thirds is 5 of 7.")
    expect tab.is_visible("2 more “it failed” send it back to the queue.")
  })
}

test "the wheel has a piece for each backer, and its mark at two-thirds" with test_tabs {
  play(() => {
    workshop = busy_workshop()
    tab = workshop.amal.open_tab("/problems/{workshop.sand.id}")
    expect tab.name_of(css(".wheel")) == "3 of 7 say that it worked. It takes 5."
    expect tab.texts(css(".wheel p > *")) == ["3", "of 7"]
    pieces = [
      css(".tire.worked"), css(".tire.not_reached"), css(".tire.missing"), css(".tire.failed"),
    ]
    expect pieces.map(piece => tab.count(piece)) == [3, 1, 2, 1]

    // Five sevenths of a turn is 257 degrees. The last piece starts six sevenths round from the
    // top.
    expect tab.attribute(css(".mark"), "transform")?.starts_with("rotate(257.1") == true
    expect tab.attribute(css(".tire.failed"), "transform")?.starts_with("rotate(220.0") == true
  })
}

test "a failed remedy is kept with its verdicts, and a solved problem says who solved it"
    with test_tabs {
  play(() => {
    workshop = busy_workshop()
    tab = workshop.zaid.open_tab("/problems/{workshop.brakes.id}")
    expect tab.is_visible("It's first in the queue.") and tab.is_visible("4 backers")
    expect tab.texts(css("#earlier .row > *")) == ["Remedy 1", "Failed on March 1, 2027"]
    expect tab.texts(css("#earlier .said-failed bdi")) == ["Bilal", "Dana"]

    tab.visit("/problems/{workshop.tires.id}")
    expect tab.texts(css("[aria-current=step]")) == ["Solved"]
    expect tab.has_text(css(".alert"), "on March 1, 2027, when 2 of 3 said that the remedy worked.")
    expect not tab.screen().contains("will solve it")
  })
}

test "a third remedy is judged afresh, above the two before it" with test_tabs {
  play(() => {
    Workshop { amal, rania, brakes, .. } = busy_workshop()
    offer(rania, brakes, "A longer lever")
    rania.send(Server.repairs.withdraw(brakes.id, 2))
    offer(rania, brakes, "A hub brake")
    tab = amal.open_tab("/problems/{brakes.id}")
    expect tab.texts(css("#remedy h2")) == ["Remedy 3"]
    expect tab.texts(css("#verdicts .said-nothing bdi")) == ["Amal (you)", "Bilal", "Dana", "Hadi"]
    expect tab.texts(css("#earlier .row > *"))
      == ["Remedy 2", "Withdrawn on March 3, 2027", "Remedy 1", "Failed on March 1, 2027"]
    expect tab.texts(css("#verdicts .score > :not(.wheel) p")) == [
      "3 more “it worked” will solve it",
      "Two-thirds is 3 of 4.",
      "2 more “it failed” send it back to the queue.",
    ]

    tab.click("It failed")
    tab.click("Send my verdict")
    expect tab.is_visible("1 more “it failed” sends it back to the queue.")
  })
}

test "each earlier remedy is shown with its own words and verdicts" with test_tabs {
  play(() => {
    workshop = busy_workshop()
    _ = workshop.retry_brakes(after_a_withdrawal: true)
    tab = workshop.zaid.open_tab("/problems/{workshop.brakes.id}")
    expect tab.texts(css("#earlier .written"))
      == ["A longer lever", "We move the brake shoe closer to the tire."]
    expect tab.texts(css("#earlier .said-worked bdi")) == ["Hadi", "Amal"]
    expect tab.texts(css("#earlier q")) == ["It grips now.", "It held for two days."]

    // Zaid joined after the first, so he's only on the second's list.
    expect tab.texts(css("#earlier .said-nothing bdi"))
      == ["Amal", "Bilal", "Dana", "Zaid (you)", "Hadi"]
  })
}

test "an address with no problem at it says so" with test_tabs {
  play(() => {
    tab = rider("amal").open_tab("/problems/nothing")
    expect tab.is_visible("There's no such problem. Its author may have deleted it.")
  })
}
