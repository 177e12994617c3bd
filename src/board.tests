import test_tabs { css }
import server/scenarios { wait }
import ./main { play }
import ./helpers/accounts { mechanic, rider, signed_in }
import ./helpers/busy { busy_workshop }
import ./helpers/story { next_verdict, offer, shared_problem, verdict_on }

with scenarios

test "the board has each open problem at its stage, with its figures" with test_tabs {
  play(() => {
    tab = busy_workshop().zaid.open_tab("/")
    expect tab.texts(css("#queue h3")) == [
      "Brakes slip on steep streets",
      "It won't fold small enough for a taxi",
      "مسند القدمين يعلق بحافة الرصيف",
    ]
    expect tab.texts(css("#queue .facts strong")) == ["4 backers", "3 backers", "2 backers"]
    expect tab.texts(css("#queue .badge")) == ["1 earlier remedy"]
    expect tab.texts(css("#benches .facts > *"))
      == ["5 backers", "Seat and back", "Taken up by Musa", "2 days ago"]
    expect tab.texts(css("#trials h3")) == ["Front wheels jam with sand"]
    expect tab.name_of(css("#trials .wheel")) == "3 of 7 say that it worked. It takes 5."
    expect tab.texts(css(".standing div > p > strong")) == ["3", "2 more “it worked” will solve it"]
    expect tab.texts(css(".standing .muted"))
      == ["Verdict missing: Amal and Samira", "It hasn't reached 1 backer."]
    expect tab.count(css(".prompt")) == 0 and not tab.screen().contains("Thorns")
  })
}

test "a backer is prompted until they say that it worked or failed" with test_tabs {
  play(() => {
    workshop = busy_workshop()
    tab = workshop.amal.open_tab("/")
    expect tab.texts(css(".prompt p > *"))
      == ["Your verdict is missing", "Front wheels jam with sand"]
    workshop.amal.send(verdict_on(workshop.sand, :not_reached))
    tab.reload()
    expect tab.texts(css(".prompt strong")) == ["Has the remedy reached you yet?"]
    workshop.amal.send(next_verdict(workshop.amal, workshop.sand, each(:worked, :failed)))
    tab.reload()
    expect tab.count(css(".prompt")) == 0
  })
}

test "a verdict on an earlier remedy doesn't take a name off the list of missing ones"
    with test_tabs {
  play(() => {
    workshop = busy_workshop()
    remedy = workshop.retry_brakes(after_a_withdrawal: each(false, true))
    tab = workshop.amal.open_tab("/")
    (brakes_lines, prompts) = (css("#trials li:last-child .standing .muted"), css(".prompt strong"))
    expect tab.texts(brakes_lines) == ["Verdict missing: Amal, Bilal, Dana, Hadi, and Zaid"]
    expect tab.texts(prompts) == ["Your verdict is missing", "Your verdict is missing"]

    workshop.amal.send(verdict_on(workshop.brakes, :failed, remedy: remedy))
    signed_in("Dana").send(verdict_on(workshop.brakes, :not_reached, remedy: remedy))
    tab.reload()
    expect tab.texts(brakes_lines)
      == ["Verdict missing: Bilal, Hadi, and Zaid", "It hasn't reached 1 backer."]
    expect tab.texts(css(".prompt bdi")) == ["Front wheels jam with sand"]
  })
}

test "a mechanic is offered the first in the queue, unless their bench is taken" with test_tabs {
  play(() => {
    workshop = busy_workshop()
    (busy, free) = (workshop.musa.open_tab("/"), workshop.rania.open_tab("/"))
    expect busy.texts(css(".prompt p > *")) == ["On your bench", "The seat sags and gives me sores"]
    expect not busy.is_visible("Take it up") and free.count(css(".prompt")) == 0
    free.click("Take it up")
    expect free.address() == "/problems/{workshop.brakes.id}"
      and free.is_visible("Describe your remedy")
  })
}

test "a long list of missing verdicts is cut short, and says by how many" with test_tabs {
  play(() => {
    riders = ["a", "b", "c", "d", "e", "f"].map(name => rider(name))
    offer(mechanic("musa"), shared_problem(riders, "Sand"))
    expect signed_in("admin").open_tab("/").is_visible("Verdict missing: a, b, c, d, and 2 others")
  })
}

test "solved problems are listed newest first, and can be searched" with test_tabs {
  play(() => {
    (riders, musa) = (["amal", "bilal", "dana"].map(name => rider(name)), mechanic("musa"))
    tab = musa.open_tab("/solved")
    expect tab.screen().contains("Nothing has been solved yet.")
    tab.close()

    (sand, slipping) =
      (shared_problem(riders, "Sand"), shared_problem(riders[..1], "Slipping", :brakes))
    offer(musa, sand, "Fit sealed bearings")
    offer(musa, slipping, "Fit a longer lever")
    _ = shared_problem(riders, "Not solved")
    riders[0].send(verdict_on(slipping, :worked))
    wait(24h)
    for backer in riders[1..] { backer.send(verdict_on(sand, :worked)) }

    later = musa.open_tab("/solved")
    expect later.texts(css("main h3")) == ["Sand", "Slipping"]
    expect later.texts(css(".written")) == ["Fit sealed bearings", "Fit a longer lever"]
    expect later.texts(css(".score")) == [
      "2 of 3 said that it worked · March 2, 2027",
      "1 of 1 said that it worked · March 1, 2027",
    ]
    later.type("Search the solved problems", "LEVER brakes")
    expect later.texts(css("main h3")) == ["Slipping"]
    later.type("Search the solved problems", "cushion")
    expect later.is_visible("No solved problem has those words.")
  })
}

test "the page, its counts and the server's refusals can be read in Arabic" with test_tabs {
  play(() => {
    tab = busy_workshop().amal.open_tab("/")
    tab.click("العربية")
    expect tab.texts(css("#queue .facts strong")) == ["4 داعمين", "3 داعمين", "داعمان"]
    expect tab.texts(css(".prompt strong")) == ["ننتظر رأيك"]
    tab.visit("/follow-up")
    expect tab.is_visible("هذا للعاملين في الورشة وحدهم.")
    tab.click("English")
    expect tab.is_visible("Go to the problems")
  })
}
