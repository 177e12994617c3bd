import test_tabs { css }
import server/scenarios
import ./account { joined, signed_in }
import ./main { play }
import ./people { id_of, mechanic, rider }

with scenarios

test "a blank title is explained, and a real one is posted" with test_tabs {
  play(() => {
    tab = rider("amal").open_tab("/")
    tab.click("Post a problem")
    tab.click("Front wheels")
    tab.type("What keeps going wrong?", " ")
    tab.click("Post it")
    expect tab.is_visible("Say what goes wrong, in up to 100 characters.")
    tab.type("What keeps going wrong?", "Sand jams them")
    tab.click("Post it")
    expect tab.texts(css("h1")) == ["Sand jams them"]
    expect tab.texts(css("#backers bdi")) == ["amal (you)"]
  })
}

const sand = Details { part: :front_wheels, title: "Sand jams them" }

test "a newcomer can post once the coordinator has confirmed them" {
  play(() => {
    (nour, admin) = (joined("nour"), signed_in("admin"))
    expect nour.send(Server.posting.post(sand)) fails e and e.code == "not_confirmed"
    admin.send(Server.people.set_role(id_of(admin, "nour"), :rider))
    _ = nour.send(Server.posting.post(sand))
  })
}

test "the workshop's staff can't post a problem" {
  play(() => {
    for staff in [mechanic("musa"), signed_in("admin")] {
      expect staff.send(Server.posting.post(sand)) fails e
        and e.message == "Only riders can post problems, back them and give verdicts."
    }
  })
}
