// People type both ه and ة at the end of a word, so every search takes each for the other.
import test_tabs { css }
import server/scenarios
import ./main { play }
import ./helpers/accounts { give_contact, invitation, mechanic, rider, signed_in }
import ./helpers/story { offer, shared_problem, verdict_on }

with scenarios, test_tabs

test "searching Solved for العجله finds العجلة" {
  play(() => {
    (amal, musa) = (rider("amal"), mechanic("musa"))
    for title in ["العجلة الأمامية تعلق", "العجلات الخلفية تهتز"] {
      problem = shared_problem([copy amal], title)
      offer(musa, problem)
      amal.send(verdict_on(problem, :worked))
    }

    tab = amal.open_tab("/solved")
    for typed in ["العجله", "العجلة"] {
      tab.type("Search the solved problems", typed)
      expect tab.texts(css("main h3")) == ["العجلة الأمامية تعلق"]
    }
  })
}

test "every search finds either letter by the other, and no third letter by them" {
  saved = each("ه", "ة")
  play(() => {
    (amal, musa, admin) = (rider("amal"), mechanic("musa"), signed_in("admin"))
    admin.send(invitation(admin, "فاطم{saved}", "fatima@example.com", :rider))
    give_contact(amal, "", "العقب{saved}")
    for is_solved in [true, false] {
      problem = shared_problem([copy amal], "مهم{saved}\u{064c}، والعجل{saved} تهتز")
      offer(musa, problem, "قطع{saved} جديدة")
      amal.send(
        verdict_on(problem, if is_solved { :worked } else { :not_reached }, note: "بعيد{saved}")
      )
    }

    searches: List<(Text, List<Text>)> = [
      ("/solved", ["مهم", "تهتز العجل", "قطع"]),
      ("/follow-up", ["مهم", "تهتز العجل", "العقب", "بعيد"]),
      ("/people", ["فاطم"]),
    ]

    for (address, stems) in searches {
      tab = admin.open_tab(address)
      for stem in stems {
        for (ending, count) in [("ه", 1), ("ة", 1), ("ت", 0)] {
          tab.type(css("input[type=search]"), "{stem}{ending}")
          expect tab.count(css(".problems h3, tbody strong")) == count
        }
      }

      tab.close()
    }
  })
}
