// People type both ه and ة at the end of a word, so every search takes each for the other.
import test_tabs { css }
import server/scenarios
import ./main { play }
import ./people { mechanic, rider }
import ./story { offer, shared_problem, verdict_on }

with scenarios, test_tabs

test "searching Solved for العجله finds العجلة" {
  play(() => {
    (amal, musa) = (rider("amal"), mechanic("musa"))
    for title in ["العجلة الأمامية تعلق", "العجلات الخلفية تهتز"] {
      problem = shared_problem([copy amal], title)
      offer(musa, problem)
      amal.send(verdict_on(problem, :worked))
    }

    tab = amal.open_tab("/solved")
    for typed in ["العجله", "العجلة"] {
      tab.type("Search the solved problems", typed)
      expect tab.texts(css("main h3")) == ["العجلة الأمامية تعلق"]
    }
  })
}
