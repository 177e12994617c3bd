// `stet build` lists this app's own refusals that have no Arabic, but not all of the library's.
import test_tabs { css }
import server/scenarios { anonymous, checkpoint, wait }
import ./account { mailed_code, signed_in }
import ./main { play }
import ./people { decide_on, id_of, invited }
import ./reset

with scenarios

test "a refusal to withdraw an invitation can be read in Arabic" with test_tabs {
  play(() => {
    ((ann, _), admin, since) = (invited("ann", :coordinator), signed_in("admin"), checkpoint())
    admin.send(Server.people.invite("Amal", "amal@example.com", :rider))
    code = mailed_code("amal", since)
    tab = ann.open_tab("/people?lang=ar")
    tab.click("تغيير amal@example.com")
    tab.set_network(:late_request(20s))
    tab.click("سحب الدعوة")
    refusal = match each(0..3) {
      0 => {
        anonymous().send(Server.reset.set_password(code, "a-password"))
        "قد يكون هذا الحساب قيد الاستخدام، فلا يمكن سحب دعوته."
      }
      1 => {
        admin.send(Server.people.withdraw(id_of(admin, "amal")))
        "لا يوجد شيء هنا."
      }
      else => {
        decide_on("ann", :make(:mechanic))
        "ليست لديك صلاحية للقيام بذلك."
      }
    }

    wait(1m)
    expect tab.screen().contains(refusal)
  })
}
