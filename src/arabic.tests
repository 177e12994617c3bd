// `stet build` lists this app's own refusals that have no Arabic, but not all of the library's.
import calls { CallError, ExportCall }
import json
import test_tabs
import server/scenarios { TestClient, anonymous, checkpoint, wait }
import ./account
import ./main { play }
import ./reset
import ./helpers/accounts {
  Decision, decide, decide_on, decision, id_of, invitation, invited, rider, signed_in, withdrawal,
}
import ./helpers/inbox { mailed_code }

with scenarios

const catalog_file: Str = embed "../site/catalogs/ar.json"
const catalog = json.try_decode<Map<Text, Text>>(catalog_file) else panic("it isn't a catalog")

fn expect_arabic(refusal: CallError) {
  // The page finds the library's limits on a password under a placeholder.
  sentence = refusal.message.replace("4096", "\{count}").replace(" 8 ", " \{count} ")
  untranslated = if (catalog.get("text: {sentence}") else "").is_blank() { sentence } else { "" }
  expect untranslated == ""
}

fn send_and_read<T: Owned>(sender: TestClient, call: ExportCall<T>) {
  _ = sender.send(call) catch refusal { expect_arabic(refusal) }
}

// The screen showed them as invited, and this is what they are when a press arrives.
type Since = still_invited | accepted | promoted | disabled | withdrawn | their_own

test "whatever has become of an account or its coordinator, each refusal has Arabic" {
  set_time_limit(2m)
  play(() => {
    ((ann, ann_id), admin, since) = (invited("ann", :coordinator), signed_in("admin"), checkpoint())
    admin.send(invitation(admin, "Amal", "amal@example.com", :rider))
    (code, happened) = (mailed_code("amal", since), each(Since.all))
    name = if happened is :their_own { "ann" } else { "amal" }
    (id, email) = (id_of(admin, name), "{name}@example.com")
    decisions = [decision(ann, id, :make(:mechanic)), decision(ann, id, :disable)]
    presses = [invitation(ann, name, email, :rider), withdrawal(ann, id)]

    match happened {
      :still_invited | :their_own => {}
      :accepted => anonymous().send(Server.reset.set_password(code, "a-password"))
      :promoted => decide(admin, id, :make(:coordinator))
      :disabled => decide(admin, id, :disable)
      :withdrawn => admin.send(withdrawal(admin, id))
    }

    decide(admin, ann_id, each(Decision.enable, :make(:rider), :disable))
    for press in decisions { send_and_read(ann, press) }
    for press in presses { send_and_read(ann, press) }
    send_and_read(anonymous(), Server.account.sign_in(email, "a-password"))
    send_and_read(anonymous(), Server.reset.set_password(code, "a-password"))
  })
}

test "whatever is typed as an address, a password or a code, each refusal has Arabic" {
  set_time_limit(2m)
  typed: Text = each(
    "",
    "short",
    "password",
    "amal@example.com",
    "علي@example.com",
    "ع".repeat(3_000),
    "a".repeat(2_000_000),
  )

  play(() => {
    (amal, admin, visitor) = (rider("amal"), signed_in("admin"), anonymous())
    send_and_read(admin, invitation(admin, "Nour", typed, :rider))
    send_and_read(visitor, Server.reset.send_link(typed))
    send_and_read(visitor, Server.reset.set_password(typed, typed))
    send_and_read(visitor, Server.account.join("Nour", typed, typed, none))
    send_and_read(visitor, Server.account.join("Nour", "nour@example.com", typed, typed))
    for _ in 0..10 { send_and_read(visitor, Server.account.sign_in(typed, typed)) }
    send_and_read(amal, Server.account.change_password(typed, "another-password"))
    send_and_read(amal, Server.account.change_password("a-password", typed))
  })
}

test "a refusal to withdraw an invitation can be read in Arabic" with test_tabs {
  play(() => {
    ((ann, _), admin, since) = (invited("ann", :coordinator), signed_in("admin"), checkpoint())
    admin.send(invitation(admin, "Amal", "amal@example.com", :rider))
    code = mailed_code("amal", since)
    tab = ann.open_tab("/people?lang=ar")
    tab.click("تغيير amal@example.com")
    tab.set_network(:late_request(20s))
    tab.click("سحب الدعوة")
    refusal = match each(0..3) {
      0 => {
        anonymous().send(Server.reset.set_password(code, "a-password"))
        "قد يكون هذا الحساب قيد الاستخدام، فلا يمكن سحب دعوته."
      }
      1 => {
        admin.send(withdrawal(admin, id_of(admin, "amal")))
        "لم يتم ذلك لأن هذا تغيّر منذ رأيته. راجعه وحاول مرة أخرى."
      }
      else => {
        decide_on("ann", :make(:mechanic))
        "ليست لديك صلاحية للقيام بذلك."
      }
    }

    wait(1m)
    expect tab.screen().contains(refusal)
  })
}
