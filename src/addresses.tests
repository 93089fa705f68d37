// An account is only of use at an address that can be given a pass.
import email { Email }
import test_tabs { css, open_tab }
import server/scenarios { Reply, anonymous, checkpoint, wait }
import /share/joining { anyone_may_join }
import ./account { joined, mailed_code, sign_in_by_form, signed_in }
import ./helpers { give_pass, new_race }
import ./main { play, play_with_admin }
import ./offers
import ./people

with scenarios, test_tabs

const reason =
  "Enter an address that has only A to Z, digits and signs such as . + - _ ', with no accents."

test "an address with an accent is refused beside its field, and gets no mail" {
  play(() => {
    address = each("émile@example.com", "bo@exämple.com")
    (door, office) = (open_tab("/"), signed_in("admin").open_tab("/people"))
    (since, beside_field) = (checkpoint(), css("label:has([name=email]) + .field-error"))
    office.type("Their name", "Émile")
    office.type("Their email", address)
    office.click("Invite")
    expect office.texts(beside_field) == [reason]
    if anyone_may_join {
      door.click("Create an account")
      door.type("Email", address)
      door.type("Name", "Émile")
      door.type("Password", "a-password")
      door.click("Join")
      expect door.texts(beside_field) == [reason]
    }

    wait(30s)
    expect since.outgoing_calls("MAIL").is_empty()
  })
}

test "an address can join or be invited exactly when it can be given a pass" {
  play(() => {
    admin = signed_in("admin")
    for name in ["bo", "Cy", "o'brien", "a+b", "a..b", ".a", "a/b", "a%b", "é", "\u{212a}"] {
      for domain in ["example.com", "exämple.com", "xn--exmple-cua.com", "-x.com", "1.2.3.4"] {
        address = "{name}@{domain}"
        joining = anonymous().post_call(Server.account.join("Bo", address, "a-password", none))
        inviting = admin.post_call(Server.people.invite("Bo", address, :member))
        replies: List<Reply> = if anyone_may_join { [joining, inviting] } else { [inviting] }
        for reply in replies {
          if Email.read(address) is none {
            expect reply.contains(reason)
          } else {
            expect reply.status() == 200
          }
        }

        wait(5m)  // so that the limit on mailed codes isn't reached
      }
    }
  })
}

test "an address with an apostrophe or a plus can join, and gets its pass" {
  play(() => {
    (ann, name) = (joined("ann"), each("o'brien", "a+b"))
    _ = give_pass(ann, new_race(ann), name, :family)
    expect joined(name).send(Server.offers.list()).size == 1
  })
}

test "the space that a phone's keyboard puts after an address is ignored" {
  if not anyone_may_join { return }
  play(() => {
    since = checkpoint()
    anonymous().send(Server.account.join("Bo", "bo@example.com ", "a-password", none))
    code = mailed_code("bo", since)
    anonymous().send(Server.account.join("Bo", "bo@example.com ", "a-password", code))
    expect anonymous().send(Server.account.sign_in("bo@example.com ", "a-password")) succeeds
  })
}

// ADMIN_EMAIL is the only way left to make one. test/old_data.sh has some that joined.
test "an account that already has such an address can sign in by the form" {
  play_with_admin("émile", () => {
    tab = open_tab("/")
    sign_in_by_form(tab, "émile", "a-password")
    expect tab.is_visible("Sign out")
  })
}
