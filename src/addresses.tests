// An account is only of use at an address that can be given a pass.
import test_tabs { css, open_tab }
import server/scenarios { checkpoint, wait }
import ./account { signed_in }
import ./main { play }

with scenarios, test_tabs

const reason =
  "Enter an address that has only A to Z, digits and signs such as . + - _ ', with no accents."

test "an address with an accent is refused beside its field, and gets no mail" {
  play(() => {
    address = each("émile@example.com", "bo@exämple.com")
    (door, office) = (open_tab("/"), signed_in("admin").open_tab("/people"))
    since = checkpoint()
    door.click("Create an account")
    door.type("Email", address)
    door.type("Name", "Émile")
    door.type("Password", "a-password")
    door.click("Join")
    office.type("Their name", "Émile")
    office.type("Their email", address)
    office.click("Invite")
    wait(30s)
    for tab in [door, office] {
      expect tab.texts(css("label:has([name=email]) + .field-error")) == [reason]
    }

    expect since.outgoing_calls("MAIL").is_empty()
  })
}
