// Plays the example in README.md, in one browser. Change the two together.
import test_tabs { BrowserTab, css, open_tab }
import server/scenarios { checkpoint }
import ./account { mailed_code, sign_in_by_form }
import ./main { play }

const rows = """
  Desk,Area,Name,Manager,Email
  D1,North,Ann,Mia,ann@example.com
  D2,North,Bo,Mia,bo@example.com
  D3,North,Mia,,mia@example.com
  D4,North
  """

fn become(tab: BrowserTab, name: Str) {
  tab.click("Account")
  tab.click("Sign out")
  sign_in_by_form(tab, name, "a-password")
}

test "two people swap desks, from an empty office to the last tick" with scenarios, test_tabs {
  play(() => {
    (tab, since) = (open_tab("/"), checkpoint())
    sign_in_by_form(tab, "admin", "a-password")
    tab.click("Paste a seating list")
    tab.type("Rows", rows)
    tab.click("Add them all")
    for name in ["ann", "bo", "mia"] {
      tab.visit("/reset#{mailed_code(name, since)}")
      tab.type("Password", "a-password")
      tab.click("Set password")
      tab.click("Sign in with it")
    }

    sign_in_by_form(tab, "ann", "a-password")
    tab.click("Choose a desk")
    tab.click(css(".desk-label", text: "D2"))
    tab.click("Ask for D2")
    become(tab, "bo")
    tab.click("Swap for D1")
    tab.click("Ask for D1")
    become(tab, "mia")
    tab.click(css(`nav a[href="/sign-offs"]`))
    tab.click("Approve Ann")
    tab.click("Approve Bo")
    become(tab, "admin")
    tab.click("Groups")
    tab.click("Release Ann and Bo")
    expect tab.texts(css(".steps .target")) == ["D4", "D1", "D2"]
    tab.click("Release 3 steps")
    for at, name in ["ann", "bo", "ann"] {
      become(tab, name)
      tab.click("Mark step {at + 1} done")
    }

    expect tab.is_visible("You sit at D2. Mia signs off on your moves.")
  })
}
