import test_tabs
import server/scenarios
import ./account
import ./helpers { shopper }
import ./main { play }

test "a shopper changes their own screen reader, and nobody else's" with scenarios, test_tabs {
  play(() => {
    (ann, bo) = (shopper("ann", :nvda), shopper("bo", :nvda))
    tab = ann.open_tab("/account")
    expect tab.value("The screen reader you use") == "nvda"
    tab.type("The screen reader you use", "TalkBack")
    tab.click("Save screen reader")
    expect tab.is_visible("Saved. You'll get the verdicts for TalkBack.")
    expect ann.send(Server.account.me())?.software == :talkback
    expect bo.send(Server.account.me())?.software == :nvda
  })
}
