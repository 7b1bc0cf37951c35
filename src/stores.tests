import test_tabs { open_tab }
import server/scenarios
import ./main { play }

test "a new server has no stores, and says so to a visitor" with scenarios, test_tabs {
  play(() => {
    expect open_tab("/").is_visible("No stores are on the list yet.")
  })
}
