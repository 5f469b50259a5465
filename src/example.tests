import test_tabs { css }
import server/scenarios
import ./account { signed_in }
import ./main { play }

import ./helpers { times }

test "the example is a whole marathon, and never replaces a real one" with scenarios, test_tabs {
  play(() => {
    admin = signed_in("admin")
    tab = admin.open_tab("/plan")
    tab.click("Load an example")

    // At 8:30 a kilometer, a marathon takes 5:58:39. The last runner leaves at 09:35, and the
    // finish takes an hour to clear.
    expect tab.texts(css(".facts dd")) == ["42.195 km", "16:34"]
    expect times(tab)[..2] == ["06:50–10:26", "08:31–10:14"]
    expect admin.send(Server.example.load()) fails e and e.message.contains("can only be loaded")
  })
}
