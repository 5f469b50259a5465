import test_tabs { css }
import server/scenarios
import ./account { signed_in }
import ./main { play }

test "the example is a whole marathon, and never replaces a real one" with scenarios, test_tabs {
  play(() => {
    admin = signed_in("admin")
    tab = admin.open_tab("/plan")
    tab.click("Load an example")

    // At 8:30 a kilometer, a marathon takes 5:58:39.
    expect tab.texts(css(".facts dd")) == ["42.195 km", "14:59"]
    expect admin.send(Server.example.load()) fails e and e.message.contains("can only be loaded")
  })
}
