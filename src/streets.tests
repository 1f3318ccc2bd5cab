import test_tabs { css, open_tab }
import server/scenarios
import ./account { join_by_form, joined }
import ./main { play }

with scenarios

test "someone joins and starts a street, which only they have listed" with test_tabs {
  play(() => {
    tab = open_tab("/")
    join_by_form(tab, "olive")
    expect tab.is_visible("You aren't on a street yet")
    tab.type("Street name", "Elm Street")
    tab.click("Start the street")
    tab.visit("/")
    expect tab.texts(css(".street-card h2")) == ["Elm Street"]
    expect joined("ann").send(Server.streets.mine()).is_empty()
  })
}

test "a street needs a name and a real time zone" with test_tabs {
  play(() => {
    tab = joined("olive").open_tab("/")
    tab.type("Street name", " ")
    tab.click("Start the street")
    expect tab.is_visible("Enter a name of up to 40 characters.")
    tab.type("Street name", "Elm Street")
    tab.type("Time zone", "North Pole")
    tab.click("Start the street")
    expect tab.is_visible("Enter a time zone such as America/Chicago.")
  })
}
