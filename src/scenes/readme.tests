// The example in README.md, step by step. Change the two together.
import test_tabs { css, open_tab }
import server/scenarios { becomes_true }
import ../../share/notation { bulbs }
import ../account { join_by_form }
import ../helpers/drawing { drawn }
import ../main { play }

with scenarios, test_tabs

test "Maya and Tom go from no accounts to their first look" {
  play(() => {
    maya = open_tab("/")
    join_by_form(maya, "Maya")
    maya.type("Street name", "Juniper Lane")
    maya.click("Start the street")
    expect maya.is_visible("Play along")
    maya.type("Household name", "The Okafors")
    maya.click("Move in")

    link = maya.value("Link for new households")
    code = link.cut_text("/join/").1 else panic("{link} isn't an invitation")
    tom = open_tab("/join/{code}", browser: "private window")
    join_by_form(tom, "Tom")
    tom.type("Household name", "Tom & Priya")
    tom.click("Move in")

    expect becomes_true(15s, () => not maya.is_disabled("Deal a puzzle"))
    maya.click("Deal a puzzle")
    maya.click("Deal")
    expect becomes_true(15s, () => tom.is_visible("Switch B1"))
    tom.click("Switch B1")
    tom.click("We're ready")
    expect becomes_true(15s, () => maya.is_visible("1 of 2 households ready"))
    maya.click("Reveal tonight's lights")
    maya.click("Light it up")

    lit = drawn(maya, ".on-house")
    expect 2 <= lit.count_ones() <= 3 and (lit & bulbs("b1 b2 b3 b4 b5")) == 0
    maya.click("Notebook")
    expect maya.texts(css(".singles .switch-chip")) == ["B1"]
    expect maya.texts(css(".singles .proof")) == ["Proved by evening 1"]
  })
}
