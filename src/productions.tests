import test_tabs { css, role }
import server/scenarios
import ./account { signed_in }
import ./main { play }
import ./people { invited }

test "a producer adds a production and renames it" with scenarios, test_tabs {
  play(() => {
    tab = invited("ann").open_tab("/holds")
    expect tab.is_visible("No productions yet")
    tab.click(role(:button, name: "New production"))
    tab.type("Title", "Untitled Thriller")
    tab.click("Add production")
    tab.click("Rename Untitled Thriller")
    tab.type("Title", "Night Train")
    tab.click("Save")
    expect tab.texts(css("main h2")) == ["Night Train"]
  })
}

test "a title only has to differ from its producer's other titles" with scenarios {
  play(() => {
    (ann, bo, adding) = (invited("ann"), invited("bo"), Server.productions.add("Night Train"))
    _ = (ann.send(adding), bo.send(adding))
    expect ann.send(adding) fails e and e.message.contains("You already have a production")
    expect bo.send(Server.productions.mine()).size == 1
    expect signed_in("manager").send(adding) fails e and e.kind is :forbidden
  })
}

test "neither a rival nor a manager can rename a production" with scenarios {
  play(() => {
    id = invited("ann").send(Server.productions.add("Night Train"))
    renaming = Server.productions.rename(id, Edit.of("Night Train", "Flop"))
    expect invited("bo").send(renaming) fails e and e.kind is :not_found
    expect signed_in("manager").send(renaming) fails e and e.kind is :not_found
  })
}
