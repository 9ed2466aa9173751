import test_tabs { css }
import server/scenarios { wait }
import ./main { play }
import ./scenes { Cast, Producer, add_stage, lined_up }

with scenarios

test "the manager's table has every hold and booking, and adds up their days" with test_tabs {
  play(() => {
    Cast { manager, ann, .. } = lined_up()
    elsewhere = Producer { ..ann, stage_id: add_stage(manager, "Stage 2") }
    elsewhere.hold(1, 5)
    elsewhere.book(1, 5)
    wait(24h)

    tab = manager.open_tab("/ledger")
    expect tab.texts(css("tbody td")).chunks(7).list().map(cells => cells.join("|")) == [
      "Night Train|ann|Stage 2|Firm booking|Mar 2, 2027|Mar 5, 2027|4",
      "Night Train|ann|Stage 1|1st hold|Mar 8, 2027|Mar 10, 2027|3",
      "Moonfall|cy|Stage 1|2nd hold|Mar 9, 2027|Mar 9, 2027|1",
      "Red Harvest|bo|Stage 1|2nd hold|Mar 10, 2027|Mar 10, 2027|1",
      "Moonfall|cy|Stage 1|3rd hold|Mar 10, 2027|Mar 10, 2027|1",
      "Red Harvest|bo|Stage 1|1st hold|Mar 11, 2027|Mar 11, 2027|1",
      "Moonfall|cy|Stage 1|2nd hold|Mar 11, 2027|Mar 11, 2027|1",
      "Moonfall|cy|Stage 1|1st hold|Mar 12, 2027|Mar 13, 2027|2",
    ]
    expect tab.texts(css(".stats dd")) == ["4", "6", "3", "3"]
    tab.click("Include the past")
    expect tab.texts(css(".stats dd")) == ["5", "6", "3", "3"]
  })
}

test "the spreadsheet has the rows that match the search" with test_tabs {
  play(() => {
    tab = lined_up().manager.open_tab("/ledger")
    tab.type(css("input[type=search]"), "harvest")
    wait(1s)
    tab.click("Download CSV")
    expect tab.downloads()[0].text().replace("\"", "").lines()[1..] == [
      "Red Harvest,bo,Stage 1,2nd hold,2027-03-10,2027-03-10,1",
      "Red Harvest,bo,Stage 1,1st hold,2027-03-11,2027-03-11,1",
    ]
  })
}

test "a producer can't open the table" {
  play(() => {
    expect lined_up().ann.client.send(Server.ledger.rows(true)) fails e
      and e.message == "Only a manager can see everyone's holds."
  })
}
