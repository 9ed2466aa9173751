// Opens a data folder that was written when a challenge could only be on one stage. That build
// played this on `lined_up`, and then stopped:
//
//     manager.send(Server.challenges.call_off(bo.challenge(10, 11)))
//     ann.give_way(cy.challenge(9, 12))
import test_tabs { css }
import server/scenarios { kill, start, wait }
import ./account { signed_in }
import ./holdings
import ./main { play_from }
import ./scenes { Producer }

with scenarios

const first_file: [u8] = embed "older_data/state.0"
const second_file: [u8] = embed "older_data/state.1"

fn play_upgraded(scene: fn()) {
  play_from([("data/state.0", first_file), ("data/state.1", second_file)], scene)
}

fn returning(name: Str) -> Producer {
  client = signed_in(name)
  held = client.send(Server.holdings.mine())
  Producer {
    client,
    production_id: held[0].production_id,
    stage_id: held[0].stage_id,
    stage_ids: [held[0].stage_id],
  }
}

test "past challenges and notices still have their stage and days" with test_tabs {
  play_upgraded(() => {
    tab = signed_in("ann").open_tab("/challenges")
    expect tab.texts(css(".ended small, .ended .badge"))
      == ["Stage 1 · Mar 10, 2027", "Called off by the studio"]
    tab.visit("/activity")
    expect tab.texts(css("li strong")) == [
      "Days released",
      "You've been challenged",
      "No answer needed",
      "You've been challenged",
      "Hold placed",
    ]
    expect tab.texts(css("li small"))
      == ["9–10", "9–10", "10", "10", "8–10"].map(it => "Night Train on Stage 1 · Mar {it}, 2027")
  })
}

test "an open challenge runs on, to an answer or to its deadline" with test_tabs {
  play_upgraded(() => {
    (bo, cy) = (returning("bo"), returning("cy"))
    expect signed_in("manager").open_tab("/challenges").texts(css(".challenge li > *"))
      == ["Night Train", "Released", "Red Harvest", "Yet to answer for Mar 10–11, 2027"]
    if each(true, false) {
      tab = bo.open_hold()
      tab.click("Release for Red Harvest")
      tab.click("Give way")
    } else {
      wait(49h)
    }

    kill()
    start([])
    expect [bo.ranks(8, 13), cy.ranks(8, 13)] == ["------", "-BBBB1"]
  })
}
