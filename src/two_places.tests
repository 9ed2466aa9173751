// One producer's productions may have at most two of a day's three places.
import tasks
import test_tabs { css }
import server/scenarios { wait }
import ./holds
import ./main { play }
import ./scenes { Cast, Producer, cast }

with scenarios

pub fn over_the_limit(day: Int) -> Text {
  "You can't have another place on Mar {day}, 2027. One producer's productions may have at most two of the three."
}

// Adds Day Shift and Late Show.
fn two_more(ann: Producer) -> (Producer, Producer) {
  (ann.also_producing("Day Shift"), ann.also_producing("Late Show"))
}

test "a producer is refused a third place, so a rival can still get in line and challenge" {
  play(() => {
    Cast { ann, bo, .. } = cast(stages: 3)
    (day_shift, late_show) = two_more(ann)
    ann.hold(9, 12)
    day_shift.hold(9, 12)
    expect late_show.hold(12, 13) fails e and e.message == over_the_limit(12)
    expect late_show.ranks(12, 13) == "--"
    late_show.on(2).hold(9, 12)

    bo.hold(9, 12)
    expect bo.ranks(9, 12) == "3333"
    expect late_show.hold(9, 9) fails e and e.message == over_the_limit(9)
    _ = bo.challenge(9, 12)
    wait(48h + 1s)
    expect bo.ranks(9, 12) == "BBBB"
  })
}

test "the form leaves out a day that would be a third place, and doesn't call it full"
    with test_tabs {
  play(() => {
    Cast { ann, .. } = cast()
    (day_shift, late_show) = two_more(ann)
    ann.hold(9, 12)
    day_shift.hold(9, 12)

    tab = ann.client.open_tab("/")
    tab.click("Place a hold")
    tab.type("First day", "2027-03-12")
    tab.type("Last day", "2027-03-13")
    expect tab.texts(css(".tile")) == ["Mar 12 Limit", "Mar 13 1st"]
    expect tab.has_text(css("dialog"), "at most two of the three places")
    tab.click("Hold 1 day")
    expect late_show.ranks(12, 13) == "-1"
  })
}

test "of two requests at once for a producer's second place, just one is accepted" {
  play(() => {
    Cast { ann, .. } = cast()
    (day_shift, late_show) = two_more(ann)
    ann.hold(9, 9)
    racers = [day_shift, late_show]
    replies = simulate(only: [], () => {
      tasks.map_index(2, i => ann.client.post_call(Server.holds.place(racers[i].days(9, 9))))
    })

    expect replies.count(reply => reply.status() == 200) == 1
    refused = racers[if replies[0].status() == 200 { 1 } else { 0 }]
    ann.release(9, 9)
    refused.hold(9, 9)
    expect refused.ranks(9, 9) == "2"
  })
}
