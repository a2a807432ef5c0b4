import test_tabs { css }
import server/scenarios { wait }
import ./floor
import ./main { play }
import ./senate { after_ruling, in_session, Senate, two_points }

with scenarios, test_tabs

test "the minutes follow the business up the pile and back down" {
  play(() => {
    Senate { debate, chair, ann, bo, cy, di, ed, .. } = after_ruling(:sustained)
    bo.send(Server.floor.speak(debate, "I walk."))
    ann.send(Server.floor.appeal(debate, 1, "I named nobody."))
    ann.send(Server.floor.vote(debate, 1, :overturn))
    di.send(Server.floor.raise_point(debate, bo.id, :relevance, "So what?"))
    chair.send(Server.floor.rule(debate, 2, :overruled, "It's relevant."))
    cy.send(Server.floor.vote(debate, 1, :abstain))
    for voter in [bo, ed] { voter.send(Server.floor.vote(debate, 1, :overturn)) }
    wait(24h)
    chair.send(Server.floor.pass_over(debate, di.id))
    cy.send(Server.floor.leave_list(debate))
    chair.send(Server.floor.adjourn(debate, []))

    tab = cy.watch(debate)
    tab.click("Minutes")
    lines = tab.texts(css(".minutes p"))
    expect lines[..2] == ["Cleo opened the debate.", "Ann joined the speaking list."]
    expect lines[5..] == [
      "Ann spoke.",
      "Cy raised point of order 1 on Ann's speech (Decorum).",
      "Cleo sustained point 1.",
      "Ann's speech was struck.",
      "The floor returned to Bo.",
      "Bo spoke.",
      "Ann appealed the ruling on point 1.",
      "Ann voted to overturn.",
      "Di raised point of order 2 on Bo's speech (Relevance).",
      "Cleo overruled point 2.",
      "Bo's speech stood.",
      "The vote on point 1 resumed.",
      "Cy abstained.",
      "Bo voted to overturn.",
      "Ed voted to overturn.",
      "The chamber overturned the ruling, 3 to 0.",
      "Ann's speech was restored.",
      "The floor returned to Di.",
      "Cleo passed over Di, whose time was up.",
      "Cy left the speaking list.",
      "Cleo adjourned the debate.",
    ]

    // "Ann spoke" is the list's seventh row, since its first is the date.
    depths = List.filled_by(18, i => tab.count(css(".minutes li:nth-child({i + 7}) .level")))
    expect depths == [0, 1, 1, 1, 0, 0, 2, 2, 3, 3, 3, 2, 2, 2, 2, 2, 2, 0]
    expect tab.texts(css(".day")) == ["March 1, 2027", "March 2, 2027"]
  })
}

test "an appeal that's upheld above another point is recorded against its own speech" {
  play(() => {
    Senate { debate, chair, ann, bo, cy, di, .. } = two_points()
    chair.send(Server.floor.rule(debate, 2, :sustained, "It was."))
    bo.send(Server.floor.appeal(debate, 2, "It wasn't."))
    for voter in [ann, cy, di] { voter.send(Server.floor.vote(debate, 2, :uphold)) }

    tab = bo.watch(debate)
    expect tab.has_text(css(".struck"), "The chamber upheld the ruling")
    tab.click("Minutes")
    lines = tab.texts(css(".minutes p"))
    expect lines[lines.size - 3..] == [
      "The chamber upheld the ruling, 3 to 0.",
      "Bo's speech remained struck.",
      "Business returned to point 1.",
    ]
  })
}

test "long minutes go on to a second page" {
  set_time_limit(2m)
  play(() => {
    Senate { debate, bo, cy, .. } = in_session()  // That makes six lines.
    for _ in 0..247 {
      wait(2m)  // Nobody may join more than sixty times in an hour.
      cy.send(Server.floor.leave_list(debate))
      cy.send(Server.floor.join_list(debate))
    }

    bo.send(Server.floor.speak(debate, "I walk."))
    tab = bo.client.open_tab("/debates/{debate}/minutes")
    expect tab.count(css(".minutes p")) == 500
    tab.click("Later minutes")
    expect tab.texts(css(".minutes p")) == ["Bo spoke."]
  })
}
