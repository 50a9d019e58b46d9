import test_tabs { css }
import server/scenarios
import ./act
import ./cast { last_friday, open_harbor, worked }
import ./main { play }
import ./shift_lists

test "a crew sees who did what to its shift, and a rival doesn't" with scenarios, test_tabs {
  play(() => {
    harbor = open_harbor()
    (first, second) = (worked(last_friday, :dinner, 200, 1), worked(last_friday, :late, 200, 9))
    id = harbor.work(harbor.rae, harbor.reds, first)
    act.send_back(harbor.mia, id, "I misread it.")
    act.save(harbor.rae, id, first)
    act.save(harbor.rae, id, second)
    act.verify(harbor.mia, id)

    address = "/at/{harbor.id}/shifts/{id}"
    expect harbor.rae.open_tab(address).texts(css(".history div")) == [
      "Rae entered 1 of 200 remade, at Friday dinner, Feb 26, 2027.",
      "Mia verified it.",
      "Mia sent it back: “I misread it.”",
      "Rae stood by the figures.",
      "Rae changed it to 9 of 200 remade, at Friday late night, Feb 26, 2027.",
      "Mia verified it.",
    ]

    rival = harbor.ben.open_tab(address)
    expect rival.is_visible("Verified") and not rival.is_visible("History")
    expect harbor.ben.send(Server.history.of_shift(id)).is_empty()
  })
}

test "a rival isn't told who last changed a shift" with scenarios {
  play(() => {
    harbor = open_harbor()
    id = harbor.work(harbor.rae, harbor.reds, worked(last_friday, :dinner, 200, 9))
    asking = Server.shift_lists.one(id)
    expect harbor.mia.post_call(asking).contains("Rae")
    expect harbor.ben.post_call(asking).status() == 200
    expect not harbor.ben.post_call(asking).contains("Rae")
  })
}
