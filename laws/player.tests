test "the steps that the law is about leave real logs" {
  run = play([
    Step { process: "a", action: :send },
    Step { process: "b", action: :restart },
    Step { process: "b", action: :receive(EventId("a", 1)) },
    Step { process: "b", action: :restart },
    Step { process: "b", action: :work },
    Step { process: "b", action: :receive(EventId("a", 1)) },
  ])

  logs = run.logs
  expect logs.log("a").map(event => "{event.stamp}") == [`{a: 1}`]
  expect logs.log("b").map(event => "{event.stamp}")
    == [`{a: 1, b: 1}`, `{a: 1, b: 2}`, `{a: 1, b: 3}`]
  expect is_accepted(logs.log("b") + logs.log("a")) and not is_accepted(logs.log("b"))
}

test "the steps that the law of crashes is about can replace a send that was received" {
  run = play([
    Step { process: "c", action: :send },
    Step { process: "b", action: :receive(EventId("c", 1)) },
    Step { process: "b", action: :send },
    Step { process: "b", action: :lose_line },
    Step { process: "b", action: :lose_line },
    Step { process: "b", action: :work },
    Step { process: "b", action: :restart },
    Step { process: "b", action: :send },
    Step { process: "a", action: :receive_lost(0) },
  ])

  expect run.lost.map(event => "{event.stamp}") == [`{b: 2, c: 1}`, `{b: 1, c: 1}`]
  expect run.logs.log("b").map(event => "{event.stamp}") == [`{b: 1}`, `{b: 2}`]
  expect run.logs.log("a").map(event => "{event.stamp}") == [`{a: 1, b: 2, c: 1}`]
  expect not is_accepted(run.logs.log("a") + run.logs.log("b") + run.logs.log("c"))
}
