test "the steps that the law is about leave real logs" {
  logs = play([
    Step { process: "a", action: :send },
    Step { process: "b", action: :restart },
    Step { process: "b", action: :receive(EventId("a", 1)) },
    Step { process: "b", action: :restart },
    Step { process: "b", action: :work },
    Step { process: "b", action: :receive(EventId("a", 1)) },
  ])

  expect logs.log("a").map(event => "{event.stamp}") == [`{a: 1}`]
  expect logs.log("b").map(event => "{event.stamp}")
    == [`{a: 1, b: 1}`, `{a: 1, b: 2}`, `{a: 1, b: 3}`]
  expect is_accepted(logs.log("b") + logs.log("a")) and not is_accepted(logs.log("b"))
}
