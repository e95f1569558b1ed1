import ./helpers { homecoming, link_to, proposal }

test "sent parties are listed newest first, once each, and keep their own moves and stars" {
  (hall, roof) = (link_to(proposal), link_to(proposal, :roof))
  var progress = Progress()
  _ = progress.play(:numbered(1), :lift("glad"))
  progress.go_to(:sent(hall))
  for word in progress.game(:sent(hall)).ribbon.spoken {
    _ = progress.play(:sent(hall), :lift(word.text))
  }

  progress.go_to(:sent(roof))
  expect progress.visit(:sent(roof)) == Visit {}
  _ = progress.play(:sent(roof), :lift("marry"))
  progress.go_to(:sent(hall))
  progress.start_over(:sent(hall))
  expect progress.links() == [roof, hall] and progress.showing() == :sent(hall)
  expect progress.visit(:sent(hall)) == Visit { best: 3 }
  expect progress.visit(:sent(roof)) == Visit { moves: [:lift("marry")] }
  expect progress.visit(:numbered(1)) == Visit { moves: [:lift("glad")] }
}

test "a save doesn't spell out a remark that hasn't been heard" {
  var progress = Progress()
  progress.go_to(:sent(link_to(homecoming)))
  expect not json.encode(progress).lower_ascii().contains("home")
}

test "a code that can't be read costs a save nothing else" {
  visits = `"visits":[[2,{"moves":[{"lift":"cake"}],"best":2}]]`
  save = `{"current":2,"current_code":"x","sent":{"x":{"moves":[],"best":1}},` + visits + "}"
  progress = json.decode<Progress>(save)
  expect progress.showing() == :numbered(2) and progress.links().is_empty()
  expect progress.visit(:numbered(2)) == Visit { moves: [:lift("cake")], best: 2 }
}
