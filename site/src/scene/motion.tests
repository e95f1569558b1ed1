import ../dealing { deal }
import ../game { Move, replay }

test "when a word is lifted, the letters behind it close up" {
  var motion = Motion(Scene(replay(deal(1), []), 1280.0, 600.0))
  scene = Scene(replay(deal(1), [:lift("wipe")]), 1280.0, 600.0)
  expect motion.suits(scene)
  for _ in 0..120 { motion.advance(scene, [], 1.0 / 60.0) }

  // The ribbon began "winic", so its third letter is now its first.
  expect (motion.sprites[2].at.x - scene.cells[0].middle().x).abs() < 0.1
  expect motion.sprites[0].away > 0.99 and motion.sprites[2].away == 0.0
  expect not motion.suits(Scene(replay(deal(2), []), 1280.0, 600.0))
}

test "everyone turns around after a win, with the friend last" {
  party = deal(1)
  moves = party.ribbon().spoken.map(word => Move.lift(word.text))
  nearly = Scene(replay(party, moves[1..]), 1280.0, 600.0)
  var motion = Motion(nearly)
  expect motion.poses.all(pose => pose.turn == 0.0)

  won = Scene(replay(party, moves), 1280.0, 600.0)
  motion.advance(won, [], 1.5)
  for speaker, pose in motion.poses { expect pose.is_facing() == (speaker != party.friend_seat()) }
  motion.advance(won, [], 1.0)
  expect motion.poses.all(pose => pose.turn == 1.0)
}
