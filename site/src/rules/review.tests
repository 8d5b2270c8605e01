import ./fixtures { blameless_loss, blunders, played_out }

fn begun(played: Sitting) -> Review { Review.of(played) else panic("the game is over") }

fn completed(played: Sitting) -> Review {
  var review = begun(played)
  for _ in played.steps {
    expect not review.is_complete()
    review = review.advanced()
  }

  expect review.is_complete()
  review
}

test "only a finished game can be reviewed" {
  expect Review.of(blunders().rewound(each(0, 7))) is none
}

test "it opens at the loser's last slip, as soon as that's been judged" {
  expect begun(blunders()).advanced().deciding_turn() is none
  expect begun(blunders()).advanced().advanced().deciding_turn() == :last_slip(6)
  expect completed(blunders()).deciding_turn() == :last_slip(6)
}

test "with no slip, it opens where the winner first had a win in sight" {
  expect completed(blameless_loss()).deciding_turn() == :first_win(3)
}

test "a game that was over before it began has no turn to open at" {
  expect completed(played_out(:friends, blunders().game, [])).deciding_turn() == :no_turns
}
