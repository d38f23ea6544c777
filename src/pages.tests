import ./night { night_that_earned }

test "the review at closing time goes by the share of the night's stars" {
  (stars, verdict) = each(
    (8, "The fire won tonight."),
    (9, "The rent is paid, just."),
    (15, "The rent is paid, just."),
    (16, "There'll be a queue next Friday."),
    (21, "There'll be a queue next Friday."),
    (22, "They'll be talking about this in Naples."),
  )

  page = takings(night_that_earned(stars, Crowd.quiet.invite(3))).text()
  expect page.lines()[4].ends_with("and {stars} of 24 stars") and page.lines()[5].trim() == verdict
}
