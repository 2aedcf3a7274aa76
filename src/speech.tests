// Two fleeces are so seldom the same that the audit's games don't reach this reply.
test "a shepherd who can't tell two sheep apart uses only the word that was asked for" {
  var page = Page(false)
  show_feedback(
    edit page,
    Request { shepherd: :ada, word: "ember", brought: :hob },
    :twins(:hob, :pip),
  )
  expect page.lines == ["Ada shrugs. \"If Pip is *ember*, so is Hob. They're the very same.\""]
}
