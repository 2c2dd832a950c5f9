test "the three tests of an account differ only over being invited or disabled" {
  // After an account's two facts come `is_in_office`, `has_taken_office` and
  // `may_keep_invitations`.
  (invited, disabled, for_a_manager) = each(
    (false, false, [true, true, true]),
    (false, true, [false, true, false]),
    (true, false, [false, false, true]),
    (true, true, [false, false, false]),
  )

  role = each(Role.all)
  member = Member { id: "bo", name: "bo@example.com", role: role.rank(), invited, disabled }
  expect [is_in_office(member), has_taken_office(member), may_keep_invitations(member)]
    == if role is :manager { for_a_manager } else { [false, false, false] }
  expect with_rank(member.role) == role
}
