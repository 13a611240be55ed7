test "each subject has its own news for each way that the wish can turn" {
  (news, was_familiar, reason) = each(
    (Subject.belongings, false, "Use my things."),
    (Subject.belongings, true, "stay where I put them."),
    (Subject.money, false, "Let's lose track."),
    (Subject.money, true, "settle everything as we go."),
    (Subject.ambitions, false, "if I'm bad, I need to hear it"),
    (Subject.ambitions, true, "one person to clap."),
    (Subject.company, false, "please open it."),
    (Subject.company, true, "If my door is shut, I mean it."),
    (Subject.chores, false, "please just do it."),
    (Subject.chores, true, "Leave my jobs to me"),
  )
  deal = Deal { days: [], familiar_subjects: if was_familiar { [news] } else { [] }, news }
  expect told(deal) is :prose(text) and text.replace("\n", " ").contains(reason)
}
