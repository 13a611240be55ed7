import ./page
import ./things { Thing }

test "any row of a subject's list fits a terminal" {
  for thing in Thing.all {
    for familiar_subjects in [Subject.all[..], []] {
      var ledge = Ledge.new()
      _ = ledge.add(thing, :slight)
      ledge.apologize([thing])
      deal = Deal { days: [], familiar_subjects, news: thing.subject }
      lines = page.lines(about(thing.subject, ledge, deal, true))
      expect lines[2].ends_with("(caught in time)") and lines[2].size < 80
    }
  }
}
