import ./drill { Tap }
import ./drills_and_offices { borrowed, drill_of, restore_all, restored }
import ./sample { sample_office }

test "a clean drill has a short report" {
  expect Report(drill_of(restore_all())).to_plain_text(sample_office, "May 4") == """
    Restore drill, May 4
    12 of 12 systems running, and 12 would really have come back. Nothing was borrowed.
    """
}

test "a report has each fix in order, and what was never restored" {
  borrowings: List<Tap> = [
    borrowed("Email", :document), borrowed("Database", :password), borrowed("Email", :document),
  ]
  taps = restore_all().filter(tap => tap != restored("Payroll")) + borrowings
  expect Report(drill_of(taps)).to_plain_text(sample_office, "May 4") == """
    Restore drill, May 4
    11 of 12 systems running, and 7 would really have come back. The team borrowed 3 times.

    Fixes, most damaging first:

    1. Database: password borrowed once
       Seal its passwords, such as the DBA password, in a break-glass envelope held off site.
       Strikes out Database, Payroll and Web shop.
       Real score after fix 1: 9 of 12.

    2. Email: document borrowed twice
       Print its documents, such as the DNS record list, for the off-site recovery binder.
       Strikes out Email and Help desk.
       Real score after fixes 1 and 2: 11 of 12.

    Not restored, so still unproven: Payroll.
    """
}
