# Manuscript Intake Allowance

An HTTP service that sets how many submissions a literary agency accepts in each genre, from its
readers' real pace and the pages already waiting. SPEC.md describes it.
