# Sister Company Reconciliation

An HTTP service, on Postgres, that pairs one subsidiary's sales lines with another's purchase lines,
and explains the differences before either can close the month.
