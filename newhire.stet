// Plans a new hire's onboarding tasks, and adjusts them when the date, role or office changes.
